// The routes for recording when forecasters are away.
import error
import json { Json }
import server/http { Request, Response, SignedIn }
import server/verbs { Verbs }
import ./access
import ./changes { furthest_ahead }
import ./clock { Minute, Time }
import ./periods { longest_period, Period, PeriodView }
import ./problems
import ./staffing
import ./state { database, State }

pub fn add_routes(edit router: http.Router<Text>) {
  router.read("GET /away", list)
  router.write("POST /forecasters/:id/away", record)
  router.write("DELETE /away/:id", delete)
}

const page_size = 500

data Wanted is http.Query { from: Time?, forecaster: Text?, cursor: Text = "" }

data PeriodPage { away: List<PeriodView>, next: Text? }
PeriodPage is Json { writes_null = true }

// Lists the periods that end after `from`, or after now, in order of their starts.
fn list(caller: SignedIn<Text>, request: Request, wanted: Wanted) -> PeriodPage {
  from = wanted.from?.minute else clock.minute_of(Clock.now())
  database.read(request, state => {
    _ = access.viewer(state, caller)
    rows = state.away.all_by(it => it.start).from(from - longest_period)
    page = rows.page(wanted.cursor, page_size, (id, period) => {
      is_wanted =
        period.to > from and (wanted.forecaster is none or wanted.forecaster == period.forecaster)
      if is_wanted { period.view(id) } else { none }
    })

    PeriodPage { away: page.items, next: page.next }
  })
}

data PeriodForm is Json { from: Time, to: Time }

fn record(caller: SignedIn<Text>, request: Request, id: Str, form: PeriodForm) -> Response {
  database.write(request, caller, (state, tx) => {
    access.writer(state, tx).require_time_away_of(id)
    _ = error.found(state.forecasters.get(id))
    now = clock.minute_of(tx.now)
    period = new_period(id, form.from.minute, form.to.minute, now)
    require_room_for(state, period, now)
    found = staffing.problems_with_period(state, period)
    if not found.is_empty() { return problems.refuse(found) }

    period_id = tx.new_id()
    state.away.insert(period_id, period)
    http.json_of(201, period.view(period_id))
  })
}

fn new_period(forecaster: Str, from: Minute, to: Minute, now: Minute) -> Period {
  if not (1 <= to - from <= longest_period) {
    fail error.bad_request("a period lasts from one minute to 366 days", code: "bad_length")
  }

  if from > now + furthest_ahead {
    fail error.bad_request("a period has to start within two years", code: "too_far_ahead")
  }

  Period { forecaster, from, to }
}

const most_in_all = 2_000
const most_not_over = 100

fn require_room_for(state: State, period: Period, now: Minute) {
  theirs = state.away.all_by(it => it.forecaster_and_end).under(period.forecaster)
  if theirs.count() >= most_in_all {
    fail error.conflict("there are already 2,000 periods", code: "too_many_periods")
  }

  if period.to > now and theirs.after((period.forecaster, now)).count() >= most_not_over {
    fail error.conflict("there are already 100 periods that aren't over", code: "too_many_periods")
  }
}

fn delete(caller: SignedIn<Text>, request: Request, id: Str) -> Response {
  database.write(request, caller, (state, tx) => {
    writer = access.writer(state, tx)
    writer.require_time_away_of(error.found(state.away.get(id)).forecaster)
    state.away.remove(id)
    http.empty(204)
  })
}
