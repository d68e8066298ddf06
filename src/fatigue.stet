// The routes for the scoring tables, and for the scores that they give the roster as it stands.
import error
import json { Json }
import tzdata
import server/http { Request, Response, SignedIn, Staff }
import server/verbs { Verbs }
import ./access
import ./clock { Time }
import ./outlook { ScoredView }
import ./problems { AboutForecaster, Overrun, Problem }
import ./scoring { Tables }
import ./state { database }

pub fn add_routes(edit router: http.Router<Text>) {
  router.read("GET /scoring", show_tables)

  // allow(mass-assignment): every field of Tables is the manager's to set.
  router.write("PUT /scoring", set_tables)
  router.read("GET /forecasters/:id/outlook", show_outlook)
  router.read("GET /alerts", list_alerts)
}

fn show_tables(caller: SignedIn<Text>, request: Request) -> Tables {
  database.read(request, state => {
    _ = access.viewer(state, caller)
    error.found(state.scoring)
  })
}

fn set_tables(manager: Staff<Text>, request: Request, tables: Tables) -> Response {
  _ = error.check_field(
    "time_zone",
    tzdata.load(tables.time_zone),
    "must be a zone such as Europe/London",
  )
  database.write(request, manager, (state, _) => {
    state.scoring = tables
    http.json_of(200, tables)
  })
}

data Since is http.Query { from: Time? }
data OutlookView is Json { limit: Int, shifts: List<ScoredView> }

// Shows the shifts that end after `from`, or after now. Earlier ones still count toward the scores.
fn show_outlook(caller: SignedIn<Text>, request: Request, id: Str, since: Since) -> OutlookView {
  from = since.from?.minute else clock.minute_of(Clock.now())
  database.read(request, state => {
    access.viewer(state, caller).require_sleep_of(id)
    _ = error.found(state.forecasters.get(id))
    tables = outlook.tables_of(state)
    scored = outlook.of(state, id, tables)
      else fail error.conflict("they haven't entered their habits", code: "habits_missing")
    shifts = scored.filter(one => one.shift.end > from).map(one => one.view())
    OutlookView { limit: tables.limit, shifts }
  })
}

data AlertList is Json { alerts: List<Problem> }

// The manager's own changes, new tables and new habits are never refused for tiredness. This is
// where their effects show.
fn list_alerts(_: Staff<Text>, request: Request) -> AlertList {
  now = clock.minute_of(Clock.now())
  database.read(request, state => {
    tables = outlook.tables_of(state)
    var alerts = List<Problem>()
    for forecaster in state.forecasters.all().keys() {
      scored = outlook.of(state, forecaster, tables) else {
        alerts.push(:habits_missing(AboutForecaster { forecaster }))
        continue
      }

      for one in scored {
        if one.shift.end > now and one.is_over_limit(tables) {
          shift = one.shift.view(one.id)
          alerts.push(:too_tiring(Overrun { shift, score: one.score(), limit: tables.limit }))
        }
      }
    }

    AlertList { alerts }
  })
}
