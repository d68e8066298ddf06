// The routes for enrolling forecasters, and for what each says about their sleep.
import error
import json { Json }
import server/http { Request, Response, SignedIn, Staff }
import server/verbs { Verbs }
import ./access
import ./changes
import ./clock
import ./problems { Problem }
import ./sleep { Habits }
import ./staffing
import ./state { database, DeskCode, Forecaster, State }

pub fn add_routes(edit router: http.Router<Text>) {
  router.read("GET /forecasters", list)
  router.write("POST /forecasters", enroll)
  router.write("PUT /forecasters/:id/desks", set_desks)
  router.write("DELETE /forecasters/:id", remove)
  router.read("GET /forecasters/:id/habits", show_habits)

  // allow(mass-assignment): every field of Habits is the forecaster's to set.
  router.write("PUT /me/habits", set_habits)
}

data ForecasterView is Json { id: Text, name: Text, desks: List<Text> }
data ForecasterList is Json { forecasters: List<ForecasterView> }

fn view(id: Str, forecaster: Forecaster) -> ForecasterView {
  ForecasterView { id, name: forecaster.name, desks: forecaster.desks }
}

fn list(caller: SignedIn<Text>, request: Request) -> ForecasterList {
  database.read(request, state => {
    _ = access.viewer(state, caller)
    ForecasterList { forecasters: state.forecasters.all().map(row => view(row.key(), row.value())) }
  })
}

// Returns the codes in order, without repeats. Fails unless each is a desk's.
fn known_desks(state: State, codes: [DeskCode]) -> List<Text> {
  if not codes.all(code => state.desks.has(code)) { fail changes.unknown_desk() }
  state.desks.all().keys().filter(desk => codes.any(code => code == desk))
}

// Saves a forecaster, or removes them if it's none. If they would be left with shifts that they
// aren't qualified for, this returns those and the cover that they give, and changes nothing.
fn save(edit state: State, id: Str, forecaster: Forecaster?, now: Moment) -> List<Problem> {
  var after = copy state
  if forecaster is some(kept) {
    after.forecasters.put(id, kept)
  } else {
    after.forecasters.remove(id)
  }

  found = staffing.problems_with_desks(state, after, id, clock.minute_of(now))
  if found.is_empty() { state = after }
  found
}

data Enrollment is Json { name: Text, desks: List<DeskCode> }

fn enroll(manager: Staff<Text>, request: Request, form: Enrollment) -> Response {
  database.write(request, manager, (state, tx) => {
    account = tx.members.any_by_name(form.name)
      else fail error.bad_request("nobody has joined under that name", code: "unknown_account")
    if state.forecasters.has(account.id) {
      fail error.conflict("they're already a forecaster", code: "already_enrolled")
    }

    desks = known_desks(state, form.desks)
    state.revision += 1
    forecaster = Forecaster { name: account.name, desks, enrolled_in: state.revision }
    found = save(edit state, account.id, forecaster, tx.now)
    if not found.is_empty() { return problems.refuse(found) }
    http.json_of(201, view(account.id, forecaster))
  })
}

data Qualifications is Json { desks: List<DeskCode> }

fn set_desks(manager: Staff<Text>, request: Request, id: Str, form: Qualifications) -> Response {
  database.write(request, manager, (state, tx) => {
    var forecaster = error.found(state.forecasters.get(id))
    forecaster.desks = known_desks(state, form.desks)
    found = save(edit state, id, forecaster, tx.now)
    if not found.is_empty() { return problems.refuse(found) }
    http.json_of(200, view(id, forecaster))
  })
}

fn remove(manager: Staff<Text>, request: Request, id: Str) -> Response {
  database.write(request, manager, (state, tx) => {
    _ = error.found(state.forecasters.get(id))
    found = save(edit state, id, none, tx.now)
    if not found.is_empty() { return problems.refuse(found) }
    state.habits.remove(id)
    state.remove_time_away_of(id)
    tx.withhold_stored_responses(id)
    http.empty(204)
  })
}

fn show_habits(caller: SignedIn<Text>, request: Request, id: Str) -> Habits {
  database.read(request, state => {
    access.viewer(state, caller).require_sleep_of(id)
    error.found(state.habits.get(id))
  })
}

// These are facts, so they're saved even if they show that the forecaster's roster is too tiring.
fn set_habits(caller: SignedIn<Text>, request: Request, habits: Habits) -> Response {
  database.write(request, caller, (state, tx) => {
    access.require_forecaster(state, tx.user_id)
    state.habits.put(tx.user_id, habits)
    http.json_of(200, habits)
  })
}
