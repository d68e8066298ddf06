// These tests break each rule in `State.rules` on purpose. The routes never do, so nothing else
// would notice if a rule were weakened or removed.

// Returns the name of the rule that stops `user` from making this edit, or "" if none does.
fn broken_rule(before: State, user: Str, make_edit: fn(edit State)) -> Text {
  role = if user == "manager" { manager_role } else { 0 }
  var after = copy before, tx = saved_state.fake_tx(user, Moment.epoch(), role)
  make_edit(edit after)
  saved_state.run_rules(before, after, edit tx)
  if tx.broken_rule is some(rule) { "{rule.text()}" } else { "" }
}

test "only the manager changes a desk" {
  desk = Desk { handover_minutes: 15 }
  expect broken_rule(State {}, "manager", state => state.desks.put("taf", desk)) == ""
  expect broken_rule(State {}, "ann", state => state.desks.put("taf", desk))
    == "only the manager changes a desk"
}

test "only the manager enrolls and qualifies forecasters" {
  ann = Forecaster { name: "ann", desks: ["taf"] }
  expect broken_rule(State {}, "manager", state => state.forecasters.put("ann", ann)) == ""
  expect broken_rule(State {}, "ann", state => state.forecasters.put("ann", ann))
    == "only the manager enrolls and qualifies forecasters"
}

test "only a forecaster changes their habits" (habits: Habits) {
  expect broken_rule(State {}, "ann", state => state.habits.put("ann", habits)) == ""
  expect broken_rule(State {}, each("bo", "manager"), state => state.habits.put("ann", habits))
    == "only a forecaster changes their habits"
}

test "only the manager changes the roster" (shift: Shift) {
  expect broken_rule(State {}, "manager", state => state.shifts.put("s", shift)) == ""
  expect broken_rule(State {}, "ann", state => state.shifts.put("s", shift))
    == "only the manager changes the roster"
}
