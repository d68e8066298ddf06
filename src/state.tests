// These tests break each rule in `State.rules` on purpose. The routes never do, so nothing else
// would notice if a rule were weakened or removed.

import ./samples { example_tables, night, office_with }
import ./consent { Status }

// Returns the name of the rule that stops `user` from making this edit, or "" if none does.
fn broken_rule(before: State, user: Str, make_edit: fn(edit State)) -> Text {
  role = if user == "manager" { manager_role } else { ordinary_role }
  var after = copy before, tx = saved_state.fake_tx(user, Moment.epoch(), role)
  make_edit(edit after)
  saved_state.run_rules(before, after, edit tx)
  if tx.broken_rule is some(rule) { "{rule.text()}" } else { "" }
}

test "only the manager changes a desk" {
  desk = Desk { handover_minutes: 15 }
  expect broken_rule(State {}, "manager", state => state.desks.put("taf", desk)) == ""
  expect broken_rule(State {}, "ann", state => state.desks.put("taf", desk))
    == "only the manager changes a desk"
}

test "only the manager sets the scoring tables" {
  expect broken_rule(State {}, "manager", state => state.scoring = example_tables()) == ""
  expect broken_rule(State {}, "ann", state => state.scoring = example_tables())
    == "only the manager sets the scoring tables"
}

test "only the manager enrolls and qualifies forecasters" {
  ann = Forecaster { name: "ann", desks: ["taf"] }
  expect broken_rule(State {}, "manager", state => state.forecasters.put("ann", ann)) == ""
  expect broken_rule(State {}, "ann", state => state.forecasters.put("ann", ann))
    == "only the manager enrolls and qualifies forecasters"
}

test "only a forecaster changes their habits" (habits: Habits) {
  expect broken_rule(State {}, "ann", state => state.habits.put("ann", habits)) == ""
  expect broken_rule(State {}, each("bo", "manager"), state => state.habits.put("ann", habits))
    == "only a forecaster changes their habits"
}

test "only a forecaster or the manager changes their time away" {
  (hers, his) = (period("ann", 1, 2), period("bo", 1, 2))
  var recorded = State {}
  recorded.away.put("p", hers)
  rule = "only a forecaster or the manager changes their time away"
  (user, broken) = each(("ann", ""), ("manager", ""), ("bo", rule))
  expect broken_rule(State {}, user, state => state.away.put("p", hers)) == broken
  expect broken_rule(recorded, user, state => state.away.remove("p")) == broken
  expect broken_rule(recorded, each("ann", "bo"), state => state.away.put("p", his)) == rule
}

fn period(forecaster: Str, from: clock.Minute, to: clock.Minute) -> Period {
  Period { forecaster, from, to }
}

// Ann and Bo are qualified for the desk "taf", where Ann works from minute 1000 to 1500.
fn office() -> State {
  var state = State {}
  state.desks.put("taf", Desk { handover_minutes: 15 })
  for name in ["ann", "bo"] {
    state.forecasters.put(name, Forecaster { name, desks: ["taf"] })
  }

  state.shifts.put("first", shift("ann", 1_000, 1_500))
  state
}

fn shift(forecaster: Str, start: clock.Minute, end: clock.Minute) -> Shift {
  Shift { desk: "taf", forecaster, start, end }
}

// The rule that stops the manager from saving this shift in that office.
fn rule_against(id: Str, saved: Shift) -> Text {
  broken_rule(office(), "manager", state => state.shifts.put(id, saved))
}

test "only the manager or a confirmed proposal changes a shift" {
  expect rule_against("first", shift("bo", 1_000, 1_500)) == ""
  expect broken_rule(office(), "ann", state => state.shifts.put("first", shift("bo", 1_000, 1_500)))
    == "only the manager or a confirmed proposal changes a shift"
}

test "a forecaster is qualified for their shifts" {
  rule = "a forecaster is qualified for their shifts"
  expect rule_against("second", shift("cy", 2_000, 2_500)) == rule
  expect broken_rule(office(), "manager", state => state.forecasters.remove("ann")) == rule
  expect broken_rule(office(), "manager", state => state.forecasters.remove("bo")) == ""
}

test "nobody is in two places at once" {
  expect rule_against("second", shift("ann", 1_499, 2_000)) == "nobody is in two places at once"
  expect rule_against("second", shift("ann", 900, 1_001)) == "nobody is in two places at once"
  expect rule_against("second", shift("ann", 1_500, 2_000)) == ""
  expect rule_against("second", shift("bo", 1_499, 2_000)) == ""
}

test "nobody is rostered while they're away" {
  rule = "nobody is rostered while they're away"
  (person, from, to, broken) = each(
    ("ann", 900, 1_000, ""),
    ("ann", 900, 1_001, rule),
    ("ann", 1_200, 1_201, rule),
    ("ann", 0, longest_period, rule),
    ("ann", 1_499, 1_499 + longest_period, rule),
    ("ann", 1_500, 2_000, ""),
    ("bo", 1_000, 1_500, ""),
  )

  // It makes no difference whether the shift or the period comes first.
  var before = office()
  expect broken_rule(before, person, state => state.away.put("p", period(person, from, to)))
    == broken
  before.shifts.remove("first")
  before.away.put("p", period(person, from, to))
  expect broken_rule(before, "manager", state => state.shifts = office().shifts) == broken
}

test "a desk never loses cover" {
  rule = "a desk never loses cover"
  expect rule_against("first", shift("ann", 1_001, 1_500)) == rule
  expect rule_against("first", shift("ann", 1_000, 1_499)) == rule
  expect broken_rule(office(), "manager", state => state.shifts.remove("first")) == rule
  longer = Desk { handover_minutes: 16 }
  expect broken_rule(office(), "manager", state => state.desks.put("taf", longer)) == rule
}

// The proofs don't cover this, and a shift that was listed twice would be scored twice.
test "a forecaster's shifts are each listed once, however they've been moved" (
  steps: List<(u8, Bool, u8?)>,
) {
  var state = State {}
  for (id, is_anns, start) in steps {
    holder = if is_anns { "ann" } else { "bo" }
    after = start.map(minute => shift(holder, minute % 4, 500))
    state.apply([Edit { id: "{id % 8}", before: state.shifts.get("{id % 8}"), after }])
    hers = state.shifts.all().to_map().count((_, one) => one.forecaster == "ann")
    expect state.shifts_of("ann").size == hers
  }
}

// ## Proposals

// Ann's offer to Bo of her night on the 2nd, which is shift "0" in `offered`.
fn offer(take consents: List<Text>, status: Status) -> Proposal {
  given = Edit { id: "0", before: night(2), after: Shift { ..night(2), forecaster: "bo" } }
  Proposal {
    proposer: "ann",
    made_at: Moment.epoch(),
    changes: [],
    edits: [given],
    consents,
    status,
  }
}

fn offered(bo_nights: [Int] = []) -> State {
  var state =
    office_with([night(2)] + bo_nights.map(day => Shift { ..night(day), forecaster: "bo" }))
  state.proposals.put("p", offer(["ann"], :pending))
  state
}

// The rule that stops `user` from saving the proposal, and making its edits if it's confirmed.
fn rule_against_saving(before: State, user: Str, saved: Proposal) -> Text {
  broken_rule(before, user, state => {
    state.proposals.put("p", saved)
    if saved.status is :confirmed { state.apply(saved.edits) }
  })
}

test "a proposal is confirmed only by its parties' own consents" {
  agreed = offer(["ann", "bo"], :confirmed)
  expect rule_against_saving(offered(), "bo", agreed) == ""
  expect rule_against_saving(offered(), each("ann", "manager"), agreed)
    == "nobody consents for someone else"
  expect rule_against_saving(offered(), "ann", offer(["ann"], :confirmed))
    == "a confirmed proposal has every party's consent"
}

test "an outdated proposal is never confirmed" {
  var before = offered()
  before.shifts.put("0", Shift { ..night(2), forecaster: "cy" })
  expect rule_against_saving(before, "bo", offer(["ann", "bo"], :confirmed))
    == "an outdated proposal is never confirmed"
  expect rule_against_saving(before, "bo", offer(["ann"], :declined)) == ""
}

// Nothing in `offered` has a revision, like the data that earlier releases saved.
test "an offer that was outdated before there were revisions stays so" {
  (gift, to_cy) = (offer(["ann"], :pending), Shift { ..night(2), forecaster: "cy" })
  var state = offered()
  expect not gift.is_outdated(state)
  state.shifts.put("0", to_cy)
  expect gift.is_outdated(state)
  state.revise([Edit { id: "0", before: to_cy, after: night(2) }])
  expect gift.is_outdated(state)
}

test "a proposal is confirmed only if the judge accepts it" {
  expect rule_against_saving(offered([3, 4, 5]), "bo", offer(["ann", "bo"], :confirmed))
    == "a proposal is confirmed only if the judge accepts it"
}

test "only the manager changes or adds a shift that has started" {
  (future, started) = (shift("ann", 1, 500), shift("ann", 0, 500))
  (was, new) =
    each<(Shift?, Shift?)>((started, future), (future, started), (none, started), (started, none))
  var before = office()
  before.apply([Edit { id: "second", before: none, after: was }])
  one = Edit { id: "second", before: was, after: new }
  rule = "only the manager changes or adds a shift that has started"
  expect rule_against_saving(before, "ann", Proposal { ..offer(["ann"], :confirmed), edits: [one] })
    == rule
  expect broken_rule(before, "manager", state => state.apply([one])) != rule
}

// It's minute 0, and each of them travels for 30.
test "only the manager changes who is due to have left, or when" {
  (due, not_due) = (shift("ann", 30, 500), shift("ann", 31, 500))
  (was, new, is_broken) = each<(Shift?, Shift?, Bool)>(
    (due, not_due, true),
    (not_due, due, true),
    (due, shift("ann", 29, 500), true),
    (due, shift("bo", 30, 500), true),
    (none, due, true),
    (due, none, true),
    (due, shift("ann", 30, 600), false),
    (not_due, shift("bo", 31, 500), false),
  )

  var before = office_with([])
  before.apply([Edit { id: "0", before: none, after: was }])
  edits = [Edit { id: "0", before: was, after: new }]
  rule = "only the manager changes who is due to have left, or when"
  expect (broken_rule(before, "ann", state => state.apply(edits)) == rule) == is_broken
  expect broken_rule(before, "manager", state => state.apply(edits)) != rule
}

test "a proposal's edits never change, and it's decided once" {
  rule = "a proposal's edits never change, and it's decided once"
  expect rule_against_saving(offered(), "bo", Proposal { ..offer(["ann"], :pending), edits: [] })
    == rule
  var declined = offered()
  declined.proposals.put("p", offer(["ann"], :declined))
  expect rule_against_saving(declined, "bo", offer(["ann", "bo"], :confirmed)) == rule
}

test "a confirmed proposal allows no edit but its own" {
  rule = broken_rule(offered(), "bo", state => {
    state.proposals.put("p", offer(["ann", "bo"], :confirmed))
    state.shifts.put("0", Shift { ..night(2), forecaster: "cy" })
  })

  expect rule == "only the manager or a confirmed proposal changes a shift"
}

test "every edit of a confirmed proposal is made" {
  rule = broken_rule(
    offered(),
    "bo",
    state => state.proposals.put("p", offer(["ann", "bo"], :confirmed)),
  )
  expect rule == "every edit of a confirmed proposal is made"
}
