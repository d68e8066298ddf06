import random
import ./samples {
  example_tables, extra, give, march, night, office_with, random_office, random_proposal, shift,
}

fn suggestions(state: State, proposed: [Change]) -> List<Suggestion> {
  suggest(state, proposed, state.scoring else panic("it has tables"), march("01T09:00"))
}

// Each suggestion in a few words. The shifts' ids are their positions in the list.
fn advice(state: State, proposed: [Change]) -> List<Text> {
  suggestions(state, proposed)
    .map(suggestion => suggestion.fixes.map(fix => describe(fix)).join("; "))
}

fn describe(fix: Fix) -> Text {
  match fix {
    :later_start(later) => "{later.shift.id} starts {later.start.minute - later.shift.start.minute} later, for {later.covered_by else "nobody"}"
  }
}

// Ann's first shift ends at midnight, and she's asked to be back at 06:00.
fn quick_return(take others: List<Shift>) -> State {
  office_with([shift("ann", "02T16:00", "03T00:00"), shift("bo", "03T06:00", "03T14:15")] + others)
}

// An hour later she has had the six hours at home that make a break.
test "the shortest delay is suggested, with whoever is on before staying on" {
  state = quick_return([shift("cy", "02T23:45", "03T06:15")])
  expect advice(state, [give("1", "ann")]).has("1 starts 60 later, for cy")
  found = suggestions(state, [give("1", "ann")])[0]
  expect found.parties == ["bo", "ann", "cy"]
  expect found.changes.last() == Change.retime(Retime { shift: "2", end: Time(march("03T07:15")) })
}

test "nobody has to stay on if the desk is covered anyway" {
  state = quick_return([shift("cy", "03T04:00", "03T12:00")])
  expect advice(state, [give("1", "ann")]).has("1 starts 60 later, for nobody")
}

test "a later start isn't suggested if it would leave the desk empty, or tire out the other person" {
  long_night = shift("cy", "02T17:30", "03T06:15")
  state = quick_return(each(List<Shift>(), [long_night]))
  expect not advice(state, [give("1", "ann")]).any(words => words.contains("later"))
}

test "an extra shift is itself proposed with a later start" {
  state = office_with([shift("ann", "02T16:00", "03T00:00")])
  found = suggestions(state, [extra(shift("ann", "03T06:00", "03T14:00"))])
  expect found[0].changes == [extra(shift("ann", "03T07:00", "03T14:00"))]
}

test "there's nothing to suggest for an acceptable proposal, or one with another problem" {
  state = office_with([night(2), night(3), night(4)])
  expect suggestions(state, [extra(night(9))]).is_empty()
  expect suggestions(state, [extra(night(5)), give("0", "trainee")]).is_empty()
}

test "every suggestion is acceptable as it's given, and keeps the original's parties" (seed: u64) {
  var rng = random.new(seed)
  (state, now) = (random_office(edit rng), march("01T09:00"))
  proposed = random_proposal(state, edit rng)
  for suggestion in suggestions(state, proposed) {
    edits = changes.resolve(state, suggestion.changes, "another-id", now)
    expect judge.problems_with(state, state.edited(edits), edits, example_tables(), now).is_empty()
    original = changes.resolve(state, proposed, "new", now)
    expect judge.parties(original).all(person => suggestion.parties.has(person))
  }
}
