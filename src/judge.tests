import random { Rng }
import ./changes { Change, Drop, Retime }
import ./clock { Time }
import ./shifts { ShiftView }
import ./sleep { Habits }
import ./state { Desk }
import ./samples {
  example_tables, extra, give, leave_early, swap, march, night, office_with, random_office,
  random_proposal, shift,
}

fn score_of(state: State, shift: ShiftView) -> Int {
  roster = outlook.of(state, shift.forecaster, example_tables()) else panic("they have habits")
  roster.first_where(scored => scored.id == shift.id)?.score() else panic("it's their shift")
}

// Each problem in a few words. The shifts' ids are their positions in the list.
fn verdict(state: State, proposed: [Change]) -> List<Text> {
  now = march("01T09:00")
  edits = changes.resolve(state, proposed, "new", now) catch _ { panic("that makes no sense") }
  after = state.edited(edits)
  problems_with(state, after, edits, example_tables(), now).map(problem => match problem {
    :too_tiring(found) =>
      "{found.shift.forecaster} scores {score_of(after, found.shift)} on {found.shift.id}"
    :habits_missing(found) => "{found.forecaster} has no habits"
    :already_started(found) => "{found.shift.id} has started"
    :too_late(found) => "too late for {found.shift.forecaster} at {found.shift.start}"
    :not_qualified(found) => "{found.shift.forecaster} isn't qualified"
    :double_booked(found) => "{found.shift.id} overlaps {found.other.id}"
    :away(found) => "{found.shift.forecaster} is away for {found.shift.id}"
    :uncovered(gap) => "uncovered from {gap.from}"
  })
}

const next_door = Habits { ..samples.usual, minutes_to_work: 0 }

fn for_bo(shift: Shift) -> Shift { Shift { ..shift, forecaster: "bo" } }

test "a harmless-looking swap is refused for the shift three nights later, whoever is named first" {
  state = office_with([for_bo(night(2)), night(3), night(4), night(5), night(20)])
  expect verdict(state, [each(swap("0", "4"), swap("4", "0"))]) == ["ann scores 11 on 3"]
}

// The third night scores 9. A stretch of 11 hours adds 1, and one of 13 hours adds 2.
test "a score at the limit is within it" {
  state = office_with([night(2), night(3), night(4)])
  expect verdict(state, [extra(shift("ann", "04T20:15", "04T22:00"))]).is_empty()
  expect verdict(state, [extra(shift("ann", "04T18:15", "04T22:00"))]) == ["ann scores 11 on 2"]
}

test "the effect is followed across days off, for as long as it lasts" {
  later_run = [night(7), night(8), night(9)]
  state = office_with([night(2), night(3)] + later_run)
  expect verdict(state, [extra(night(4))]) == ["ann scores 11 on 4"]
}

test "a tiring run is no obstacle before the change, or once they've recovered from it" {
  state = office_with([night(10), night(11), night(12), night(13)])
  expect verdict(state, [extra(night(2)), extra(night(24))]).is_empty()
  expect verdict(state, [extra(night(9))]).size == 2
}

test "giving a shift away has to leave the giver within the limit too, unless they've recovered" {
  state = office_with([night(2), night(3), night(4), night(5), night(6), night(7)])
  expect verdict(state, [give("1", "bo")]) == ["ann scores 11 on 5"]
  expect verdict(state, [give("2", "bo"), give("3", "bo")]).is_empty()
  expect verdict(state, [give("0", "bo")]).is_empty()
}

test "a double shift is too tiring, though it costs no sleep until it ends" {
  state = office_with([shift("ann", "02T08:15", "02T16:00")])
  expect verdict(state, [extra(shift("ann", "02T16:00", "02T23:15"))]) == ["ann scores 12 on new-0"]
}

// That's 4 points for the shortfall, 4 for the stretch and 3 for working through the small hours.
test "a night that's too long is refused in two parts too, even with a minute between them" {
  state = office_with([])
  expect verdict(state, [extra(shift("ann", "02T22:00", "03T11:00"))]) == ["ann scores 11 on new-0"]
  morning = shift("ann", each("03T07:00", "03T07:01"), "03T11:00")
  expect verdict(state, [extra(shift("ann", "02T22:00", "03T07:00")), extra(morning)])
    == ["ann scores 11 on new-1"]
}

test "nobody is judged without their habits" {
  var state = office_with([night(2)])
  state.habits.remove("bo")
  expect verdict(state, [give("0", "bo")]) == ["bo has no habits"]
}

test "a shift that has started can't be changed or added" {
  var state =
    office_with([shift("ann", "01T09:00", "01T17:00"), shift("ann", "02T09:00", "02T17:00")])
  expect verdict(state, [give("0", "bo")]) == ["0 has started"]
  expect verdict(state, [extra(shift("bo", "01T08:00", "01T12:00"))]) == ["new-0 has started"]
  state.habits.put("bo", next_door)
  expect verdict(state, [extra(shift("bo", "01T09:01", "01T12:00"))]).is_empty()
}

fn start_at(id: Str, at: Str) -> Change { :retime(Retime { shift: id, start: Time(march(at)) }) }

test "an edit that's too late has one problem, about the shift as it was if that's too late" {
  state = office_with([shift("ann", "01T09:30", "01T17:00"), shift("bo", "01T09:31", "01T17:00")])
  (hers, his) =
    ("too late for ann at 2027-03-01T09:30:00Z", "too late for bo at 2027-03-01T09:30:00Z")
  expect verdict(state, [each(give("0", "cy"), start_at("0", "01T09:10"))]) == [hers]
  expect verdict(state, [start_at("1", "01T09:30")]) == [his]
  expect verdict(state, [swap("0", "1")]) == [hers]
  expect verdict(state, [start_at("0", "01T09:00")]) == ["0 has started"]
  expect verdict(state, [give("1", "cy")]).is_empty()
}

test "I may leave a shift early once I've set out, but only to someone who has time to come" {
  state = office_with([shift("ann", "01T09:10", "01T17:00")])
  expect verdict(state, [leave_early("0", march("01T09:46"), "bo")]).is_empty()
  expect verdict(state, [leave_early("0", march("01T09:45"), "bo")])
    == ["too late for bo at 2027-03-01T09:30:00Z"]
}

test "forecasters are held to cover, qualifications and one place at a time" {
  state = office_with([night(2), shift("bo", "02T14:00", "02T22:15")])
  expect verdict(state, [:drop(Drop { shift: "0" })]) == ["uncovered from 2027-03-02T22:15:00Z"]
  expect verdict(state, [give("0", "bo")]).has("0 overlaps 1")
  expect verdict(state, [give("0", "trainee")]).has("trainee isn't qualified")
}

// Coming in a whole handover early would make Bo's shift start in the past, and last over 24 hours.
test "the longest handover doesn't stop anyone from leaving a shift that's about to start" {
  var state = office_with([shift("ann", "01T09:01", "02T09:01")])
  state.desks.put("taf", Desk { handover_minutes: 240 })
  state.habits.put("bo", next_door)
  found = verdict(state, [leave_early("0", march("01T09:16"), "bo")])
  expect found.size == 1 and found[0].starts_with("bo scores")
}

// Each shift in a random office overlaps the next for the handover, and nobody has two in a row.
test "whoever comes on next can always finish my shift, unless one of us would be too tired" (
  seed: u64,
) {
  var rng = random.new(seed)
  (state, position) = (random_office(edit rng), rng.below(35))
  mine = state.shifts.get("{position}") else panic("random_office has that shift")
  next = state.shifts.get("{position + 1}") else panic("random_office has that shift")
  leaving = leave_early("{position}", mine.start + 15 + rng.below(466), next.forecaster)
  expect verdict(state, [leaving]).all(problem => problem.contains(" scores "))
}

// This doesn't use the idea of recovery at all, so it would notice if following stopped too soon.
test "no acceptable change puts any shift over the limit, or makes one that's over it worse" (
  seed: u64,
) {
  var rng = random.new(seed)
  (state, tables, now) = (random_office(edit rng), example_tables(), march("01T09:00"))
  edits = changes.resolve(state, random_proposal(state, edit rng), "new", now) catch _ { return }
  after = state.edited(edits)
  if not problems_with(state, after, edits, tables, now).is_empty() { return }

  for person in state.habits.all().keys() {
    was = outlook.of(state, person, tables) else panic("they have habits")
    for scored in outlook.of(after, person, tables) else panic("they have habits") {
      if scored.score() <= tables.limit { continue }
      expect was.any(old_one => old_one.shift == scored.shift and old_one.score() >= scored.score())
    }
  }
}

// A random office, with any limit, any rates of catching up, and any hours of sleep.
fn unusual_office(edit rng: Rng) -> State {
  var state = random_office(edit rng), tables = example_tables()
  tables.limit = 3 + rng.below(9)
  tables.shortest_break_minutes = rng.below(1_000)
  tables.recovery_minutes_per_day = rng.below(600)
  for edit percent in tables.catch_up_percent_by_hour { percent = rng.below(101) }
  state.scoring = tables
  for name in samples.team {
    state.habits.put(name, samples.random_habits(edit rng, round_trip: 90))
  }

  state
}

// The search for suggestions relies on this, as it mends one tired person after another. The seeds
// are fixed, so that the count can show that it was really tried.
test "someone who is too tired stays so if they take another shift, or stay on at the end of one" {
  set_time_limit(2m)
  var tried = 0
  for seed in 0..300 {
    var rng = random.new(u64(seed))
    (state, now) = (unusual_office(edit rng), march("01T09:00"))
    (tables, proposed) = (outlook.tables_of(state), random_proposal(state, edit rng))
    edits = changes.resolve(state, proposed, "new", now) catch _ { continue }
    (person, after) = (parties(edits)[0], state.edited(edits))
    if tiredness_of(after, edits, person, tables).is_empty() { continue }

    for (id, one) in after.shifts.all().to_list() {
      more = if one.forecaster == person {
        Shift { ..one, end: one.end + 1 + rng.below(240) }
      } else {
        Shift { ..one, forecaster: person }
      }

      // A fix takes none of the proposal's shifts from anyone else, and double-books nobody.
      if one.forecaster != person and edits.any(made => made.id == id) { continue }
      if staffing.clash(after, id, more) is not none { continue }
      with_more = edits.filter(made => made.id != id)
        + [Edit { id, before: state.shifts.get(id), after: more }]
      expect not tiredness_of(state.edited(with_more), with_more, person, tables).is_empty()
      tried += 1
    }
  }

  expect tried >= 1_000
}
