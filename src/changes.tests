// Whoever proposes some changes consents to the edits that they come to, without seeing those
// first.
import random
import ./samples {
  extra, give, leave_early, march, night, office_with, random_office, random_proposal, shift, swap,
}

// Makes the changes one by one, on a plain copy of the roster. Returns none if one names a shift
// that has been dropped, leaves one too short, or leaves one early in a way that isn't allowed.
fn plainly_changed(state: State, changes: [Change]) -> Map<Text, Shift>? {
  var roster = state.shifts.all().to_map()
  for position, change in changes {
    match change {
      :add(add) => {
        (start, end) = (add.start.minute, add.end.minute)
        roster["p-{position}"] = Shift { desk: add.desk, forecaster: add.forecaster, start, end }
      }
      :swap(pair) => {
        (one, other) = (copy try roster.get(pair.shift), copy try roster.get(pair.other))
        roster[pair.shift] = Shift { ..one, forecaster: other.forecaster }
        roster[pair.other] = Shift { ..other, forecaster: one.forecaster }
      }
      :give(gift) => roster[gift.shift] = Shift {
        ..try roster.get(gift.shift),
        forecaster: gift.to,
      }
      :retime(times) => {
        shift = copy try roster.get(times.shift)
        (start, end) = (times.start?.minute else shift.start, times.end?.minute else shift.end)
        if end - start < 15 { return none }
        roster[times.shift] = Shift { ..shift, start, end }
      }
      :drop(dropped) => _ = try roster.swap_remove(dropped.shift)
      :leave_early(leave) => {
        (mine, at) = (copy try roster.get(leave.shift), leave.at.minute)
        if at - mine.start < 15 or mine.end - at < 15 or leave.to == mine.forecaster { return none }
        roster[leave.shift] = Shift { ..mine, end: at }

        start = max(at - (try state.desks.get(mine.desk)).handover_minutes, mine.start)
        reliefs = roster.filter_map((id, theirs) => {
          is_relief = not id.starts_with("p-")
            and (theirs.forecaster == leave.to and theirs.desk == mine.desk)
            and (theirs.start > start and theirs.start < mine.end and theirs.end >= mine.end)
          if is_relief { (theirs.start, copy id, theirs.end) } else { none }
        })

        (_, id, end) = reliefs.min() else (start, "p-{position}", mine.end)
        roster[id] = Shift { desk: mine.desk, forecaster: leave.to, start, end }
      }
    }
  }

  roster
}

// With up to twelve changes to 36 shifts, one often follows another to the same shift.
test "the edits come to the same as making each change in turn" (seed: u64) {
  var rng = random.new(seed)
  state = random_office(edit rng)
  proposed = List
    .filled_by(1 + rng.below(6), _ => random_proposal(state, edit rng))
    .flat_map(some_changes => some_changes)
  expected = plainly_changed(state, proposed)
  edits = resolve(state, proposed, "p", march("01T09:00")) catch _ {
    expect expected is none or expected == state.shifts.all().to_map()
    return
  }

  expect expected == state.edited(edits).shifts.all().to_map()
  expect edits.all(one => one.before == state.shifts.get(one.id) and one.before != one.after)
  expect Set.of(edits.map(one => one.id)).size == edits.size
}

// Each list grows by the changes that make sense. The count shows that reliefs were really tried.
test "the edits come to the same as each change in turn when shifts overlap, and with reliefs" {
  set_time_limit(2m)
  var reliefs = 0
  for seed in 0..1_000 {
    var rng = random.new(u64(seed)), proposed = List<Change>()
    state = samples.tangled_morning(edit rng)
    for _ in 0..12 {
      change = samples.tangled_change(edit rng)
      expected = plainly_changed(state, proposed + [change])
      edits = resolve(state, proposed + [change], "p", march("01T09:00")) catch _ {
        expect expected is none or expected == state.shifts.all().to_map()
        continue
      }

      expect expected == state.edited(edits).shifts.all().to_map()
      is_added = edits.any(one => one.id == "p-{proposed.size}")
      if change is :leave_early(_) and not is_added { reliefs += 1 }
      proposed.push(change)
    }
  }

  expect reliefs >= 100
}

test "an added shift's id gives its position back, but only in its own batch" (
  batch: Text,
  position: Size,
) {
  expect added_position(batch, added_id(batch, position)) == position
  expect added_position("{batch}-1", added_id(batch, position)) is none
}

// A suggestion that named one would pass when it's tried out, and fail when it's proposed.
test "a change can't name a shift that the same batch adds" {
  later = each(give("new-0", "bo"), swap("0", "new-0"))
  expect resolve(
    office_with([night(2)]),
    [extra(night(9)), later],
    unsaved_batch,
    march("01T09:00"),
  ) fails error.Error { status: 400, .. }
}

test "a shift can't be given to someone who isn't enrolled" {
  expect resolve(
    office_with([night(2)]),
    [give("0", "zed")],
    "p",
    march("01T09:00"),
  ) fails error.Error { status: 400, .. }
}

test "a relief's shift can't grow past 24 hours" {
  state = office_with([shift("ann", "02T09:00", "02T17:00"), shift("bo", "02T16:45", "03T14:45")])
  now = march("01T09:00")
  expect resolve(state, [leave_early("0", march("02T15:00"), "bo")], "p", now).size == 2
  expect resolve(state, [leave_early("0", march("02T14:59"), "bo")], "p", now) fails error.Error {
    status: 400,
    ..,
  }
}
