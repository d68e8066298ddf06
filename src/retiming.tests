import random
import ./samples { extra, leave_early, march, office_with, present, shift }

fn retimed(state: State, proposed: [Change], take times: Retime) -> List<Change> {
  edits = changes.resolve(state, proposed, changes.unsaved_batch, present)
  Resolved { state, batch: changes.unsaved_batch, now: present, changes: proposed, edits }.retimed(
    times
  )
}

fn start_at(id: Str, at: Str) -> Retime { Retime { shift: id, start: Time(march(at)) } }
fn end_at(id: Str, at: Str) -> Retime { Retime { shift: id, end: Time(march(at)) } }

// Ann has shift "0". Bo has shift "1", and is her relief.
fn ann_then_bo() -> State {
  office_with([shift("ann", "02T09:00", "02T17:00"), shift("bo", "02T12:00", "02T22:00")])
}

test "leaving another shift early stays as it was written" {
  to_di = leave_early("1", march("02T20:00"), "di")
  proposed = [leave_early("0", march("02T11:00"), "cy"), to_di]
  expect retimed(ann_then_bo(), proposed, start_at("new-0", "02T11:30"))
    == [extra(shift("cy", "02T11:30", "02T17:00")), to_di, :retime(end_at("0", "02T11:00"))]
}

test "a relief who was to come in early for the same shift still does" {
  proposed = [leave_early("0", march("02T11:00"), "bo"), leave_early("0", march("02T10:00"), "cy")]
  expect retimed(ann_then_bo(), proposed, start_at("new-1", "02T10:00")) == [
    :retime(end_at("0", "02T10:00")),
    extra(shift("cy", "02T10:00", "02T11:00")),
    :retime(start_at("1", "02T10:45")),
  ]
}

test "someone who has left too early to be a relief doesn't become one" {
  proposed = [leave_early("1", march("02T14:00"), "cy"), leave_early("0", march("02T11:00"), "bo")]
  expect retimed(ann_then_bo(), proposed, start_at("new-0", "02T15:00")) == [
    extra(shift("cy", "02T15:00", "02T22:00")),
    extra(shift("bo", "02T10:45", "02T17:00")),
    :retime(end_at("1", "02T14:00")),
    :retime(end_at("0", "02T11:00")),
  ]
}

fn shifts_left_early(proposed: [Change]) -> Int {
  Set.of(proposed.filter_map(one => if one is :leave_early(leave) {
    copy leave.shift
  } else {
    none
  })).size
}

fn edits_by_id(state: State, proposed: [Change]) -> List<Edit> {
  changes.resolve(state, proposed, changes.unsaved_batch, present).sorted_by(one => one.id[..])
}

// The seeds are fixed, so that the count can show that a relief often tied two shifts together.
test "moving an added shift changes nothing else, however tangled the list" {
  set_time_limit(2m)
  var tied = 0
  for seed in 0..600 {
    var rng = random.new(u64(seed)), proposed = List<Change>(), edits = List<Edit>()
    state = samples.tangled_morning(edit rng)
    for _ in 0..25 {
      if proposed.size == 8 { break }
      change = samples.tangled_change(edit rng)
      edits = edits_by_id(state, proposed + [change]) catch _ { continue }
      proposed.push(change)
    }

    for one in edits {
      if one.before is not none { continue }
      added = one.after else panic("an edit has a before or an after")
      (start, end) = (added.start + 5, added.end + 10)
      written =
        retimed(state, proposed, Retime { shift: one.id, start: Time(start), end: Time(end) })
      moved = Edit { ..one, after: Shift { ..added, start, end } }
      expect edits_by_id(state, written)
        == edits.map(each => if each == one { moved } else { each })
      if shifts_left_early(proposed) > 1 and shifts_left_early(written) == 0 { tied += 1 }
    }
  }

  expect tied >= 25
}
