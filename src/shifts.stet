// Shifts, and how they're shown to a client.
import json { Json }
import ./clock { Minute, minutes_per_day, Time }

pub const shortest_shift = 15
pub const longest_shift = minutes_per_day

// It includes `start`, but not `end`.
pub data Shift { desk: Text, forecaster: Text, start: Minute, end: Minute }
  where shortest_shift <= end - start <= longest_shift

pub fn Shift.overlaps(self, other: Shift) -> Bool { @start < other.end and other.start < @end }

// What happens to one shift. One that's added has no `before`, and one that's dropped no `after`.
pub data Edit { id: Text, before: Shift?, after: Shift? }

pub fn Edit.versions(self) -> List<Shift> {
  var found = List<Shift>()
  if @before is some(shift) { found.push(shift) }
  if @after is some(shift) { found.push(shift) }
  found
}

pub data ShiftView is Json { id: Text, desk: Text, forecaster: Text, start: Time, end: Time }

pub fn Shift.view(self, id: Str) -> ShiftView {
  ShiftView { id, desk: @desk, forecaster: @forecaster, start: Time(@start), end: Time(@end) }
}

pub data EditView { before: ShiftView?, after: ShiftView? }
pub EditView is Json { writes_null = true }

pub fn Edit.view(self) -> EditView {
  EditView {
    before: @before.map(shift => shift.view(@id)),
    after: @after.map(shift => shift.view(@id)),
  }
}

// Whether these are the same edits, in any order, and whatever ids they give to added shifts.
pub fn are_same_edits(these: [EditView], those: [EditView]) -> Bool {
  claim result == is_permutation(
    these.map(one => one.without_added_id()),
    those.map(one => one.without_added_id()),
  )

  ours = these.map(one => one.without_added_id())
  theirs = those.map(one => one.without_added_id())
  (ours + theirs).all(one => ours.count(each => each == one) == theirs.count(each => each == one))
}

// An added shift has no real id until it's proposed.
fn EditView.without_added_id(self) -> EditView {
  if @before is not none { return copy self }
  EditView { before: none, after: @after.map(shift => ShiftView { ..shift, id: "" }) }
}
