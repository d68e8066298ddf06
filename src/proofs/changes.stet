// What's proved of leaving early.
part of changes

// `mine` ends at exactly `at`, and `theirs` when the shift would have. They're there only while I
// would have been, and have been briefed by `at` unless they start when I do.
spec fn is_split(
  state: State,
  shift: Shift,
  leave: LeaveEarly,
  mine: Shift,
  theirs: Shift,
) -> Bool {
  (mine.desk == shift.desk and mine.forecaster == shift.forecaster and mine.start == shift.start)
    and mine.end == leave.at.minute
    and (theirs.desk == shift.desk and theirs.forecaster == leave.to and theirs.end == shift.end)
    and shift.start <= theirs.start <= mine.end < shift.end
    and state.desks.row(shift.desk) is some(desk)
    and theirs.start == max(leave.at.minute - desk.handover_minutes, shift.start)
}

// The edits change that shift, add the colleague's, and do nothing else.
spec fn are_edits_for(state: State, leave: LeaveEarly, new_id: Str, edits: [Edit]) -> Bool {
  edits.size == 2
    and (edits[0].id == leave.shift and edits[1].id == new_id)
    and state.shifts.row(leave.shift) is some(shift)
    and edits[0].after is some(mine)
    and edits[1].after is some(theirs)
    and is_split(state, shift, leave, mine, theirs)
}

// If the colleague is qualified, the desk keeps its cover, whatever its handover.
pub proof fn leaving_early_loses_no_cover(
  state: State,
  leave: LeaveEarly,
  batch: Str,
  now: Minute,
) {
  require state.shifts.row(added_id(batch, 0)) is none

  claim if resolve(state, [:leave_early(leave)], batch, now) returns edits
      and state.shifts.row(leave.shift) is some(shift)
      and state.is_qualified(leave.to, shift.desk) {
    cover.is_kept(state, state.edited(edits), shift, now)
  }
}
