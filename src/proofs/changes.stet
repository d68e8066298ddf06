// What's proved of leaving early.
part of changes

// `mine` ends at exactly `at`. The colleague comes in no earlier than I do, and has been briefed by
// `at` unless they start when I do.
spec fn is_split(
  state: State,
  shift: Shift,
  leave: LeaveEarly,
  mine: Shift,
  theirs: Shift,
) -> Bool {
  (mine.desk == shift.desk and mine.forecaster == shift.forecaster and mine.start == shift.start)
    and mine.end == leave.at.minute
    and (theirs.desk == shift.desk and theirs.forecaster == leave.to)
    and shift.start <= theirs.start <= mine.end < shift.end
    and state.desks.row(shift.desk) is some(desk)
    and theirs.start == max(leave.at.minute - desk.handover_minutes, shift.start)
}

// Whether `other` is the colleague's, on my desk, starts after they'd have to come in and before
// I'd have finished, and ends no earlier than I would have.
spec fn is_relief(other: Shift, shift: Shift, theirs: Shift) -> Bool {
  (other.forecaster == theirs.forecaster and other.desk == shift.desk)
    and (other.start > theirs.start and other.start < shift.end and other.end >= shift.end)
}

// `theirs` is their relief shift, with its id and end. Or they have none, and it's a new one that
// ends when mine would have.
spec fn is_relief_or_new(state: State, shift: Shift, new_id: Str, id: Str, theirs: Shift) -> Bool {
  if state.shifts.row(id) is some(was) {
    is_relief(was, shift, theirs) and theirs.end == was.end
  } else {
    id == new_id and theirs.end == shift.end and not any other_id: Text {
      state.shifts.row(other_id) is some(other) and is_relief(other, shift, theirs)
    }
  }
}

// The edits change that shift, give the colleague the rest of it, and do nothing else.
spec fn are_edits_for(state: State, leave: LeaveEarly, new_id: Str, edits: [Edit]) -> Bool {
  edits.size == 2
    and edits[0].id == leave.shift
    and state.shifts.row(leave.shift) is some(shift)
    and edits[0].after is some(mine)
    and edits[1].after is some(theirs)
    and is_split(state, shift, leave, mine, theirs)
    and is_relief_or_new(state, shift, new_id, edits[1].id, theirs)
}

// If the colleague is qualified, the desk keeps its cover, whatever its handover.
pub proof fn leaving_early_loses_no_cover(
  state: State,
  leave: LeaveEarly,
  batch: Str,
  now: Minute,
) {
  require state.shifts.row(added_id(batch, 0)) is none

  claim if resolve(state, [:leave_early(leave)], batch, now) returns edits
      and state.shifts.row(leave.shift) is some(shift)
      and state.is_qualified(leave.to, shift.desk) {
    every one in edits {
      if one.before is some(was) { cover.is_kept(state, state.edited(edits), was, now) }
    }
  }
}

// No shift changes hands or is dropped, and only mine and the colleague's are touched. They stay no
// later than I was due to, or than they were.
pub proof fn leaving_early_asks_no_more_of_anyone(
  state: State,
  leave: LeaveEarly,
  batch: Str,
  now: Minute,
) {
  require state.shifts.row(added_id(batch, 0)) is none

  claim if resolve(state, [:leave_early(leave)], batch, now) returns edits
      and state.shifts.row(leave.shift) is some(shift) {
    every one in edits {
      one.after is some(new)
        and (one.id == leave.shift or new.forecaster == leave.to)
        and if one.before is some(was) {
          new.forecaster == was.forecaster and new.end <= was.end
        } else {
          new.end <= shift.end
        }
    }
  }
}
