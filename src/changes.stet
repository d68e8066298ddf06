// The changes that people can ask for, and the exact edits to shifts that they come to.
part proofs/changes

import error
import json { Json }
import ./clock { Minute, minutes_per_day, Time }
import ./cover
import ./shifts { Edit, longest_shift, Shift, shortest_shift }
import ./state { State }

pub type Change =
  | add(Add)
  | swap(Swap)
  | give(Give)
  | retime(Retime)
  | drop(Drop)
  | leave_early(LeaveEarly)

pub Change is Json { tag = :member("type") }

pub data Add { desk: Text, forecaster: Text, start: Time, end: Time }
pub data Swap { shift: Text, other: Text }
pub data Give { shift: Text, to: Text }
pub data Retime { shift: Text, start: Time? = none, end: Time? = none }
pub data Drop { shift: Text }
pub data LeaveEarly { shift: Text, at: Time, to: Text }

pub const most_proposed = 20
pub const furthest_ahead = 731 * minutes_per_day

// The name of a batch that's only being tried out.
pub const unsaved_batch: Str = "new"

// The id of the shift that's added by the change at this position in a batch.
pub fn added_id(batch: Str, position: Int) -> Text { "{batch}-{position}" }

// The position that an `added_id` was made from. It's none for a shift from any other batch.
pub fn added_position(batch: Str, id: Str) -> Int? {
  (name, position) = id.cut_last('-')
  if name == batch { position?.to_int() } else { none }
}

// Returns one edit for each shift that the changes leave different. Each change sees the result of
// those before it. This fails if a change makes no sense, and doesn't ask whether it's a good one.
pub fn resolve(state: State, changes: [Change], batch: Str, now: Minute) -> List<Edit> {
  claim if succeeds {
    every one in result { one.before == state.shifts.row(one.id) }
  }

  // On its own, a `leave_early` comes to two edits. A batch's name is always new.
  spec new_id = added_id(batch, 0)
  spec is_new = state.shifts.row(new_id) is none
  claim if succeeds and is_new and changes.size == 1 and changes[0] is :leave_early(leave) {
    are_edits_for(state, leave, new_id, result)
  }

  var draft = Draft {}
  for position, change in changes {
    invariant if position == 0 { draft.shifts.is_empty() }
    invariant if position == 1 and is_new and changes[0] is :leave_early(leave) {
      draft.shifts.keys() is [my_id, their_id]
        and my_id == leave.shift
        and state.shifts.row(leave.shift) is some(shift)
        and draft.shifts.get(leave.shift) is some(some(mine))
        and draft.shifts.get(their_id) is some(some(theirs))
        and is_split(state, shift, leave, mine, theirs)
        and is_relief_or_new(state, shift, new_id, their_id, theirs)
    }

    match change {
      :add(add) => {
        if not state.desks.has(add.desk) { fail unknown_desk() }
        require_enrolled(state, add.forecaster)
        shift = new_shift(add.desk, add.forecaster, add.start.minute, add.end.minute, now)
        draft.shifts.put(added_id(batch, position), shift)
      }
      :swap(swap) => {
        (one, other) = (draft.shift(state, swap.shift), draft.shift(state, swap.other))
        draft.shifts.put(swap.shift, Shift { ..one, forecaster: other.forecaster })
        draft.shifts.put(swap.other, Shift { ..other, forecaster: one.forecaster })
      }
      :give(give) => {
        require_enrolled(state, give.to)
        shift = draft.shift(state, give.shift)
        draft.shifts.put(give.shift, Shift { ..shift, forecaster: give.to })
      }
      :retime(retime) => {
        shift = draft.shift(state, retime.shift)
        (start, end) = (retime.start?.minute else shift.start, retime.end?.minute else shift.end)
        draft.shifts.put(retime.shift, new_shift(shift.desk, shift.forecaster, start, end, now))
      }
      :drop(drop) => {
        _ = draft.shift(state, drop.shift)
        draft.shifts.put(drop.shift, none)
      }
      :leave_early(leave) => {
        require_enrolled(state, leave.to)
        (kept, rest) = split(state, draft.shift(state, leave.shift), leave, now)
        relief = draft.relief_for(state, rest)
        draft.shifts.put(leave.shift, kept)
        if relief is some((id, theirs)) {
          draft.shifts.put(id, new_shift(theirs.desk, leave.to, rest.start, theirs.end, now))
        } else {
          draft.shifts.put(added_id(batch, position), rest)
        }
      }
    }
  }

  edits = draft.shifts
    .map((id, after) => Edit { id, before: state.shifts.get(id), after })
    .filter(one => one.before != one.after)
  if edits.is_empty() {
    fail error.bad_request("that would change nothing", code: "no_change")
  }

  edits
}

// The shifts that the changes so far have touched, with none for one that's dropped.
type Draft { shifts: Map<Text, Shift?> = Map() }

// A shift that the batch adds can't be named, since its id differs once it's proposed for real.
fn Draft.shift(self, state: State, id: Str) -> Shift {
  saved = state.shifts.get(id)
  found = if saved is not none and @shifts.get(id) is some(drafted) { drafted } else { saved }
  found else fail error.bad_request("there's no such shift", code: "unknown_shift")
}

// The shift of the colleague's that can start early in place of `rest`, as the changes so far have
// left it. One that the batch adds doesn't count. Partway through a batch there may be several.
fn Draft.relief_for(self, state: State, rest: Shift) -> (Text, Shift)? {
  claim if @shifts.is_empty() {
    if result is some((id, shift)) {
      state.shifts.row(id) == shift and relieves(shift, rest)
    } else {
      every id: Text {
        not (state.shifts.row(id) is some(shift) and relieves(shift, rest))
      }
    }
  }

  // A relief starts before `rest` ends and ends no earlier, so it has the last minute of `rest`.
  untouched = state.shifts_of_near(rest.forecaster, rest.end - 1, rest.end)
    .filter(((id, shift)) => relieves(shift, rest) and not @shifts.has(id))
  drafted = @shifts.filter_map((id, after) => {
    if after is some(shift) and relieves(shift, rest) and state.shifts.has(id) {
      (copy id, copy shift)
    } else {
      none
    }
  })

  (untouched + drafted).min_by(((id, shift)) => (shift.start, id[..]))
}

fn relieves(shift: Shift, rest: Shift) -> Bool {
  rest.start < shift.start < rest.end <= shift.end
    and shift.forecaster == rest.forecaster
    and shift.desk == rest.desk
}

// Returns what's left of the shift, and the rest of it for the colleague. They come in early enough
// for the handover to be over by `at`, but needn't come before the shift starts to cover all that
// it did.
fn split(state: State, shift: Shift, leave: LeaveEarly, now: Minute) -> (Shift, Shift) {
  claim if succeeds {
    is_split(state, shift, leave, result.0, result.1) and result.1.end == shift.end
  }

  // It's refused only for these reasons.
  claim if state.desks.row(shift.desk) is some(desk) {
    succeeds
      == (leave.to != shift.forecaster
        and shift.start + 15 <= leave.at.minute <= shift.end - 15
        and max(leave.at.minute - desk.handover_minutes, shift.start) <= now + furthest_ahead)
  }

  if leave.to == shift.forecaster {
    fail error.bad_request("that shift is already theirs", code: "same_forecaster")
  }

  at = leave.at.minute
  if not (shift.start + shortest_shift <= at <= shift.end - shortest_shift) {
    fail error.bad_request(
      "`at` has to be at least 15 minutes after the shift starts, and 15 before it ends",
      code: "bad_length",
    )
  }

  desk = state.desks.get(shift.desk) else panic("desks are never removed")
  arrival = max(at - desk.handover_minutes, shift.start)
  (Shift { ..shift, end: at }, new_shift(shift.desk, leave.to, arrival, shift.end, now))
}

fn new_shift(desk: Str, forecaster: Str, start: Minute, end: Minute, now: Minute) -> Shift {
  if not (shortest_shift <= end - start <= longest_shift) {
    fail error.bad_request("a shift lasts from 15 minutes to 24 hours", code: "bad_length")
  }

  if start > now + furthest_ahead {
    fail error.bad_request("a shift has to start within two years", code: "too_far_ahead")
  }

  Shift { desk, forecaster, start, end }
}

fn require_enrolled(state: State, forecaster: Str) {
  if not state.forecasters.has(forecaster) {
    fail error.bad_request("there's no such forecaster", code: "unknown_forecaster")
  }
}

pub fn unknown_desk() -> error.Error {
  error.bad_request("there's no such desk", code: "unknown_desk")
}
