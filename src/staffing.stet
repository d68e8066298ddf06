// What any change to the roster has to meet, whoever makes it: desks keep their cover, and people
// are qualified and in one place at a time.
import ./clock { Minute }
import ./cover
import ./problems { AboutShift, Clash, Problem }
import ./shifts { Edit, Shift, ShiftView }
import ./state { State }

// `after` is the State with the edits made.
pub fn problems_with(before: State, after: State, edits: [Edit], now: Minute) -> List<Problem> {
  var found = List<Problem>()
  for one in edits {
    shift = one.after else continue
    if lacks_qualification(after, shift, now) {
      found.push(:not_qualified(AboutShift { shift: shift.view(one.id) }))
    }

    if clash(after, one.id, shift) is some(other) {
      found.push(:double_booked(Clash { shift: shift.view(one.id), other }))
    }
  }

  for one in edits {
    replaced = one.before else continue
    for gap in cover.lost_from(before, after, replaced, now) { found.push_unique(:uncovered(gap)) }
  }

  found
}

// A shift that's over is history, and stays when its holder's qualification ends.
pub fn lacks_qualification(state: State, shift: Shift, now: Minute) -> Bool {
  shift.end > now and not state.is_qualified(shift.forecaster, shift.desk)
}

// The forecaster's shifts that they aren't qualified for.
pub fn unqualified_shifts(state: State, forecaster: Str, now: Minute) -> List<Problem> {
  state.shifts_of(forecaster)
    .filter(((_, shift)) => lacks_qualification(state, shift, now))
    .map(((id, shift)) => Problem.not_qualified(AboutShift { shift: shift.view(id) }))
}

// Returns another of the same forecaster's shifts that overlaps this one.
pub fn clash(state: State, id: Str, shift: Shift) -> ShiftView? {
  claim (result is not none) == any other_id: Text {
    other_id != id
      and state.shifts.row(other_id) is some(other)
      and other.forecaster == shift.forecaster
      and max(other.start, shift.start) < min(other.end, shift.end)
  }

  nearby = state.shifts_of_near(shift.forecaster, shift.start, shift.end)
  (other_id, other) =
    try nearby.first_where(((each_id, other)) => each_id != id and other.overlaps(shift))
  other.view(other_id)
}
