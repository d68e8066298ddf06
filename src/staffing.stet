// What any change to the roster has to meet, whoever makes it: desks keep their cover, and people
// are qualified, in one place at a time and not away.
import ./clock { Minute }
import ./cover
import ./periods { Period }
import ./problems { AboutShift, Clash, Problem }
import ./shifts { Edit, Shift, ShiftView }
import ./state { State }

// Whoever has the shift is qualified for its desk, unless it's over.
pub spec fn is_in_good_hands(state: State, shift: Shift, now: Int) -> Bool {
  shift.end <= now
    or (state.forecasters.row(shift.forecaster) is some(holder) and holder.desks.has(shift.desk))
}

pub spec fn is_double_booked(state: State, id: Str, shift: Shift) -> Bool {
  any other_id: Text {
    other_id != id
      and state.shifts.row(other_id) is some(other)
      and other.forecaster == shift.forecaster
      and max(other.start, shift.start) < min(other.end, shift.end)
  }
}

spec fn share_a_minute(period: Period, shift: Shift) -> Bool {
  period.forecaster == shift.forecaster
    and max(period.from, shift.start) < min(period.to, shift.end)
}

pub spec fn is_during_time_away(state: State, shift: Shift) -> Bool {
  any id: Text {
    state.away.row(id) is some(period) and share_a_minute(period, shift)
  }
}

// Nobody on the whole roster is unqualified, in two places at once or away.
pub spec fn is_sound(state: State, now: Int) -> Bool {
  every id: Text {
    if state.shifts.row(id) is some(shift) {
      is_in_good_hands(state, shift, now)
        and not is_double_booked(state, id, shift)
        and not is_during_time_away(state, shift)
    }
  }
}

pub proof fn a_new_office_is_sound(now: Int) { claim is_sound(State {}, now) }

pub spec fn can_be_worked(after: State, one: Edit, now: Int) -> Bool {
  if one.after is some(shift) {
    is_in_good_hands(after, shift, now)
      and not is_double_booked(after, one.id, shift)
      and not is_during_time_away(after, shift)
  }
}

pub spec fn keeps_cover(before: State, after: State, one: Edit, now: Int) -> Bool {
  if one.before is some(shift) { cover.is_kept(before, after, shift, now) }
}

pub spec fn allows(before: State, after: State, edits: [Edit], now: Int) -> Bool {
  every one in edits {
    can_be_worked(after, one, now) and keeps_cover(before, after, one, now)
  }
}

// Whether the edits start from `before`, and lead to `after`.
pub spec fn lead_to(edits: [Edit], before: State, after: State) -> Bool {
  identical(after, State { ..before, shifts: after.shifts })
    and (every one in edits { one.before == before.shifts.row(one.id) })
    and every id: Text {
      after.shifts.row(id) == before.shifts.row(id) or any one in edits { one.id == id }
    }
}

// `after` is the State with the edits made.
pub fn problems_with(before: State, after: State, edits: [Edit], now: Minute) -> List<Problem> {
  claim result.is_empty() == allows(before, after, edits, now)
  claim every problem in result { problem is not :too_tiring(_) }
  claim cover.are_apart(result)
  claim if lead_to(edits, before, after) {
    every desk: Text { cover.lists_the_loss(result, before, after, desk, now) }
  }

  var found = List<Problem>()
  for at, one in edits {
    invariant found.is_empty() == every done in edits[..at] { can_be_worked(after, done, now) }
    invariant every problem in found { problem is not :uncovered(_) }

    shift = one.after else continue
    if lacks_qualification(after, shift, now) {
      found.push(:not_qualified(AboutShift { shift: shift.view(one.id) }))
    }

    if clash(after, one.id, shift) is some(other) {
      found.push(:double_booked(Clash { shift: shift.view(one.id), other }))
    }

    if is_holder_away(after, shift) { found.push(:away(AboutShift { shift: shift.view(one.id) })) }
  }

  changed = edits.filter_map(one => one.before)
  prove if lead_to(edits, before, after) { cover.hold_all_loss(changed, before, after, now) }
  found + cover.lost_from_all(before, after, changed, now)
}

// A shift that's over is history, and stays when its holder's qualification ends.
pub fn lacks_qualification(state: State, shift: Shift, now: Minute) -> Bool {
  claim result == not is_in_good_hands(state, shift, now)

  shift.end > now and not state.is_qualified(shift.forecaster, shift.desk)
}

// One `not_qualified` problem for each shift that the forecaster holds and isn't qualified for.
pub fn problems_with_qualifications(state: State, forecaster: Str, now: Minute) -> List<Problem> {
  claim result.is_empty() == every id: Text {
    if state.shifts.row(id) is some(shift) and shift.forecaster == forecaster {
      is_in_good_hands(state, shift, now)
    }
  }

  claim every problem in result { problem is :not_qualified(_) }

  state.shifts_of(forecaster)
    .filter(((_, shift)) => lacks_qualification(state, shift, now))
    .map(((id, shift)) => Problem.not_qualified(AboutShift { shift: shift.view(id) }))
}

spec fn only_changes(forecaster: Str, before: State, after: State) -> Bool {
  identical(after, State { ..before, forecasters: after.forecasters })
    and after.forecasters.differs_only_at(before.forecasters, forecaster)
}

// The reasons why the forecaster can't be left with just the desks that they have `after`, if any.
pub fn problems_with_desks(
  before: State,
  after: State,
  forecaster: Str,
  now: Minute,
) -> List<Problem> {
  claim if identical(after.shifts, before.shifts) {
    result.is_empty() == problems_with_qualifications(after, forecaster, now).is_empty()
  }

  claim cover.are_apart(result)
  claim if only_changes(forecaster, before, after) {
    every desk: Text { cover.lists_the_loss(result, before, after, desk, now) }
  }

  stranded = before.shifts_of(forecaster)
    .map(((_, shift)) => shift)
    .filter(shift => lacks_qualification(after, shift, now))
  prove if only_changes(forecaster, before, after) {
    cover.hold_all_loss(stranded, before, after, now)
  }

  problems_with_qualifications(after, forecaster, now)
    + cover.lost_from_all(before, after, stranded, now)
}

// Returns another of the same forecaster's shifts that overlaps this one.
pub fn clash(state: State, id: Str, shift: Shift) -> ShiftView? {
  claim (result is not none) == is_double_booked(state, id, shift)

  nearby = state.shifts_of_near(shift.forecaster, shift.start, shift.end)
  (other_id, other) =
    try nearby.first_where(((each_id, other)) => each_id != id and other.overlaps(shift))
  other.view(other_id)
}

// Whether whoever has the shift is away for any minute of it.
pub fn is_holder_away(state: State, shift: Shift) -> Bool {
  claim result == is_during_time_away(state, shift)

  nearby = state.periods_of_near(shift.forecaster, shift.start, shift.end)
  nearby.any(((_, period)) => period.overlaps(shift))
}

// One `away` problem for each shift that the forecaster has to hand on before they can be away, in
// order of their starts.
pub fn problems_with_period(state: State, period: Period) -> List<Problem> {
  claim result.is_empty() == every id: Text {
    if state.shifts.row(id) is some(shift) { not share_a_minute(period, shift) }
  }

  state.shifts_of(period.forecaster)
    .filter(((_, shift)) => period.overlaps(shift))
    .map(((id, shift)) => Problem.away(AboutShift { shift: shift.view(id) }))
}
