// Which minutes a desk is covered. Someone who comes on duty spends the desk's handover minutes
// being briefed, and only then covers it. So cover is unbroken only if shifts overlap by that much.
import ./clock { Minute, Time }
import ./problems { Gap, Problem }
import ./shifts { Shift }
import ./state { State }

// It includes `from`, but not `to`.
data Span { from: Int, to: Int }

spec fn includes(spans: [Span], minute: Int) -> Bool {
  any span in spans { span.from <= minute < span.to }
}

// Returns the parts of `window` that are in none of the spans.
fn missing_from(spans: [Span], window: Span) -> List<Span> {
  claim every gap in result { window.from <= gap.from < gap.to <= window.to }
  claim every minute in window.from..window.to {
    includes(result, minute) != includes(spans, minute)
  }

  in_order = spans.filter(span => span.from < span.to).sorted_by(span => span.from)
  var missing = List<Span>(), reached = window.from
  for at, span in in_order {
    invariant reached >= window.from and every done in in_order[..at] { done.to <= reached }
    invariant every gap in missing { window.from <= gap.from < gap.to <= min(reached, window.to) }
    invariant every minute in window.from..min(reached, window.to) {
      includes(missing, minute) != includes(in_order, minute)
    }

    gap = Span { from: reached, to: min(span.from, window.to) }
    if gap.from < gap.to { missing.push(gap) }
    reached = max(reached, span.to)
  }

  if reached < window.to { missing.push(Span { from: reached, to: window.to }) }
  missing
}

// What it means for a desk to be covered, in the spec's words.
spec fn covers(state: State, shift: Shift, desk: Str, minute: Int) -> Bool {
  shift.desk == desk
    and state.forecasters.row(shift.forecaster) is some(holder)
    and holder.desks.has(desk)
    and state.desks.row(desk) is some(found)
    and shift.start + found.handover_minutes <= minute < shift.end
}

spec fn is_covered(state: State, desk: Str, minute: Int) -> Bool {
  any id: Text {
    state.shifts.row(id) is some(shift) and covers(state, shift, desk, minute)
  }
}

// The minutes in which this shift covers its desk, which may be none.
fn cover_from(state: State, shift: Shift) -> Span {
  claim every minute: Int {
    (result.from <= minute < result.to) == covers(state, shift, shift.desk, minute)
  }

  desk = state.desks.get(shift.desk) else panic("desks are never removed")
  if not state.is_qualified(shift.forecaster, shift.desk) {
    return Span { from: shift.end, to: shift.end }
  }

  Span { from: min(shift.start + desk.handover_minutes, shift.end), to: shift.end }
}

spec fn has_minute(gaps: [Gap], desk: Str, minute: Int) -> Bool {
  any gap in gaps {
    gap.desk == desk and gap.from.minute <= minute < gap.to.minute
  }
}

// The times between `from` and `to` when the desk has no qualified cover.
pub fn gaps(state: State, desk: Str, from: Minute, to: Minute) -> List<Gap> {
  claim result.is_empty() == every minute in from..to { is_covered(state, desk, minute) }
  claim every gap in result {
    gap.desk == desk and from <= gap.from.minute < gap.to.minute <= to
  }

  claim every minute in from..to {
    has_minute(result, desk, minute) != is_covered(state, desk, minute)
  }

  nearby = state.shifts_at_near(desk, from, to)
  spans = nearby.map(((_, shift)) => cover_from(state, shift))
  missing_from(spans, Span { from, to })
    .map(gap => Gap { desk, from: Time(gap.from), to: Time(gap.to) })
}

// Each minute from now on that this shift covered `before` is covered `after`.
pub spec fn is_kept(before: State, after: State, shift: Shift, now: Int) -> Bool {
  every minute in now..shift.end {
    if covers(before, shift, shift.desk, minute) { is_covered(after, shift.desk, minute) }
  }
}

// The times from now on that this shift covered `before`, and that nobody covers `after`.
pub fn lost_from(before: State, after: State, shift: Shift, now: Minute) -> List<Gap> {
  claim result.is_empty() == is_kept(before, after, shift, now)
  claim every gap in result { gap.from.minute < gap.to.minute }
  claim every desk: Text {
    every minute: Int {
      has_minute(result, desk, minute)
        == (minute >= now
          and covers(before, shift, desk, minute)
          and not is_covered(after, desk, minute))
    }
  }

  covered = cover_from(before, shift)
  gaps(after, shift.desk, max(covered.from, now), covered.to)
}

spec fn is_listed(problems: [Problem], desk: Str, minute: Int) -> Bool {
  any problem in problems {
    problem is :uncovered(gap) and gap.desk == desk and gap.from.minute <= minute < gap.to.minute
  }
}

// No gap is empty, and each ends before the desk's next one starts, so they don't even touch.
pub spec fn are_apart(problems: [Problem]) -> Bool {
  every at, problem in problems {
    if problem is :uncovered(gap) {
      gap.from.minute < gap.to.minute and every earlier in problems[..at] {
        if earlier is :uncovered(other) and other.desk == gap.desk {
          other.to.minute < gap.from.minute
        }
      }
    }
  }
}

// The problems have each minute from now on that the desk would lose cover for, and no other.
pub spec fn lists_the_loss(
  problems: [Problem],
  before: State,
  after: State,
  desk: Str,
  now: Int,
) -> Bool {
  every minute: Int {
    is_listed(problems, desk, minute)
      == (minute >= now
        and is_covered(before, desk, minute)
        and not is_covered(after, desk, minute))
  }
}

// Makes one gap of those that overlap or touch, and puts each desk's in order of time.
fn joined(gaps: [Gap]) -> List<Gap> {
  proved require every gap in gaps { gap.from.minute < gap.to.minute }
  claim result.is_empty() == gaps.is_empty()
  claim are_apart(result.map(gap => Problem.uncovered(gap)))
  claim every desk: Text {
    every minute: Int {
      has_minute(result, desk, minute) == has_minute(gaps, desk, minute)
    }
  }

  in_order = gaps.sorted_by(gap => (gap.desk[..], gap.from.minute))
  var whole = List<Gap>()
  for at, gap in in_order {
    invariant every one in whole { one.from.minute < one.to.minute }
    invariant every one in whole {
      every later in in_order[at..] {
        one.desk < later.desk or (one.desk == later.desk and one.from.minute <= later.from.minute)
      }
    }

    invariant every j in 0..whole.size {
      every i in 0..j {
        whole[i].desk < whole[j].desk
          or (whole[i].desk == whole[j].desk and whole[i].to.minute < whole[j].from.minute)
      }
    }

    invariant every desk: Text {
      every minute: Int {
        has_minute(whole, desk, minute) == has_minute(in_order[..at], desk, minute)
      }
    }

    if whole.last() is some(last) and last.desk == gap.desk and gap.from.minute <= last.to.minute {
      whole[whole.size - 1].to = Time(max(last.to.minute, gap.to.minute))
    } else {
      whole.push(gap)
    }
  }

  whole
}

// These shifts are on the roster `before`, and no other loses any cover.
pub spec fn hold_all_loss(shifts: [Shift], before: State, after: State, now: Int) -> Bool {
  (every shift in shifts {
    any id: Text { before.shifts.row(id) == shift }
  })
    and every id: Text {
      if before.shifts.row(id) is some(shift) {
        shifts.has(shift) or is_kept(before, after, shift, now)
      }
    }
}

// One problem for each unbroken stretch of the cover that's lost from these shifts.
pub fn lost_from_all(before: State, after: State, shifts: [Shift], now: Minute) -> List<Problem> {
  claim result.is_empty() == every shift in shifts { is_kept(before, after, shift, now) }
  claim every problem in result { problem is :uncovered(_) }
  claim are_apart(result)
  claim every desk: Text {
    every minute: Int {
      is_listed(result, desk, minute)
        == (minute >= now
          and not is_covered(after, desk, minute)
          and any shift in shifts { covers(before, shift, desk, minute) })
    }
  }

  claim if hold_all_loss(shifts, before, after, now) {
    every desk: Text { lists_the_loss(result, before, after, desk, now) }
  }

  lost = shifts.flat_map(shift => lost_from(before, after, shift, now))
  joined(lost).map(gap => Problem.uncovered(gap))
}

// The same for all of a desk's shifts, as when its handover gets longer.
pub fn lost_at(before: State, after: State, desk: Str, now: Minute) -> List<Problem> {
  claim result.is_empty() == every id: Text {
    if before.shifts.row(id) is some(shift) and shift.desk == desk {
      is_kept(before, after, shift, now)
    }
  }

  claim are_apart(result) and lists_the_loss(result, before, after, desk, now)
  claim every problem in result { problem is :uncovered(gap) and gap.desk == desk }

  shifts = before.shifts_at_near(desk, now, clock.last_minute).map(((_, shift)) => shift)
  lost = lost_from_all(before, after, shifts, now)
  prove every problem in lost {
    problem is :uncovered(gap) and is_listed(lost, gap.desk, gap.from.minute)
  }

  lost
}

// Every minute from now on that any desk had cover for, it still has.
pub spec fn is_never_lost(before: State, after: State, now: Int) -> Bool {
  every desk: Text {
    every minute in now..clock.last_minute {
      if is_covered(before, desk, minute) { is_covered(after, desk, minute) }
    }
  }
}

test "spans in any order leave just the minutes that none of them has" (ends: List<(u8, u8)>) {
  spans = ends.map(((from, to)) => Span { from, to })
  missing = missing_from(spans, Span { from: 3, to: 200 })
  for minute in 0..256 {
    is_missing = 3 <= minute < 200 and not spans.any(span => span.from <= minute < span.to)
    expect missing.count(gap => gap.from <= minute < gap.to) == if is_missing { 1 } else { 0 }
  }
}
