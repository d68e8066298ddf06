// Decides whether forecasters may make some edits to the roster.
import ./clock { Minute }
import ./cover
import ./outlook { Scored }
import ./problems { AboutForecaster, AboutShift, Overrun, Problem }
import ./scoring { Tables }
import ./shifts { Edit, Shift }
import ./staffing
import ./state { State }

// Returns every reason to refuse the edits. `after` is the State with them made.
pub fn problems_with(
  before: State,
  after: State,
  edits: [Edit],
  tables: Tables,
  now: Minute,
) -> List<Problem> {
  // Nothing that's wrong gets through, and nothing else is refused.
  claim result.is_empty() == is_acceptable(before, after, edits, tables, now)
  claim every problem in result { problem.scored_person() is none }

  // It lists every minute of cover that would be lost, once, and no other minute.
  claim cover.are_apart(result)
  claim if staffing.lead_to(edits, before, after) {
    every desk: Text { cover.lists_the_loss(result, before, after, desk, now) }
  }

  // It names each party's shifts that are too tiring, and no others.
  claim every person in parties(edits) {
    every problem in tiredness_of(after, edits, person, tables) { result.has(problem) }
  }

  claim every problem in result {
    if problem is :too_tiring(_) {
      any person in parties(edits) { tiredness_of(after, edits, person, tables).has(problem) }
    }
  }

  late = edits.filter_map(one => lateness(before, one, now))
  tiring = parties(edits).flat_map(person => tiredness_of(after, edits, person, tables))
  late + staffing.problems_with(before, after, edits, now) + tiring
}

// Why the time for this edit has passed, if it has. The shift as it was is looked at first.
fn lateness(state: State, one: Edit, now: Minute) -> Problem? {
  claim (result is none) == (is_still_to_come(one, now) and gives_notice(state, one, now))
  claim if result is some(problem) {
    if is_still_to_come(one, now) {
      problem is :too_late(_)
    } else {
      problem is :already_started(_)
    }
  }

  versions = one.versions()
  if versions.first_where(shift => shift.start <= now) is some(started) {
    return :already_started(AboutShift { shift: started.view(one.id) })
  }

  if versions is [was, new] and was.forecaster == new.forecaster and was.start == new.start {
    return none
  }

  due = try versions.first_where(shift => {
    state.habits.get(shift.forecaster) is some(habits)
      and shift.start - habits.minutes_to_work <= now
  })

  :too_late(AboutShift { shift: due.view(one.id) })
}

pub spec fn is_acceptable(
  before: State,
  after: State,
  edits: [Edit],
  tables: Tables,
  now: Int,
) -> Bool {
  staffing.allows(before, after, edits, now)
    and (every one in edits {
      is_still_to_come(one, now) and gives_notice(before, one, now)
    })
    and (every person in parties(edits) { stays_within_limit(after, edits, person, tables) })
}

// The shift hasn't started, either as it was or as it would be.
spec fn is_still_to_come(one: Edit, now: Int) -> Bool {
  (if one.before is some(shift) { shift.start > now })
    and (if one.after is some(shift) { shift.start > now })
}

// Nobody who gets the shift, loses it or has its start moved was, or would be, due to leave by now.
spec fn gives_notice(state: State, one: Edit, now: Int) -> Bool {
  (one.before?.forecaster == one.after?.forecaster and one.before?.start == one.after?.start)
    or (has_time_to_travel(state, one.before, now) and has_time_to_travel(state, one.after, now))
}

spec fn has_time_to_travel(state: State, shift: Shift?, now: Int) -> Bool {
  if shift is some(held) and state.habits.row(held.forecaster) is some(habits) {
    now + habits.minutes_to_work < held.start
  }
}

// Everyone who gains, loses or has a change to a shift.
pub fn parties(edits: [Edit]) -> List<Text> {
  claim every one in edits {
    (if one.before is some(shift) { result.has(shift.forecaster) })
      and (if one.after is some(shift) { result.has(shift.forecaster) })
  }

  claim every person in result {
    any shift in touched(edits) { shift.forecaster == person }
  }

  var people = List<Text>()
  for shift in touched(edits) { people.push_unique(shift.forecaster) }
  people
}

// The edited shifts, both as they were and as they would be.
fn touched(edits: [Edit]) -> List<Shift> {
  claim every shift: Shift {
    result.has(shift) == any one in edits { one.before == shift or one.after == shift }
  }

  edits.flat_map(one => one.versions())
}

// Whether the person has yet to recover, by the time of `scored`, from a change at `changed_at`.
spec fn is_before_recovery(roster: [Scored], changed_at: Int, scored: Scored) -> Bool {
  changed_at <= scored.shift.start and not any other in roster {
    other.starts_recovered and changed_at < other.shift.start <= scored.shift.start
  }
}

spec fn is_within_limit(scored: Scored, tables: Tables) -> Bool {
  scored.points.shortfall + scored.points.stretch + scored.points.hour <= tables.limit
}

spec fn stays_within_limit(after: State, edits: [Edit], person: Str, tables: Tables) -> Bool {
  outlook.of(after, person, tables) is some(roster) and every scored in roster {
    if any shift in touched(edits) {
      shift.forecaster == person and is_before_recovery(roster, shift.start, scored)
    } {
      is_within_limit(scored, tables)
    }
  }
}

// The problems that the edits leave this person with, in order of time. Their colleagues will read
// these, so they name the shifts that are too tiring and say nothing more.
pub fn tiredness_of(after: State, edits: [Edit], person: Str, tables: Tables) -> List<Problem> {
  claim result.is_empty() == stays_within_limit(after, edits, person, tables)
  claim every problem in result { problem.scored_person() is none }

  // Each shift that it names is really over the limit, and comes before they've recovered.
  claim if outlook.of(after, person, tables) is some(roster) {
    every problem in result {
      problem is :too_tiring(overrun) and any scored in roster {
        overrun.shift == scored.shift.view(scored.id)
          and not is_within_limit(scored, tables)
          and followed(roster, edits, person).has(scored)
      }
    }
  }

  // And it names every such shift.
  claim if outlook.of(after, person, tables) is some(roster) {
    every scored in followed(roster, edits, person) {
      is_within_limit(scored, tables) or any problem in result {
        problem is :too_tiring(overrun) and overrun.shift == scored.shift.view(scored.id)
      }
    }
  }

  roster = outlook.of(after, person, tables)
    else return [:habits_missing(AboutForecaster { forecaster: person })]
  followed(roster, edits, person)
    .filter(scored => scored.is_over_limit(tables))
    .map(scored => Problem.too_tiring(Overrun {
      shift: scored.shift.view(scored.id),
      limit: tables.limit,
    }))
}

// The person's shifts from each of their changes until they've recovered from it. There's no fixed
// horizon. A tiring shift that comes after they've recovered has nothing to do with the change.
pub fn followed(roster: [Scored], edits: [Edit], person: Str) -> List<Scored> {
  claim every scored in result { roster.has(scored) }
  claim every scored in roster {
    result.has(scored) == any shift in touched(edits) {
      shift.forecaster == person and is_before_recovery(roster, shift.start, scored)
    }
  }

  spells = touched(edits)
    .filter(shift => shift.forecaster == person)
    .map(shift => (shift.start, recovered_by(roster, shift.start)))
  roster.filter(scored => spells.any(((from, to)) => from <= scored.shift.start < to))
}

// The start of the first shift after `changed_at` that they begin recovered, if there is one.
fn recovered_by(roster: [Scored], changed_at: Int) -> Int {
  claim every scored in roster {
    (changed_at <= scored.shift.start < result) == is_before_recovery(roster, changed_at, scored)
  }

  fresh = roster.filter_map(scored => {
    if scored.starts_recovered and scored.shift.start > changed_at {
      Int(scored.shift.start)
    } else {
      none
    }
  })

  fresh.min() else Int.max_value()
}
