// Scores each of a forecaster's shifts for how tiring it is.
import error
import json { Json }
import ./clock { WallClock }
import ./problems { Overrun, Problem }
import ./scoring { points_for, Tables }
import ./shifts { Shift, ShiftView }
import ./sleep { Estimate, Habits }
import ./state { State }

pub data Breakdown is Json { shortfall: Int, stretch: Int, hour: Int }

pub data Scored {
  id: Text,
  shift: Shift,
  estimate: Estimate,
  // From leaving home until getting back, across any breaks that are too short to count.
  stretch_minutes: Int,
  // They owe no sleep and have had a full break, so no earlier shift has any effect on this one.
  starts_recovered: Bool,
  points: Breakdown,
}

pub fn Scored.score(self) -> Int { @points.shortfall + @points.stretch + @points.hour }

pub fn Scored.is_over_limit(self, tables: Tables) -> Bool { @score() > tables.limit }

pub fn Scored.as_problem(self, tables: Tables) -> Problem {
  :too_tiring(Overrun { shift: @shift.view(@id), score: @score(), limit: tables.limit })
}

// Scores one person's shifts, which have to be in order.
pub fn project(rows: [(Text, Shift)], habits: Habits, tables: Tables) -> List<Scored> {
  claim result.size == rows.size
  claim every i, scored in result { scored.id == rows[i].0 and scored.shift == rows[i].1 }
  claim every scored in result {
    if scored.starts_recovered { scored.estimate.shortfall_before == 0 }
  }

  zone = tables.zone()
  estimates = sleep.estimate(rows.map(row => row.1), habits, tables, zone)
  var wall_clock = WallClock(zone)
  var outlook = List<Scored>(), stretch_start = 0, got_home = 0
  for i, (id, shift) in rows {
    leaves = shift.start - habits.minutes_to_work
    had_break = i == 0 or leaves - got_home >= tables.shortest_break_minutes
    if had_break { stretch_start = leaves }
    got_home = shift.end + habits.minutes_home

    (estimate, stretch_minutes) = (estimates[i], got_home - stretch_start)
    points = Breakdown {
      shortfall: points_for(tables.shortfall_points, estimate.shortfall_after),
      stretch: points_for(tables.stretch_points, stretch_minutes),
      hour: worst_hour(shift, tables, edit wall_clock),
    }

    starts_recovered = had_break and estimate.shortfall_before == 0
    outlook.push(Scored { id, shift, estimate, stretch_minutes, starts_recovered, points })
  }

  outlook
}

// The most points of any hour of the day that the shift touches.
fn worst_hour(shift: Shift, tables: Tables, edit wall_clock: WallClock) -> Int {
  var worst = 0, minute: Int = shift.start
  while minute < shift.end {
    wall = wall_clock.at(minute)
    worst = max(worst, tables.points_by_hour[wall.hour()])
    minute = min(minute + wall.minutes_left_in_hour(), wall_clock.valid_until)
  }

  worst
}

// The forecaster's whole roster, scored. It's none until they've entered their habits.
pub fn of(state: State, forecaster: Str, tables: Tables) -> List<Scored>? {
  project(state.shifts_of(forecaster), try state.habits.get(forecaster), tables)
}

pub fn tables_of(state: State) -> Tables {
  state.scoring
    else fail error.conflict("the manager hasn't set the scoring tables", code: "no_scoring")
}

// This is private to the forecaster and the manager.
pub data ScoredView is Json {
  shift: ShiftView,
  sleep_minutes: Int,
  shortfall_before_minutes: Int,
  shortfall_after_minutes: Int,
  stretch_minutes: Int,
  starts_recovered: Bool,
  points: Breakdown,
  score: Int,
}

pub fn Scored.view(self) -> ScoredView {
  ScoredView {
    shift: @shift.view(@id),
    sleep_minutes: @estimate.sleep,
    shortfall_before_minutes: @estimate.shortfall_before,
    shortfall_after_minutes: @estimate.shortfall_after,
    stretch_minutes: @stretch_minutes,
    starts_recovered: @starts_recovered,
    points: @points,
    score: @score(),
  }
}
