// Scores each of a forecaster's shifts for how tiring it is.
import error
import json { Json }
import zone { Zone }
import ./clock { shown_at, WallClock }
import ./scoring { points_for, Tables }
import ./shifts { Shift, ShiftView }
import ./sleep { Estimate, Habits }
import ./state { State }

pub data Breakdown is Json { shortfall: Int, stretch: Int, hour: Int }

pub data Scored {
  id: Text,
  shift: Shift,
  estimate: Estimate,
  // From leaving home until getting back, across any breaks that are too short to count.
  stretch_minutes: Int,
  // They owe no sleep and have had a full break, so no earlier shift has any effect on this one.
  starts_recovered: Bool,
  points: Breakdown,
}

pub fn Scored.score(self) -> Int { @points.shortfall + @points.stretch + @points.hour }

pub fn Scored.is_over_limit(self, tables: Tables) -> Bool { @score() > tables.limit }

// Scores one person's shifts, which have to be in order.
pub fn project(rows: [(Text, Shift)], habits: Habits, tables: Tables) -> List<Scored> {
  claim result.size == rows.size
  claim every i, scored in result { scored.id == rows[i].0 and scored.shift == rows[i].1 }
  claim every i, scored in result {
    scored.estimate == sleep.estimate(rows.map(row => row.1), habits, tables, tables.zone())[i]
  }

  // Each part of a score comes from its own table.
  claim every i, scored in result {
    scored.stretch_minutes == minutes_out(rows, i, habits, tables)
      and scored.points.stretch == points_for(tables.stretch_points, scored.stretch_minutes)
      and scored.points.shortfall
        == points_for(tables.shortfall_points, scored.estimate.shortfall_after)
      and is_worst_of_stretch(scored.points.hour, rows, i, habits, tables, tables.zone())
  }

  // Nobody counts as recovered while they owe sleep, or without a full break.
  claim every i, scored in result {
    scored.starts_recovered
      == (scored.estimate.shortfall_before == 0 and follows_a_break(rows, i, habits, tables))
  }

  zone = tables.zone()
  estimates = sleep.estimate(rows.map(row => row.1), habits, tables, zone)
  var wall_clock = WallClock(zone)
  var outlook = List<Scored>(), stretch_start = 0, got_home = 0, hour_points = 0
  for i, (id, shift) in rows {
    invariant if i > 0 {
      got_home == rows[i - 1].1.end + habits.minutes_home
        and got_home - stretch_start == minutes_out(rows, i - 1, habits, tables)
        and is_worst_of_stretch(hour_points, rows, i - 1, habits, tables, zone)
    }

    leaves = shift.start - habits.minutes_to_work
    had_break = i == 0 or leaves - got_home >= tables.shortest_break_minutes
    if had_break {
      stretch_start = leaves
      hour_points = 0
    }

    got_home = shift.end + habits.minutes_home

    // The hours count for the rest of the stretch, or cutting a shift in two would lower its score.
    hour_points = max(hour_points, worst_hour(shift, tables, edit wall_clock))

    (estimate, stretch_minutes) = (estimates[i], got_home - stretch_start)
    points = Breakdown {
      shortfall: points_for(tables.shortfall_points, estimate.shortfall_after),
      stretch: points_for(tables.stretch_points, stretch_minutes),
      hour: hour_points,
    }

    starts_recovered = had_break and estimate.shortfall_before == 0
    outlook.push(Scored { id, shift, estimate, stretch_minutes, starts_recovered, points })
  }

  outlook
}

// Whether they're at home for a full break before the shift at `i`.
spec fn follows_a_break(rows: [(Text, Shift)], i: Int, habits: Habits, tables: Tables) -> Bool {
  require 0 <= i < rows.size

  commutes = habits.minutes_home + habits.minutes_to_work
  i == 0 or rows[i].1.start - rows[i - 1].1.end >= commutes + tables.shortest_break_minutes
}

// From the end of their last full break until they're home from the shift at `i`.
spec fn minutes_out(rows: [(Text, Shift)], i: Int, habits: Habits, tables: Tables) -> Int {
  require 0 <= i < rows.size
  decreases i

  shift = rows[i].1
  if follows_a_break(rows, i, habits, tables) {
    habits.minutes_to_work + (shift.end - shift.start) + habits.minutes_home
  } else {
    minutes_out(rows, i - 1, habits, tables) + (shift.end - rows[i - 1].1.end)
  }
}

spec fn points_at(minute: Int, tables: Tables, zone: Zone) -> Int {
  tables.points_by_hour[shown_at(zone, minute) / 60]
}

spec fn has_no_worse_hour(points: Int, shift: Shift, tables: Tables, zone: Zone) -> Bool {
  every minute in shift.start..shift.end { points_at(minute, tables, zone) <= points }
}

spec fn is_worst_hour(points: Int, shift: Shift, tables: Tables, zone: Zone) -> Bool {
  has_no_worse_hour(points, shift, tables, zone)
    and (any minute in shift.start..shift.end { points_at(minute, tables, zone) == points })
}

// The first shift since their last full break, as of the one at `i`.
spec fn first_of_stretch(rows: [(Text, Shift)], i: Int, habits: Habits, tables: Tables) -> Int {
  require 0 <= i < rows.size
  claim 0 <= result <= i
  decreases i

  if follows_a_break(rows, i, habits, tables) {
    i
  } else {
    first_of_stretch(rows, i - 1, habits, tables)
  }
}

// Whether these are the most points of any minute on duty, from that shift to the one at `i`.
spec fn is_worst_of_stretch(
  points: Int,
  rows: [(Text, Shift)],
  i: Int,
  habits: Habits,
  tables: Tables,
  zone: Zone,
) -> Bool {
  require 0 <= i < rows.size

  first = first_of_stretch(rows, i, habits, tables)
  (every at in first..=i { has_no_worse_hour(points, rows[at].1, tables, zone) })
    and (any at in first..=i { is_worst_hour(points, rows[at].1, tables, zone) })
}

// The most points of any hour of the day that the shift touches.
fn worst_hour(shift: Shift, tables: Tables, edit wall_clock: WallClock) -> Int {
  spec zone = old wall_clock.zone
  claim identical(wall_clock.zone, zone)
  claim is_worst_hour(result, shift, tables, zone)

  var worst = 0, minute: Int = shift.start
  while minute < shift.end {
    // `worst` is the most points of any minute so far.
    invariant every done in shift.start..minute { points_at(done, tables, zone) <= worst }
    invariant if minute == shift.start {
      worst == 0
    } else {
      any done in shift.start..min(minute, shift.end) { points_at(done, tables, zone) == worst }
    }

    wall = wall_clock.at(minute)
    worst = max(worst, tables.points_by_hour[wall.hour()])
    minute = min(minute + wall.minutes_left_in_hour(), wall_clock.valid_until)
  }

  worst
}

// The forecaster's whole roster, scored. It's none until they've entered their habits.
pub fn of(state: State, forecaster: Str, tables: Tables) -> List<Scored>? {
  claim if state.habits.row(forecaster) is some(habits) {
    result == project(state.shifts_of(forecaster), habits, tables)
  } else {
    result is none
  }

  project(state.shifts_of(forecaster), try state.habits.get(forecaster), tables)
}

pub fn tables_of(state: State) -> Tables {
  state.scoring
    else fail error.conflict("the manager hasn't set the scoring tables", code: "no_scoring")
}

// This is private to the forecaster and the manager.
pub data ScoredView is Json {
  shift: ShiftView,
  sleep_minutes: Int,
  shortfall_before_minutes: Int,
  shortfall_after_minutes: Int,
  stretch_minutes: Int,
  starts_recovered: Bool,
  points: Breakdown,
  score: Int,
}

pub fn Scored.view(self) -> ScoredView {
  ScoredView {
    shift: @shift.view(@id),
    sleep_minutes: @estimate.sleep,
    shortfall_before_minutes: @estimate.shortfall_before,
    shortfall_after_minutes: @estimate.shortfall_after,
    stretch_minutes: @stretch_minutes,
    starts_recovered: @starts_recovered,
    points: @points,
    score: @score(),
  }
}
