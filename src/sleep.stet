// Estimates the sleep that a roster allows, and carries the shortfall forward.
//
// A minute of someone's usual sleeping hours is slept if they're free, and otherwise adds to their
// shortfall. A free minute outside those hours pays back part of a minute, by the manager's table.
import json { Json }
import ./clock { WallClock, WallTime }
import ./scoring { Tables }
import ./shifts { Shift }

pub type CommuteMinutes = Int where 0 <= it <= 360

// What a forecaster says about themselves. Their usual hours are also the sleep that they need.
pub data Habits {
  minutes_to_work: CommuteMinutes,
  minutes_home: CommuteMinutes,
  bedtime: WallTime,
  wake_time: WallTime,
} where 4 * 60 <= bedtime.minutes_until(wake_time) <= 12 * 60, "usual sleep must be 4 to 12 hours"

pub Habits is Json

fn Habits.is_usually_asleep(self, wall: WallTime) -> Bool {
  @bedtime.minutes_until(wall) < @bedtime.minutes_until(@wake_time)
}

// What someone's sleep comes to around one shift, in minutes.
pub data Estimate {
  sleep: Int,             // since the shift before, or 0 for the first
  shortfall_before: Int,  // as they get up for this shift
  shortfall_after: Int,   // once they're home from it and can sleep again
}

// Returns an estimate for each of one person's shifts, which have to be in order. They're taken to
// be rested before the first.
pub fn estimate(
  shifts: [Shift],
  habits: Habits,
  tables: Tables,
  edit clock: WallClock,
) -> List<Estimate> {
  claim result.size == shifts.size

  // Time spent commuting or on duty never counts as sleep.
  claim every i in 1..shifts.size {
    result[i].sleep <= minutes_at_home(shifts[i - 1], shifts[i], habits)
  }

  // Nothing is paid back from leaving home until getting back.
  claim every found in result { 0 <= found.shortfall_before <= found.shortfall_after }

  first = shifts.first() else return []
  var estimates = List<Estimate>(), sleeper = Sleeper { now: gets_up_for(first, habits, tables) }
  for at, shift in shifts {
    invariant if at > 0 { sleeper.now >= shifts[at - 1].end + habits.minutes_home }

    slept = sleeper.rest_until(gets_up_for(shift, habits, tables), habits, tables, edit clock)
    owed = sleeper.shortfall
    sleeper.stay_awake_until(can_sleep_after(shift, habits, tables), habits, tables, edit clock)

    // The rounding never makes someone look better rested.
    estimates.push(Estimate {
      sleep: slept / whole_minute,
      shortfall_before: owed.ceil_div(whole_minute),
      shortfall_after: sleeper.shortfall.ceil_div(whole_minute),
    })
  }

  estimates
}

// From getting home after one shift until leaving for the next.
spec fn minutes_at_home(earlier: Shift, later: Shift, habits: Habits) -> Int {
  max(0, (later.start - habits.minutes_to_work) - (earlier.end + habits.minutes_home))
}

fn gets_up_for(shift: Shift, habits: Habits, tables: Tables) -> Int {
  shift.start - habits.minutes_to_work - tables.minutes_to_get_ready
}

fn can_sleep_after(shift: Shift, habits: Habits, tables: Tables) -> Int {
  shift.end + habits.minutes_home + tables.minutes_to_wind_down
}

// A Sleeper counts in hundredths of a minute, so that the table's percentages are exact.
const whole_minute = 100

// One person, followed forward through time.
type Sleeper {
  now: Int,
  shortfall: Size = 0,
  // The part of the shortfall that can't be paid back before the next bedtime.
  carried: Size = 0,
  is_in_usual_hours: Bool = false,
}

// Returns how much they slept.
fn Sleeper.rest_until(
  edit self,
  until: Int,
  habits: Habits,
  tables: Tables,
  edit clock: WallClock,
) -> Int {
  claim @now == max(old @now, until)
  claim 0 <= result <= (@now - old @now) * whole_minute

  var slept = 0
  while @now < until {
    wall = clock.at(@now)
    var minutes = min(@next_spell(wall, habits, tables), min(until, clock.valid_until) - @now)
    if @is_in_usual_hours {
      slept += minutes * whole_minute
    } else if @shortfall > @carried {
      minutes = min(minutes, wall.minutes_left_in_hour())
      caught_up = min(minutes * tables.catch_up_percent_by_hour[wall.hour()], @shortfall - @carried)
      @shortfall -= caught_up
      slept += caught_up
    }

    @now += minutes
  }

  slept
}

fn Sleeper.stay_awake_until(
  edit self,
  until: Int,
  habits: Habits,
  tables: Tables,
  edit clock: WallClock,
) {
  claim @now == max(old @now, until)
  claim @shortfall >= old @shortfall

  while @now < until {
    wall = clock.at(@now)
    minutes = min(@next_spell(wall, habits, tables), min(until, clock.valid_until) - @now)
    if @is_in_usual_hours { @shortfall += minutes * whole_minute }
    @now += minutes
  }
}

// Notes whether `wall` is in their usual hours, and returns how many minutes that stays so. Each
// bedtime begins a day, which can make up its own lost sleep and only so much of what's older.
fn Sleeper.next_spell(edit self, wall: WallTime, habits: Habits, tables: Tables) -> Int {
  was_in_usual_hours = @is_in_usual_hours
  @is_in_usual_hours = habits.is_usually_asleep(wall)
  if @is_in_usual_hours and not was_in_usual_hours {
    @carried = max(@shortfall - tables.recovery_minutes_per_day * whole_minute, 0)
  }

  wall.minutes_until(if @is_in_usual_hours { habits.wake_time } else { habits.bedtime })
}
