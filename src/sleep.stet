// Estimates the sleep that a roster allows, and carries the shortfall forward.
//
// A minute of someone's usual sleeping hours is slept if they're free, and otherwise adds to their
// shortfall. A free minute outside those hours pays back part of a minute, by the manager's table.
part sleep_terms, proofs/sleep

import json { Json }
import zone { Zone }
import ./clock { shown_at, WallClock, WallTime }
import ./scoring { Tables }
import ./shifts { Shift }

pub type CommuteMinutes = Int where 0 <= it <= 360

// What a forecaster says about themselves. Their usual hours are also the sleep that they need.
pub data Habits {
  minutes_to_work: CommuteMinutes,
  minutes_home: CommuteMinutes,
  bedtime: WallTime,
  wake_time: WallTime,
} where 4 * 60 <= bedtime.minutes_until(wake_time) <= 12 * 60, "usual sleep must be 4 to 12 hours"

pub Habits is Json

fn Habits.is_usually_asleep(self, wall: WallTime) -> Bool {
  @bedtime.minutes_until(wall) < @bedtime.minutes_until(@wake_time)
}

// What someone's sleep comes to around one shift, in minutes.
pub data Estimate {
  sleep: Int,             // since the shift before, or 0 for the first
  shortfall_before: Int,  // as they get up for this shift
  shortfall_after: Int,   // once they're home from it and can sleep again
}

// Returns an estimate for each of one person's shifts, which have to be in order. They're taken to
// be rested before the first.
pub fn estimate(shifts: [Shift], habits: Habits, tables: Tables, zone: Zone) -> List<Estimate> {
  spec life = Life { habits, tables, zone }
  claim result.size == shifts.size

  // Time spent commuting or on duty never counts as sleep.
  claim every i in 1..shifts.size {
    result[i].sleep <= max(0, life.leaves(shifts[i]) - life.gets_home(shifts[i - 1]))
  }

  // Nothing is paid back from leaving home until getting back.
  claim every found in result { 0 <= found.shortfall_before <= found.shortfall_after }

  // Each minute of that time that's in the usual hours adds a minute to the shortfall.
  claim if are_apart(shifts) {
    every i, shift in shifts {
      result[i].shortfall_after == result[i].shortfall_before + life.sleep_lost(shifts, i)
        and result[i].shortfall_after
          >= life.usual_minutes(life.leaves(shift), life.gets_home(shift))
    }
  }

  // From one shift to the next, the shortfall grows by the sleep that they need, and only the sleep
  // that they get takes from it. Rounding accounts for a minute at most.
  claim if are_apart(shifts) {
    every i in 1..shifts.size {
      owed = result[i - 1].shortfall_after + life.sleep_needed(shifts[i - 1], shifts[i])
      owed - 1 <= result[i].shortfall_after + result[i].sleep <= owed
    }
  }

  first = shifts.first() else return []
  var estimates = List<Estimate>(), sleeper = Sleeper { now: gets_up_for(first, habits, tables) }
  var clock = WallClock(zone)
  for at, shift in shifts {
    invariant identical(clock.zone, zone)
    invariant if at == 0 {
      sleeper.now == life.gets_up(first)
    } else {
      sleeper.now >= life.gets_home(shifts[at - 1])
    }

    invariant if at > 0 {
      estimates[at - 1].shortfall_after == sleeper.shortfall.ceil_div(whole_minute)
    }

    invariant if at > 0 and are_apart(shifts) {
      sleeper.now == life.can_sleep(shifts[at - 1])
        and sleeper.shortfall
          >= whole_minute * life.usual_minutes(life.gets_up(shifts[at - 1]), sleeper.now)
    }

    spec began = sleeper.now
    slept = sleeper.rest_until(gets_up_for(shift, habits, tables), habits, tables, edit clock)
    owed = sleeper.shortfall
    spec got_up = sleeper.now
    sleeper.stay_awake_until(can_sleep_after(shift, habits, tables), habits, tables, edit clock)
    proof shift_is_counted(life, shifts, at, began, got_up)

    // The rounding never makes someone look better rested.
    estimates.push(Estimate {
      sleep: slept / whole_minute,
      shortfall_before: owed.ceil_div(whole_minute),
      shortfall_after: sleeper.shortfall.ceil_div(whole_minute),
    })
  }

  estimates
}

fn gets_up_for(shift: Shift, habits: Habits, tables: Tables) -> Int {
  shift.start - habits.minutes_to_work - tables.minutes_to_get_ready
}

fn can_sleep_after(shift: Shift, habits: Habits, tables: Tables) -> Int {
  shift.end + habits.minutes_home + tables.minutes_to_wind_down
}

// A Sleeper counts in hundredths of a minute, so that the table's percentages are exact.
const whole_minute = 100

// One person, followed forward through time.
type Sleeper {
  now: Int,
  shortfall: Size = 0,
  // The part of the shortfall that can't be paid back before the next bedtime.
  carried: Size = 0,
  is_in_usual_hours: Bool = false,
}

// Returns how much they slept.
fn Sleeper.rest_until(
  edit self,
  until: Int,
  habits: Habits,
  tables: Tables,
  edit clock: WallClock,
) -> Int {
  spec life = Life { habits, tables, zone: old clock.zone }
  claim @now == max(old @now, until)
  claim 0 <= result <= (@now - old @now) * whole_minute
  claim identical(clock.zone, old clock.zone)
  claim @shortfall + result == old @shortfall + whole_minute * life.usual_minutes(old @now, @now)

  var slept = 0
  while @now < until {
    invariant identical(clock.zone, old clock.zone)
    invariant old @now <= @now <= max(old @now, until)
    invariant @shortfall + slept
      == old @shortfall + whole_minute * life.usual_minutes(old @now, @now)

    wall = clock.at(@now)
    var minutes = min(@next_spell(wall, habits, tables), min(until, clock.valid_until) - @now)
    if @is_in_usual_hours {
      slept += minutes * whole_minute
    } else if @shortfall > @carried {
      minutes = min(minutes, wall.minutes_left_in_hour())
      caught_up = min(minutes * tables.catch_up_percent_by_hour[wall.hour()], @shortfall - @carried)
      @shortfall -= caught_up
      slept += caught_up
    }

    proof spell_is_counted(life, old @now, @now, @now + minutes, @is_in_usual_hours)
    @now += minutes
  }

  slept
}

fn Sleeper.stay_awake_until(
  edit self,
  until: Int,
  habits: Habits,
  tables: Tables,
  edit clock: WallClock,
) {
  spec life = Life { habits, tables, zone: old clock.zone }
  claim @now == max(old @now, until)
  claim identical(clock.zone, old clock.zone)
  claim @shortfall == old @shortfall + whole_minute * life.usual_minutes(old @now, @now)

  while @now < until {
    invariant identical(clock.zone, old clock.zone)
    invariant old @now <= @now <= max(old @now, until)
    invariant @shortfall == old @shortfall + whole_minute * life.usual_minutes(old @now, @now)

    wall = clock.at(@now)
    minutes = min(@next_spell(wall, habits, tables), min(until, clock.valid_until) - @now)
    if @is_in_usual_hours { @shortfall += minutes * whole_minute }
    proof spell_is_counted(life, old @now, @now, @now + minutes, @is_in_usual_hours)
    @now += minutes
  }
}

// Notes whether `wall` is in their usual hours, and returns how many minutes that stays so. Each
// bedtime begins a day, which can make up its own lost sleep and only so much of what's older.
fn Sleeper.next_spell(edit self, wall: WallTime, habits: Habits, tables: Tables) -> Int {
  claim result >= 1
  claim every ahead in 0..result {
    is_usual(habits, (wall.minute + ahead).floor_mod(1_440)) == @is_in_usual_hours
  }

  was_in_usual_hours = @is_in_usual_hours
  @is_in_usual_hours = habits.is_usually_asleep(wall)
  if @is_in_usual_hours and not was_in_usual_hours {
    @carried = max(@shortfall - tables.recovery_minutes_per_day * whole_minute, 0)
  }

  wall.minutes_until(if @is_in_usual_hours { habits.wake_time } else { habits.bedtime })
}
