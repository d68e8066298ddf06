// Estimates the sleep that a roster allows, and carries the shortfall forward.
//
// A minute of someone's usual sleeping hours is slept if they're free, and otherwise adds to their
// shortfall. A free minute outside those hours pays back part of a minute, by the manager's table.
part proofs/sleep_terms, proofs/sleep

import json { Json }
import zone { Zone }
import ./clock { shown_at, WallClock, WallTime }
import ./scoring { Tables }
import ./shifts { Shift }

pub type CommuteMinutes = Int where 0 <= it <= 360

// What a forecaster says about themselves. Their usual hours are also the sleep that they need.
pub data Habits {
  minutes_to_work: CommuteMinutes,
  minutes_home: CommuteMinutes,
  bedtime: WallTime,
  wake_time: WallTime,
} where 4 * 60 <= bedtime.minutes_until(wake_time) <= 12 * 60, "usual sleep must be 4 to 12 hours"

pub Habits is Json

fn Habits.is_usually_asleep(self, wall: WallTime) -> Bool {
  @bedtime.minutes_until(wall) < @bedtime.minutes_until(@wake_time)
}

// What someone's sleep comes to around one shift, in minutes.
pub data Estimate {
  sleep: Int,             // since the shift before, or 0 for the first
  shortfall_before: Int,  // as they get up for this shift
  shortfall_after: Int,   // once they're home from it and can sleep again
}

// Returns an estimate for each of one person's shifts, which have to be in order. They're taken to
// be rested before the first.
pub fn estimate(shifts: [Shift], habits: Habits, tables: Tables, zone: Zone) -> List<Estimate> {
  spec life = Life { habits, tables, zone }
  claim result.size == shifts.size

  // It's exactly what README.md's rules give, a minute at a time.
  claim every i, found in result { life.gives(shifts, i, found) }

  // Time spent commuting or on duty never counts as sleep.
  claim every i in 1..shifts.size {
    result[i].sleep <= max(0, life.leaves(shifts[i]) - life.gets_home(shifts[i - 1]))
  }

  // Nothing is paid back from leaving home until getting back.
  claim every found in result { 0 <= found.shortfall_before <= found.shortfall_after }

  // Each minute of that time that's in the usual hours adds a minute to the shortfall.
  claim every i, shift in shifts {
    if are_apart(shifts) {
      result[i].shortfall_after == result[i].shortfall_before + life.sleep_lost(shifts, i)
        and result[i].shortfall_after
          >= life.usual_minutes(life.leaves(shift), life.gets_home(shift))
    }
  } by {
    commute_and_duty_are_owed(life, shifts, i)
  }

  // From one shift to the next, the shortfall grows by the sleep that they need, and only the sleep
  // that they get takes from it. Rounding accounts for a minute at most.
  claim every i in 1..shifts.size {
    owed = result[i - 1].shortfall_after + life.sleep_needed(shifts[i - 1], shifts[i])
    if are_apart(shifts) {
      owed - 1 <= result[i].shortfall_after + result[i].sleep <= owed
    }
  } by {
    ledgers_balance(life, shifts, i)
  }

  first = shifts.first() else return []
  var estimates = List<Estimate>(), sleeper = Sleeper { now: gets_up_for(first, habits, tables) }
  var clock = WallClock(zone)
  for at, shift in shifts {
    invariant sleeper.ledger(0)
      == if at == 0 { life.before(shifts, 0) } else { life.after(shifts, at - 1) }

    slept = sleeper.rest_until(gets_up_for(shift, habits, tables), habits, tables, edit clock)
    owed = sleeper.shortfall
    sleeper.stay_awake_until(can_sleep_after(shift, habits, tables), habits, tables, edit clock)

    // The rounding never makes someone look better rested.
    estimates.push(Estimate {
      sleep: slept / whole_minute,
      shortfall_before: owed.ceil_div(whole_minute),
      shortfall_after: sleeper.shortfall.ceil_div(whole_minute),
    })
  }

  estimates
}

fn gets_up_for(shift: Shift, habits: Habits, tables: Tables) -> Int {
  shift.start - habits.minutes_to_work - tables.minutes_to_get_ready
}

fn can_sleep_after(shift: Shift, habits: Habits, tables: Tables) -> Int {
  shift.end + habits.minutes_home + tables.minutes_to_wind_down
}

// A Sleeper counts in hundredths of a minute, so that the table's percentages are exact.
const whole_minute = 100

// One person, followed forward through time.
type Sleeper {
  now: Int,
  shortfall: Size = 0,
  // The part of the shortfall that can't be paid back before the next bedtime.
  carried: Size = 0,
  is_in_usual_hours: Bool = false,
}
  claim @carried <= @shortfall

// Returns how much they slept.
fn Sleeper.rest_until(
  edit self,
  until: Int,
  habits: Habits,
  tables: Tables,
  edit clock: WallClock,
) -> Int {
  spec life = Life { habits, tables, zone: old clock.zone }
  claim @now == max(old @now, until)
  claim 0 <= result <= (@now - old @now) * whole_minute
  claim identical(clock.zone, old clock.zone)
  claim @ledger(result) == life.until((old self).ledger(0), until, is_free: true)

  var slept = 0
  while @now < until {
    invariant @ledger(slept) == life.until((old self).ledger(0), @now, is_free: true)

    wall = clock.at(@now)
    var minutes = min(@next_spell(wall, habits, tables), min(until, clock.valid_until) - @now)
    if @is_in_usual_hours {
      slept += minutes * whole_minute
    } else if @shortfall > @carried {
      minutes = min(minutes, wall.minutes_left_in_hour())
      caught_up = min(minutes * tables.catch_up_percent_by_hour[wall.hour()], @shortfall - @carried)
      @shortfall -= caught_up
      slept += caught_up
    }

    proof spell_is_its_minutes(life, (old self).ledger(0), @now, minutes, is_free: true)
    @now += minutes
  }

  slept
}

fn Sleeper.stay_awake_until(
  edit self,
  until: Int,
  habits: Habits,
  tables: Tables,
  edit clock: WallClock,
) {
  spec life = Life { habits, tables, zone: old clock.zone }
  claim @now == max(old @now, until)
  claim identical(clock.zone, old clock.zone)
  claim @ledger(0) == life.until((old self).ledger(0), until, is_free: false)
  claim @shortfall >= old @shortfall

  while @now < until {
    // Each spell has come to the same as its minutes would, one by one.
    invariant @ledger(0) == life.until((old self).ledger(0), @now, is_free: false)

    wall = clock.at(@now)
    minutes = min(@next_spell(wall, habits, tables), min(until, clock.valid_until) - @now)
    if @is_in_usual_hours { @shortfall += minutes * whole_minute }
    proof spell_is_its_minutes(life, (old self).ledger(0), @now, minutes, is_free: false)
    @now += minutes
  }
}

// Notes whether `wall` is in their usual hours, and returns how many minutes that stays so. Each
// bedtime begins a day, which can make up its own lost sleep and only so much of what's older.
fn Sleeper.next_spell(edit self, wall: WallTime, habits: Habits, tables: Tables) -> Int {
  claim result >= 1
  claim every ahead in 0..result {
    is_usual(habits, (wall.minute + ahead).floor_mod(1_440)) == @is_in_usual_hours
  }

  was_in_usual_hours = @is_in_usual_hours
  @is_in_usual_hours = habits.is_usually_asleep(wall)
  if @is_in_usual_hours and not was_in_usual_hours {
    @carried = max(@shortfall - tables.recovery_minutes_per_day * whole_minute, 0)
  }

  wall.minutes_until(if @is_in_usual_hours { habits.wake_time } else { habits.bedtime })
}
