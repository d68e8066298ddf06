// The terms that the claims about sleep use. They share no helper with the code that they judge, so
// that one slip can't change both.
part of sleep

// The shifts are in order, and none overlaps the next.
spec fn are_apart(shifts: [Shift]) -> Bool {
  every i in 1..shifts.size { shifts[i - 1].end <= shifts[i].start }
}

// Everything but their roster that someone's sleep depends on.
spec data Life { habits: Habits, tables: Tables, zone: Zone }

spec fn Life.leaves(self, shift: Shift) -> Int { shift.start - @habits.minutes_to_work }
spec fn Life.gets_home(self, shift: Shift) -> Int { shift.end + @habits.minutes_home }
spec fn Life.gets_up(self, shift: Shift) -> Int { @leaves(shift) - @tables.minutes_to_get_ready }

spec fn Life.can_sleep(self, shift: Shift) -> Int {
  @gets_home(shift) + @tables.minutes_to_wind_down
}

spec fn is_usual(habits: Habits, minute_of_day: Int) -> Bool {
  if habits.bedtime.minute < habits.wake_time.minute {
    habits.bedtime.minute <= minute_of_day < habits.wake_time.minute
  } else {
    habits.bedtime.minute <= minute_of_day or minute_of_day < habits.wake_time.minute
  }
}

spec fn Life.is_usual(self, minute: Int) -> Bool { is_usual(@habits, shown_at(@zone, minute)) }

// How many of the minutes from `from` until `to` are in their usual sleeping hours.
spec fn Life.usual_minutes(self, from: Int, to: Int) -> Int {
  claim result >= 0
  decreases to - from

  if to <= from { return 0 }
  @usual_minutes(from, to - 1) + if @is_usual(to - 1) { 1 } else { 0 }
}

// Those that the shift at `i` keeps them awake for, unless the one before already does.
spec fn Life.sleep_lost(self, shifts: [Shift], i: Int) -> Int {
  require 0 <= i < shifts.size

  from = if i == 0 {
    @gets_up(shifts[i])
  } else {
    max(@gets_up(shifts[i]), @can_sleep(shifts[i - 1]))
  }

  @usual_minutes(from, @can_sleep(shifts[i]))
}

// Those from being able to sleep after one shift until being able to after the next.
spec fn Life.sleep_needed(self, earlier: Shift, later: Shift) -> Int {
  @usual_minutes(@can_sleep(earlier), @can_sleep(later))
}

// ## README.md's rules for sleep, a minute at a time

// Someone's sleep as the minute `now` begins, in hundredths of a minute.
spec data Ledger {
  now: Int,
  slept: Int,  // since they last got up for a shift
  owed: Int,
  payable: Int,  // the part of that which they can pay back before their next bedtime
  was_usual: Bool,
}

spec fn Life.one_minute(self, ledger: Ledger, is_free: Bool) -> Ledger {
  is_usual = @is_usual(ledger.now)
  is_bedtime = is_usual and not ledger.was_usual
  daily = 100 * @tables.recovery_minutes_per_day
  payable = if is_bedtime { min(ledger.owed, daily) } else { ledger.payable }
  needed = if is_usual { 100 } else { 0 }
  slept = if not is_free {
    0
  } else if is_usual {
    100
  } else {
    min(@catch_up_percent(ledger.now), payable)
  }

  Ledger {
    now: ledger.now + 1,
    slept: ledger.slept + slept,
    owed: ledger.owed + needed - slept,
    payable: payable + needed - slept,
    was_usual: is_usual,
  }
}

spec fn Life.catch_up_percent(self, minute: Int) -> Int {
  @tables.catch_up_percent_by_hour[shown_at(@zone, minute) / 60]
}

spec fn Life.until(self, ledger: Ledger, to: Int, is_free: Bool) -> Ledger {
  opaque

  claim result.now == max(ledger.now, to)
  decreases to - ledger.now

  if to <= ledger.now { ledger } else { @one_minute(@until(ledger, to - 1, is_free), is_free) }
}

// As they get up for the shift at `i`. They're taken to be rested before the first.
spec fn Life.before(self, shifts: [Shift], i: Int) -> Ledger {
  require 0 <= i < shifts.size
  decreases (i, 0)

  gets_up = @gets_up(shifts[i])
  if i == 0 {
    return Ledger { now: gets_up, slept: 0, owed: 0, payable: 0, was_usual: false }
  }

  @until(@after(shifts, i - 1), gets_up, is_free: true)
}

// Once they can sleep after it.
spec fn Life.after(self, shifts: [Shift], i: Int) -> Ledger {
  require 0 <= i < shifts.size
  decreases (i, 1)

  @until(Ledger { ..@before(shifts, i), slept: 0 }, @can_sleep(shifts[i]), is_free: false)
}

// The rounding never makes someone look better rested.
spec fn Life.gives(self, shifts: [Shift], i: Int, found: Estimate) -> Bool {
  require 0 <= i < shifts.size

  found.sleep == @before(shifts, i).slept / 100
    and found.shortfall_before == @before(shifts, i).owed.ceil_div(100)
    and found.shortfall_after == @after(shifts, i).owed.ceil_div(100)
}
