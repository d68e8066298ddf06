// The terms that the claims about sleep use. They share no helper with the code that they judge, so
// that one slip can't change both.
part of sleep

// The shifts are in order, and none overlaps the next.
spec fn are_apart(shifts: [Shift]) -> Bool {
  every i in 1..shifts.size { shifts[i - 1].end <= shifts[i].start }
}

// Everything but their roster that someone's sleep depends on.
spec data Life { habits: Habits, tables: Tables, zone: Zone }

spec fn Life.leaves(self, shift: Shift) -> Int { shift.start - @habits.minutes_to_work }
spec fn Life.gets_home(self, shift: Shift) -> Int { shift.end + @habits.minutes_home }
spec fn Life.gets_up(self, shift: Shift) -> Int { @leaves(shift) - @tables.minutes_to_get_ready }

spec fn Life.can_sleep(self, shift: Shift) -> Int {
  @gets_home(shift) + @tables.minutes_to_wind_down
}

spec fn is_usual(habits: Habits, minute_of_day: Int) -> Bool {
  if habits.bedtime.minute < habits.wake_time.minute {
    habits.bedtime.minute <= minute_of_day < habits.wake_time.minute
  } else {
    habits.bedtime.minute <= minute_of_day or minute_of_day < habits.wake_time.minute
  }
}

spec fn Life.is_usual(self, minute: Int) -> Bool { is_usual(@habits, shown_at(@zone, minute)) }

// How many of the minutes from `from` until `to` are in their usual sleeping hours.
spec fn Life.usual_minutes(self, from: Int, to: Int) -> Int {
  claim result >= 0
  decreases to - from

  if to <= from { return 0 }
  @usual_minutes(from, to - 1) + if @is_usual(to - 1) { 1 } else { 0 }
}

// Those that the shift at `i` keeps them awake for, unless the one before already does.
spec fn Life.sleep_lost(self, shifts: [Shift], i: Int) -> Int {
  require 0 <= i < shifts.size

  from = if i == 0 {
    @gets_up(shifts[i])
  } else {
    max(@gets_up(shifts[i]), @can_sleep(shifts[i - 1]))
  }

  @usual_minutes(from, @can_sleep(shifts[i]))
}

// Those from being able to sleep after one shift until being able to after the next.
spec fn Life.sleep_needed(self, earlier: Shift, later: Shift) -> Int {
  @usual_minutes(@can_sleep(earlier), @can_sleep(later))
}
