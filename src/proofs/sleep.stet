// Lemmas for the proofs in sleep.stet.
part of sleep

// ## The code goes a spell at a time, and the rules a minute at a time

spec fn Sleeper.ledger(self, slept: Int) -> Ledger {
  Ledger {
    now: @now,
    slept,
    owed: @shortfall,
    payable: @shortfall - @carried,
    was_usual: @is_in_usual_hours,
  }
}

// A spell is all in the usual hours or all outside them, and has one rate of catching up.
proof fn spell_is_its_minutes(life: Life, first: Ledger, start: Int, minutes: Int, is_free: Bool) {
  spec ledger = life.until(first, start, is_free)
  spec (is_usual, percent) = (life.is_usual(start), life.catch_up_percent(start))

  require first.now <= start and minutes >= 1 and 0 <= ledger.payable <= ledger.owed
  require every minute in start..start + minutes { life.is_usual(minute) == is_usual }
  require if is_free and not is_usual and ledger.payable > 0 {
    every minute in start..start + minutes { life.catch_up_percent(minute) == percent }
  }

  spec daily = 100 * life.tables.recovery_minutes_per_day
  spec payable = if is_usual and not ledger.was_usual {
    min(ledger.owed, daily)
  } else {
    ledger.payable
  }

  spec needed = if is_usual { 100 * minutes } else { 0 }
  spec slept = if not is_free {
    0
  } else if is_usual {
    needed
  } else {
    min(minutes * percent, payable)
  }

  claim life.until(first, start + minutes, is_free) == Ledger {
    now: start + minutes,
    slept: ledger.slept + slept,
    owed: ledger.owed + needed - slept,
    payable: payable + needed - slept,
    was_usual: is_usual,
  }

  decreases minutes

  if minutes > 1 {
    spell_is_its_minutes(life, first, start, minutes - 1, is_free)
  }
}

// ## The rules lose no minute of the usual hours

spec fn Ledger.is_sound(self) -> Bool { @slept >= 0 and 0 <= @payable <= @owed }

proof fn usual_minutes_are_slept_or_owed(life: Life, ledger: Ledger, to: Int, is_free: Bool) {
  spec later = life.until(ledger, to, is_free)

  require ledger.is_sound()

  claim later.is_sound() and (is_free or later.slept == ledger.slept)
  claim later.slept + later.owed
    == ledger.slept + ledger.owed + 100 * life.usual_minutes(ledger.now, later.now)

  decreases to - ledger.now

  if to > ledger.now {
    usual_minutes_are_slept_or_owed(life, ledger, to - 1, is_free)
  }
}

proof fn ledgers_balance(life: Life, shifts: [Shift], i: Int) {
  require 0 <= i < shifts.size and are_apart(shifts)

  spec (before, after) = (life.before(shifts, i), life.after(shifts, i))
  claim before.is_sound() and after.is_sound()
  claim after.slept == 0 and after.now == life.can_sleep(shifts[i])
  claim after.owed == before.owed + 100 * life.sleep_lost(shifts, i)
  claim after.owed >= 100 * life.usual_minutes(life.gets_up(shifts[i]), after.now)
  claim if i > 0 {
    after.owed + before.slept
      == life.after(shifts, i - 1).owed + 100 * life.sleep_needed(shifts[i - 1], shifts[i])
  }

  decreases i

  if i > 0 {
    earlier = life.after(shifts, i - 1)
    ledgers_balance(life, shifts, i - 1)
    usual_minutes_are_slept_or_owed(life, earlier, life.gets_up(shifts[i]), is_free: true)
  }

  usual_minutes_are_slept_or_owed(
    life,
    Ledger { ..before, slept: 0 },
    life.can_sleep(shifts[i]),
    is_free: false,
  )
}

// Each minute of the usual hours from leaving home until getting back adds to the shortfall.
proof fn commute_and_duty_are_owed(life: Life, shifts: [Shift], i: Int) {
  require 0 <= i < shifts.size and are_apart(shifts)

  spec shift = shifts[i]
  spec owed = life.after(shifts, i).owed
  claim owed == life.before(shifts, i).owed + 100 * life.sleep_lost(shifts, i)
  claim owed >= 100 * life.usual_minutes(life.leaves(shift), life.gets_home(shift))

  ledgers_balance(life, shifts, i)
}
