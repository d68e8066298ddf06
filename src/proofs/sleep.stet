// Lemmas for the proofs in sleep.stet.
part of sleep

proof fn usual_minutes_add_up(life: Life, from: Int, middle: Int, to: Int) {
  claim if from <= middle <= to {
    life.usual_minutes(from, to)
      == life.usual_minutes(from, middle) + life.usual_minutes(middle, to)
  }
}

// The usual minutes around the shift at `at`, which they're awake for from `got_up`, once the one
// before has let them go at `began`.
proof fn shift_is_counted(life: Life, shifts: [Shift], at: Int, began: Int, got_up: Int) {
  require 0 <= at < shifts.size

  spec shift = shifts[at]
  spec (up, down) = (life.gets_up(shift), life.can_sleep(shift))
  claim if began <= got_up <= down {
    life.usual_minutes(began, down)
      == life.usual_minutes(began, got_up) + life.usual_minutes(got_up, down)
  }

  claim life.usual_minutes(life.leaves(shift), life.gets_home(shift))
    <= life.usual_minutes(up, down)
  claim if at > 0 and life.gets_up(shifts[at - 1]) <= up <= began <= down {
    life.usual_minutes(up, down)
      <= life.usual_minutes(life.gets_up(shifts[at - 1]), began) + life.usual_minutes(began, down)
  }

  usual_minutes_add_up(life, began, got_up, down)
  usual_minutes_add_up(life, up, life.leaves(shift), down)
  usual_minutes_add_up(life, life.leaves(shift), life.gets_home(shift), down)
  usual_minutes_add_up(life, up, began, down)
  if at > 0 {
    usual_minutes_add_up(life, life.gets_up(shifts[at - 1]), up, began)
  }
}

// A spell is some minutes that are all in the usual hours, or all outside them.
proof fn spell_is_counted(life: Life, from: Int, start: Int, end: Int, are_usual: Bool) {
  require from <= start <= end
  require every minute in start..end { life.is_usual(minute) == are_usual }
  claim life.usual_minutes(from, end)
    == life.usual_minutes(from, start) + if are_usual { end - start } else { 0 }
}
