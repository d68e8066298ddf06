// Times, which this program counts in whole minutes.
import time

pub const minutes_per_day = 1_440

pub type MinuteOfDay = Int where 0 <= it < minutes_per_day

// A time on the office's wall clock, which is written as 23:30.
pub data WallTime { minute: MinuteOfDay }

pub WallTime is Shown {
  fn text(self) -> Text { "{(@minute / 60).zero_pad(2)}:{(@minute % 60).zero_pad(2)}" }
}

pub WallTime is FromText {
  misfit = "must be a time such as 23:30"

  fn read(text: Str) -> WallTime? {
    if text.size != 5 { return none }
    given = try time.TimeOfDay.parse(text)
    WallTime { minute: given.hour * 60 + given.minute }
  }
}

// How long it is from `self` until the clock next shows `later`.
pub fn WallTime.minutes_until(self, later: WallTime) -> Int {
  (later.minute - @minute).floor_mod(minutes_per_day)
}

test "a wall time reads back as it's written" (wall: WallTime) {
  expect WallTime.read("{wall}") == wall
}

expect WallTime.read("07:05") == WallTime { minute: 425 }
expect WallTime.read("24:00") is none and WallTime.read("07:05:30") is none
