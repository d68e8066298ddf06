// Data that several modules' tests share.
import json
import ./clock { Minute, Time, WallTime }
import ./scoring { Tables }
import ./shifts { Shift }
import ./sleep { Habits }

pub const example_scoring: Str = embed "../examples/scoring.json"

pub fn example_tables() -> Tables {
  json.try_decode<Tables>(example_scoring) else panic("examples/scoring.json can't be read")
}

// Asleep from 23:00 to 07:00, and half an hour from the office.
pub const usual = Habits {
  minutes_to_work: 30,
  minutes_home: 30,
  bedtime: WallTime { minute: 23 * 60 },
  wake_time: WallTime { minute: 7 * 60 },
}

// A minute in March 2027, where `at` is the day and the time in UTC, such as "02T06:00". London's
// clocks go forward on the 28th.
pub fn march(at: Str) -> Minute {
  Time.read("2027-03-{at}:00Z")?.minute else panic("no such time")
}

pub fn shift(forecaster: Str, start: Str, end: Str) -> Shift {
  Shift { desk: "taf", forecaster, start: march(start), end: march(end) }
}

// Ann's shift from 22:00 on that day of March to 06:15 on the next.
pub fn night(day: Int) -> Shift {
  shift("ann", "{day.zero_pad(2)}T22:00", "{(day + 1).zero_pad(2)}T06:15")
}
