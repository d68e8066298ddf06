// Times, which this program counts in whole minutes.
import time
import zone { Zone }

pub const minutes_per_day = 1_440

pub const last_minute = 3_700_000_000  // in the year 9000 or so

// Minutes since the start of 1970 in UTC.
pub type Minute = Int where 0 <= it <= last_minute

pub fn minute_of(moment: Moment) -> Minute {
  Minute.of(moment.seconds() / 60) else panic("the machine's clock is before 1970 or after 9000")
}

pub fn moment_of(minute: Int) -> Moment { Moment.from_seconds(minute * 60) }

// A Minute as clients write it, in RFC 3339. It's read with any offset, and written in UTC.
pub data Time { minute: Minute }

pub fn Time.new(minute: Minute) -> Time { Time { minute } }

pub Time is Shown {
  fn text(self) -> Text { "{time.Timestamp.of(moment_of(@minute))}" }
}

pub Time is FromText {
  misfit = "must be a whole minute since 2000, such as 2027-03-01T22:00:00Z"

  fn read(text: Str) -> Time? {
    moment = try time.parse(text)
    if moment != moment.round_down(1m) or moment.seconds() < start_of_2000 { return none }
    Time(try Minute.of(moment.seconds() / 60))
  }
}

// Earlier times are refused, since some zones' offsets were once not whole minutes.
const start_of_2000 = 946_684_800

pub type MinuteOfDay = Int where 0 <= it < minutes_per_day

// A time on the office's wall clock, which is written as 23:30.
pub data WallTime { minute: MinuteOfDay }

pub WallTime is Shown {
  fn text(self) -> Text { "{(@minute / 60).zero_pad(2)}:{(@minute % 60).zero_pad(2)}" }
}

pub WallTime is FromText {
  misfit = "must be a time such as 23:30"

  fn read(text: Str) -> WallTime? {
    if text.size != 5 { return none }
    given = try time.TimeOfDay.parse(text)
    WallTime { minute: given.hour * 60 + given.minute }
  }
}

// How long it is from `self` until the clock next shows `later`.
pub fn WallTime.minutes_until(self, later: WallTime) -> Int {
  (later.minute - @minute).floor_mod(minutes_per_day)
}

pub fn WallTime.hour(self) -> Int { @minute / 60 }
pub fn WallTime.minutes_left_in_hour(self) -> Int { 60 - @minute % 60 }

// The minute of the day that the zone's clocks show.
pub spec fn shown_at(zone: Zone, minute: Int) -> Int {
  claim 0 <= result < minutes_per_day

  (minute + offset_at(zone, minute)).floor_mod(minutes_per_day)
}

// The bounds are a Moment's, so that this has a value for every number.
spec fn offset_at(zone: Zone, minute: Int) -> Int {
  seconds = max(-576_460_752_304, min(minute * 60, 576_460_752_303))
  zone.offset_at(Moment.from_seconds(seconds)).seconds / 60
}

// The office's wall clock. It remembers the zone's last offset, since that's slow to look up.
pub type WallClock {
  pub readonly zone: read Zone,
  offset: Int = 0,
  valid_from: Int = 0,
  pub readonly valid_until: Int = 0,  // the next change of the clocks after the last reading
}
  claim every minute in @valid_from..@valid_until { offset_at(@zone, minute) == @offset }

pub fn WallClock.new(zone: Zone) -> WallClock { WallClock { zone } }

pub fn WallClock.at(edit self, minute: Int) -> WallTime {
  claim identical(@zone, old @zone)
  claim result.minute == shown_at(@zone, minute)

  // The clocks run evenly from this minute until `valid_until`.
  claim minute < @valid_until
  claim every later in minute..@valid_until {
    shown_at(@zone, later) == (result.minute + later - minute).floor_mod(minutes_per_day)
  }

  if not (@valid_from <= minute < @valid_until) {
    moment = moment_of(minute)
    @offset = @zone.offset_at(moment).seconds / 60
    @valid_from = minute
    next_change = @zone.next_change(moment)
    @valid_until =
      next_change.map(change => change.micros().ceil_div(60_000_000)) else Int.max_value()
  }

  WallTime { minute: (minute + @offset).floor_mod(minutes_per_day) }
}

test "a wall time reads back as it's written" (wall: WallTime) {
  expect WallTime.read("{wall}") == wall
}

expect WallTime.read("07:05") == WallTime { minute: 425 }
expect WallTime.read("24:00") is none and WallTime.read("07:05:30") is none

test "a time is read with its offset, and has to be a whole minute" {
  expect Time.read("2027-03-01T23:30:00+01:00").map(found => "{found}") == "2027-03-01T22:30:00Z"
  expect Time.read(each("2027-03-01T23:30:01Z", "2027-03-01T23:30:00", "1999-12-31T23:59:00Z"))
    is none
}
