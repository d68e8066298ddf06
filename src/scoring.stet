// The manager's scoring tables. README.md explains each field, under "How a roster is judged".
import json { Json }
import tzdata
import zone { Zone }

pub type Points = Int where 0 <= it <= 1_000_000
pub type Percent = Int where 0 <= it <= 100
pub type MinutesInDay = Int where 0 <= it <= 1_440

pub data Band { from_minutes: Size, points: Points }
pub type Bands = List<Band> where it.size <= 100

pub data Tables {
  time_zone: Text,
  minutes_to_get_ready: MinutesInDay,
  minutes_to_wind_down: MinutesInDay,
  catch_up_percent_by_hour: [Percent; 24],
  recovery_minutes_per_day: MinutesInDay,
  shortest_break_minutes: MinutesInDay,
  shortfall_points: Bands,
  stretch_points: Bands,
  points_by_hour: [Points; 24],
  limit: Points,
}

pub Tables is Json

pub fn Tables.zone(self) -> Zone {
  tzdata.load(@time_zone) else panic("the time zone was looked up before it was saved")
}

// The most points of any band that `minutes` reaches. So the bands' order doesn't matter, and more
// minutes never score less.
pub fn points_for(bands: [Band], minutes: Int) -> Points {
  claim every band in bands {
    if band.from_minutes <= minutes { band.points <= result }
  }

  claim result == 0 or any band in bands { band.from_minutes <= minutes and band.points == result }

  bands.filter(band => band.from_minutes <= minutes).map(band => band.points).max() else 0
}

test "a band starts at its own minute, wherever it is in the list" {
  bands = [Band { from_minutes: 120, points: 5 }, Band { from_minutes: 60, points: 2 }]
  expect [59, 60, 119, 120].map(minutes => points_for(bands, minutes)) == [0, 2, 2, 5]
  expect points_for([], 500) == 0
}
