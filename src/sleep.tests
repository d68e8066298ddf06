import random
import tzdata
import ./clock { Minute }
import ./samples { example_tables, march, night, shift, usual }
import ./scoring { MinutesInDay, Percent }

fn estimate_with(shifts: [Shift], habits: Habits, tables: Tables) -> List<Estimate> {
  estimate(shifts, habits, tables, tables.zone())
}

fn estimate_usual(shifts: [Shift]) -> List<Estimate> {
  estimate_with(shifts, usual, example_tables())
}

test "day shifts cost no sleep" {
  days = [shift("ann", "02T09:00", "02T17:00"), shift("ann", "03T09:00", "03T17:00")]
  expect estimate_usual(days)[1] == Estimate { sleep: 480, shortfall_before: 0, shortfall_after: 0 }
}

// Each night loses all 480 minutes. From 07:30 the table gives 21 + 42 * 3 + 36 + 30 * 3 + 24 + 18
// + 12 + 6 = 333 of them back.
test "the shortfall builds over a run of nights" {
  found = estimate_usual([night(2), night(3), night(4)])
  expect found.map(one => one.sleep) == [0, 333, 333]
  expect found.map(one => one.shortfall_before) == [0, 147, 294]
  expect found.map(one => one.shortfall_after) == [480, 627, 774]
}

// With no shift on the 5th, the hour before bed gives 18 minutes more, which leaves 774 - 333 - 18.
test "a day off pays back only so much" {
  returns = each(6, 7, 8, 9, 10)
  found = estimate_usual([night(2), night(3), night(4), night(returns)])
  expect found[3].shortfall_before == max(423 - 120 * (returns - 5), 0)
}

test "each minute of a commute in the usual hours is a minute lost" {
  early = [shift("ann", "02T06:00", "02T14:00")]
  late = [shift("ann", "02T14:00", "02T22:15")]
  far = Habits { ..usual, minutes_to_work: 90, minutes_home: 50 }
  expect estimate_usual(early)[0].shortfall_after == 135
  expect estimate_with(early, far, example_tables())[0].shortfall_after == 135 + 60
  expect estimate_usual(late)[0].shortfall_after == 30
  expect estimate_with(late, far, example_tables())[0].shortfall_after == 30 + 20
}

test "a break that the commute uses up has no sleep, even at night" {
  split = [shift("ann", "02T18:00", "03T01:00"), shift("ann", "03T02:00", "03T08:00")]
  expect estimate_usual(split)[1].sleep == 0
  expect estimate_usual(split)[1].shortfall_after == 480
}

test "usual hours follow the office's clocks" {
  expect estimate_usual([shift("ann", "29T06:00", "29T14:00")])[0].shortfall_after == 75
  expect estimate_usual([night(27)])[0].shortfall_after == 420
}

// ## A plain version, which goes a minute at a time

fn plain_estimate(shifts: [Shift], habits: Habits, tables: Tables) -> List<Estimate> {
  zone = tzdata.load(tables.time_zone) else panic("no such zone")
  busy = shifts.map(one => {
    (
      one.start - habits.minutes_to_work - tables.minutes_to_get_ready,
      one.end + habits.minutes_home + tables.minutes_to_wind_down,
    )
  })

  (first, _) = busy.first() else return []
  (bedtime, wake_time) = (habits.bedtime.minute, habits.wake_time.minute)

  // The totals at the start of each minute from `first` on, in hundredths.
  var owed: List<Int> = [0], slept: List<Int> = [0], allowance = 0, was_night = false
  for minute in first..busy[busy.size - 1].1 {
    local = zone.to_local(Moment.from_seconds(minute * 60)).time
    wall = local.hour * 60 + local.minute
    is_night = if bedtime < wake_time {
      bedtime <= wall < wake_time
    } else {
      wall >= bedtime or wall < wake_time
    }

    if is_night and not was_night { allowance = tables.recovery_minutes_per_day * 100 }
    was_night = is_night

    is_free = not busy.any(((from, to)) => from <= minute < to)
    var lost = 0, made_up = 0
    if is_night and not is_free { lost = 100 }
    if is_free and not is_night {
      made_up =
        min(tables.catch_up_percent_by_hour[local.hour], min(allowance, owed[minute - first]))
    }

    allowance += lost - made_up
    owed.push(owed[minute - first] + lost - made_up)
    slept.push(slept[minute - first] + if is_free and is_night { 100 } else { made_up })
  }

  List.filled_by(shifts.size, i => {
    (last_free, up, down) =
      (if i == 0 { 0 } else { busy[i - 1].1 - first }, busy[i].0 - first, busy[i].1 - first)
    Estimate {
      sleep: (slept[down] - slept[last_free]) / 100,
      shortfall_before: (owed[max(up, last_free)] + 99) / 100,
      shortfall_after: (owed[down] + 99) / 100,
    }
  })
}

// Each starts shortly before its clocks change. Lord Howe's move by half an hour, and Chatham's at
// a quarter to the hour.
const places: [(Str, Str)] = [
  ("Europe/London", "2027-03-26T00:00:00Z"),
  ("America/St_Johns", "2027-11-05T00:00:00Z"),
  ("Australia/Lord_Howe", "2027-04-02T00:00:00Z"),
  ("Pacific/Chatham", "2027-09-24T00:00:00Z"),
]

test "the estimate agrees with going a minute at a time" (seed: u64) {
  var rng = random.new(seed)
  (time_zone, begins) = places[rng.below(places.size)]
  var percents: [Percent; 24] = [0; 24]
  for hour in 0..24 { percents[hour] = rng.below(101) }
  tables = Tables {
    ..example_tables(),
    time_zone,
    minutes_to_get_ready: rng.below(3) * 40,
    minutes_to_wind_down: rng.below(3) * 35,
    catch_up_percent_by_hour: percents,
    recovery_minutes_per_day: rng.below(4) * 70,
  }

  bedtime = rng.below(1_440)
  habits = Habits {
    minutes_to_work: rng.below(120),
    minutes_home: rng.below(120),
    bedtime: WallTime { minute: bedtime },
    wake_time: WallTime { minute: (bedtime + 240 + rng.below(481)) % 1_440 },
  }

  var roster = List<Shift>(), end = clock.Time.read(begins)?.minute else panic("no such time")
  for _ in 0..rng.below(7) {
    start = end + rng.below([1, 200, 1_000, 3_000][rng.below(4)])
    end = start + 15 + rng.below(1_426)
    roster.push(Shift { desk: "taf", forecaster: "ann", start, end })
  }

  expect estimate_with(roster, habits, tables) == plain_estimate(roster, habits, tables)
}
