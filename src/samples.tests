// Data that several modules' tests share.
import json
import random { Rng }
import ./changes { Add, Change, Drop, Give, LeaveEarly, Retime, Swap }
import ./clock { Minute, Time, WallTime }
import ./periods { Period }
import ./scoring { Band, Tables }
import ./shifts { Shift }
import ./sleep { Habits }
import ./state { Desk, Forecaster, State }

pub const example_scoring: Str = embed "../examples/scoring.json"

pub fn example_tables() -> Tables {
  json.try_decode<Tables>(example_scoring) else panic("examples/scoring.json can't be read")
}

// Only a stretch of 11 hours is over this limit, so on any roster, two people with the same round
// trip get the same yes or no. Their sleep, their scores and when they recover still differ.
pub fn by_stretch_alone() -> Tables {
  Tables {
    ..example_tables(),
    stretch_points: [Band { from_minutes: 660, points: 100 }],
    shortest_break_minutes: 240,
    limit: 99,
  }
}

// Asleep from 23:00 to 07:00, and half an hour from the office.
pub const usual = Habits {
  minutes_to_work: 30,
  minutes_home: 30,
  bedtime: WallTime { minute: 23 * 60 },
  wake_time: WallTime { minute: 7 * 60 },
}

// A minute in March 2027, where `at` is the day and the time in UTC, such as "02T06:00". London's
// clocks go forward on the 28th.
pub fn march(at: Str) -> Minute {
  Time.read("2027-03-{at}:00Z")?.minute else panic("no such time")
}

// The minute at which tests ask, unless they choose another.
pub const present = march("01T09:00")

pub fn shift(forecaster: Str, start: Str, end: Str) -> Shift {
  Shift { desk: "taf", forecaster, start: march(start), end: march(end) }
}

// Ann's shift from 22:00 on that day of March to 06:15 on the next.
pub fn night(day: Int) -> Shift {
  shift("ann", "{day.zero_pad(2)}T22:00", "{(day + 1).zero_pad(2)}T06:15")
}

pub fn give(id: Str, to: Str) -> Change { :give(Give { shift: id, to }) }
pub fn swap(id: Str, other: Str) -> Change { :swap(Swap { shift: id, other }) }

pub fn leave_early(id: Str, at: Minute, to: Str) -> Change {
  :leave_early(LeaveEarly { shift: id, at: Time(at), to })
}

pub fn extra(shift: Shift) -> Change {
  :add(Add {
    desk: "taf",
    forecaster: shift.forecaster,
    start: Time(shift.start),
    end: Time(shift.end),
  })
}

pub const team: [Str] = ["ann", "bo", "cy", "di", "ed"]

// The team, who are qualified for the desk "taf", and a trainee who isn't. Each shift's id is its
// position in the list.
pub fn office_with(roster: [Shift]) -> State {
  var state = State { scoring: example_tables() }
  state.desks.put("taf", Desk { handover_minutes: 15 })
  for name in team {
    state.forecasters.put(name, Forecaster { name, desks: ["taf"] })
    state.habits.put(name, usual)
  }

  state.forecasters.put("trainee", Forecaster { name: "trainee", desks: [] })
  state.habits.put("trainee", usual)
  for position, one in roster { state.shifts.put("{position}", one) }
  state
}

// Any hours of sleep, and any commutes that add up to `round_trip`.
pub fn random_habits(edit rng: Rng, round_trip: Int) -> Habits {
  (bedtime, minutes_to_work) = (rng.below(1_440), rng.below(round_trip + 1))
  Habits {
    minutes_to_work,
    minutes_home: round_trip - minutes_to_work,
    bedtime: WallTime { minute: bedtime },
    wake_time: WallTime { minute: (bedtime + 240 + rng.below(481)) % 1_440 },
  }
}

fn anyone(edit rng: Rng) -> Text { team[rng.below(team.size)] }

// Twelve days of three shifts, which people tend to work in runs, so that some are near the limit.
pub fn random_office(edit rng: Rng) -> State {
  var roster = List<Shift>(), people: List<Text> = ["ann", "bo", "cy"]
  for position in 0..36 {
    newcomer = anyone(edit rng)
    if rng.below(2) == 0 and not people.has(newcomer) and roster.last()?.forecaster != newcomer {
      people[position % 3] = newcomer
    }

    start = march("02T06:00") + position * 480
    roster.push(Shift { desk: "taf", forecaster: people[position % 3], start, end: start + 495 })
  }

  var state = office_with(roster)
  for name in team {
    state.habits.put(name, Habits {
      ..usual,
      minutes_to_work: rng.below(70),
      minutes_home: rng.below(70),
    })
  }

  state
}

// Has people go away after half of their shifts, often at once, and at most until their next.
pub fn add_time_away(edit state: State, edit rng: Rng) {
  for (id, one) in state.shifts.all().to_list() {
    if rng.below(2) == 0 { continue }
    next = state.shifts_of(one.forecaster).first_where(row => row.1.start > one.start)?.1.start
    from = one.end + 15 * rng.below(3)
    to = min(from + rng.below(4_000), next else clock.last_minute)
    if from < to {
      state.away.put(id, Period { forecaster: one.forecaster, from, to })
    }
  }
}

// This compares every shift with every period, and uses none of the program's own code for that.
pub fn is_anyone_rostered_while_away(state: State) -> Bool {
  periods = state.away.all().values()
  state.shifts.all().values().any(one => periods.any(period => {
    period.forecaster == one.forecaster and max(period.from, one.start) < min(period.to, one.end)
  }))
}

pub fn random_proposal(state: State, edit rng: Rng) -> List<Change> {
  List.filled_by(1 + rng.below(2), _ => {
    (id, other) = ("{rng.below(36)}", "{rng.below(36)}")
    chosen = state.shifts.get(id) else panic("random_office has that shift")
    (start, end) = (Time(chosen.start - rng.below(200)), Time(chosen.end + rng.below(200)))
    match rng.below(9) {
      0..=2 => Change.swap(Swap { shift: id, other })
      3..=4 => :give(Give { shift: id, to: anyone(edit rng) })
      5 => :add(Add { desk: "taf", forecaster: anyone(edit rng), start, end })
      6 => :retime(Retime { shift: id, start, end })
      7 => leave_early(id, chosen.start + 15 + rng.below(466), anyone(edit rng))
      else => :drop(Drop { shift: id })
    }
  })
}

fn quarter_of_morning(edit rng: Rng) -> Minute { march("10T06:00") + 15 * rng.below(16) }

// Three people have five shifts in one morning, and even someone's own may overlap, as they can
// partway through a list of changes. A few are on a second desk, and the handover varies.
pub fn tangled_morning(edit rng: Rng) -> State {
  var state = office_with(List.filled_by(5, _ => {
    (desk, start) = (if rng.below(8) == 0 { "sigmet" } else { "taf" }, quarter_of_morning(edit rng))
    Shift { desk, forecaster: team[rng.below(3)], start, end: start + 30 + 15 * rng.below(12) }
  }))

  for desk in ["sigmet", "taf"] {
    state.desks.put(desk, Desk { handover_minutes: 15 * rng.below(3) })
  }

  state
}

// A change to that morning, which may make no sense. Half of them are to leave early.
pub fn tangled_change(edit rng: Rng) -> Change {
  (id, to, at) = ("{rng.below(5)}", team[rng.below(3)], quarter_of_morning(edit rng))
  match rng.below(12) {
    0 => swap(id, "{rng.below(5)}")
    1 => give(id, to)
    2 => extra(Shift { desk: "taf", forecaster: to, start: at, end: at + 180 })
    3 => :retime(Retime { shift: id, start: Time(at) })
    4 => :retime(Retime { shift: id, end: Time(at) })
    5 => :drop(Drop { shift: id })
    else => leave_early(id, at, to)
  }
}
