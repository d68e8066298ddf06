// These tests hold the options to what assessments say. The seeds are fixed, so that the counts can
// show that the telling cases were reached.
import random { Rng }
import ./samples { by_stretch_alone, give, march, office_with, random_office, shift, swap }
import ./state { Desk, Forecaster }

fn options_for(state: State, viewer: Viewer, id: Str, days: Days, now: Minute) -> Options {
  held = state.shifts.get(id) else panic("there's such a shift")
  Offer { state, id, shift: held, tables: outlook.tables_of(state), now }.options(viewer, days)
}

// A random office with some time away, a second desk, and perhaps someone without habits. Its names
// aren't in the order of their ids.
fn busy_office(edit rng: Rng) -> State {
  var state = random_office(edit rng), names: List<Text> = ["al", "Bea", "cal", "Dot", "eve", "Fi"]
  rng.shuffle(edit names)
  state.desks.put("sigmet", Desk { handover_minutes: 15 })
  for at, id in state.forecasters.all().keys() {
    desks: List<Text> = if rng.below(2) == 0 { ["sigmet", "taf"] } else { ["taf"] }
    state.forecasters.put(id, Forecaster { name: names[at], desks })
  }

  state.forecasters.put("trainee", Forecaster { name: names[5], desks: ["sigmet", "taf"] })
  for day in 0..6 {
    start = march("02T06:00") + 2_880 * day + 480 * rng.below(3)
    end = start + 15 + rng.below(700)
    state.shifts.put("s{day}", Shift { desk: "sigmet", forecaster: "trainee", start, end })
  }

  if rng.below(8) == 0 { state.habits.remove("ed") }
  samples.add_time_away(edit state, edit rng)
  state
}

// The reply as README.md describes it, from an assessment of every gift and of every swap on the
// roster. Each option is keyed by its place in the order.
fn plain_reply(state: State, viewer: Viewer, id: Str, days: Int, now: Minute) -> Text {
  mine = state.shifts.get(id) else panic("there's such a shift")
  window =
    state.shifts.all().to_list().filter(row => (row.1.start - mine.start).abs() <= days * 1_440)
  var options = List<((Int, Int, Int, Text), Text)>(), ruled_out = List<(Text, Text)>()
  for (colleague, person) in state.forecasters.all().to_list() {
    if colleague == mine.forecaster { continue }
    (theirs, name) =
      (window.filter(row => row.1.forecaster == colleague), person.name.lower_ascii())
    var tries: List<(Text, Change, Int, Int)> = [
      ("give", give(id, colleague), theirs.sum(row => row.1.end - row.1.start), 0),
    ]
    for (other_id, other) in theirs {
      tries.push(("swap", swap(id, other_id), (other.start - mine.start).abs(), other.start))
    }

    for (kind, change, first, second) in tries {
      assessed = json.parse(assessments.as_json(state, viewer, [change], now))
      who = `"forecaster":` + json.quote(colleague) + `,"name":` + json.quote(person.name)
      if assessed.at("acceptable").bool() {
        terms = `"changes":[` + json.encode(change) + `],"edits":` + assessed.at("edits").json()
        place = (if kind == "give" { 1 } else { 2 }, first, second, name)
        options.push((place, `{"type":` + json.quote(kind) + ",{who},{terms}}"))
      } else if kind == "give" {
        ruled_out.push((name, "\{{who}," + `"problems":` + assessed.at("problems").json() + "}"))
      }
    }
  }

  `{"options":[`
    + options.sorted().map(one => one.1).join(",")
    + `],"ruled_out":[`
    + ruled_out.sorted().map(one => one.1).join(",")
    + "]}"
}

test "the options are what assessing every gift and swap would find, and are in order" {
  set_time_limit(2m)
  var found = List<Text>()
  for seed in 0..180 {
    var rng = random.new(u64(seed))
    state = busy_office(edit rng)
    (id, held) = state.shifts.all().to_list()[rng.below(42)]
    viewer = if seed % 3 == 0 { access.as_manager() } else { access.as_forecaster(held.forecaster) }
    most_notice = if seed < 150 { 4_000 } else { 90 }
    (days, now) = (1 + rng.below(5), held.start - 1 - rng.below(most_notice))
    reply = options_for(state, viewer, id, days, now)
    expect json.encode(reply) == plain_reply(state, viewer, id, days, now)
    for option in reply.options {
      edits = changes.resolve(state, option.changes, "p", now)
      expect not samples.is_anyone_rostered_while_away(state.edited(edits))
    }

    found.push(json.encode(reply))
  }

  for word in [
    "give", "swap", "away", "too_late", "too_tiring", "score", "not_qualified", "habits_missing",
  ] {
    expect found.count(reply => reply.contains(json.quote(word))) >= 10
  }
}

test "a holder who would still be too tired is shown their own score" {
  state = office_with([2, 3, 4, 5, 6, 7].map(day => samples.night(day)))
  reply = options_for(state, access.as_forecaster("ann"), "1", 7, march("01T09:00"))
  expect reply.options.is_empty()
  expect reply.ruled_out[0].problems is [:too_tiring(overrun)] and overrun.score == 11
}

test "a shift counts toward a colleague's minutes in full if it starts in the window, or not at all" {
  state = office_with([
    shift("ann", "10T09:00", "10T12:00"),
    shift("bo", "11T09:00", "11T12:00"),
    shift("cy", "09T09:00", "09T10:00"),
    shift("di", "09T08:59", "09T17:00"),
  ])

  reply = options_for(state, access.as_forecaster("ann"), "0", 1, march("09T20:00"))
  expect reply.options.map(option => "{option.kind.name} {option.name}")
    == ["give di", "give ed", "give cy", "give bo", "swap bo"]
}

// With these tables, only the round trip decides a yes or no.
test "colleagues' habits show only in which shifts would be too tiring" {
  var with_hidden_scores = 0
  for seed in 0..100 {
    var rng = random.new(u64(seed))
    var state = random_office(edit rng)
    state.scoring = by_stretch_alone()
    (id, held) = state.shifts.all().to_list()[rng.below(36)]
    other = assessments.with_same_round_trips(state, held.forecaster, edit rng)
    (holder, now) = (access.as_forecaster(held.forecaster), march("01T09:00"))
    expect options_for(state, holder, id, 3, now) == options_for(other, holder, id, 3, now)

    manager = access.as_manager()
    if options_for(state, manager, id, 3, now) != options_for(other, manager, id, 3, now) {
      with_hidden_scores += 1
    }
  }

  expect with_hidden_scores >= 10
}
