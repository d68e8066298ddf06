// Where a test loops over fixed seeds, that's so that its counts can show what was really reached.
import json
import random { Rng }
import ./changes { unsaved_batch }
import ./consent { Proposal }
import ./periods { Period }
import ./proposals { ProposalForm }
import ./samples {
  example_tables, extra, give, leave_early, march, night, office_with, present, random_office,
  random_proposal, shift, swap,
}
import ./state { Forecaster }

fn suggestions(state: State, proposed: [Change], now: Minute = present) -> List<Suggestion> {
  suggest(state, proposed, unsaved_batch, state.scoring else panic("it has tables"), now)
}

fn edits_for(state: State, proposed: [Change]) -> List<Edit> {
  changes.resolve(state, proposed, unsaved_batch, present)
}

// Each suggestion in a few words. The shifts' ids are their positions in the list.
fn advice(state: State, proposed: [Change]) -> List<Text> {
  suggestions(state, proposed)
    .map(suggestion => suggestion.fixes.map(fix => describe(fix)).join("; "))
}

fn describe(fix: Fix) -> Text {
  match fix {
    :later_start(later) => "{later.shift.id} starts {later.start.minute - later.shift.start.minute} later, for {later.covered_by else "nobody"}"
    :rest_day(day) =>
      "{day.shifts[0].forecaster} rests on {day.date}, for {day.covered_by else "nobody"}"
  }
}

// ## A later start

// Ann's first shift ends at midnight, and she's asked to be back at 06:00.
fn quick_return(take others: List<Shift>) -> State {
  office_with([shift("ann", "02T16:00", "03T00:00"), shift("bo", "03T06:00", "03T14:15")] + others)
}

// An hour later she has had the six hours at home that make a break.
test "the shortest delay is suggested, with whoever is on before staying on" {
  state = quick_return([shift("cy", "02T23:45", "03T06:15")])
  expect advice(state, [give("1", "ann")]).has("1 starts 60 later, for cy")
  found = suggestions(state, [give("1", "ann")])[0]
  expect found.parties == ["bo", "ann", "cy"]
  expect found.changes.last() == Change.retime(Retime { shift: "2", end: Time(march("03T07:15")) })
}

test "nobody has to stay on if the desk is covered anyway" {
  state = quick_return([shift("cy", "03T04:00", "03T12:00")])
  expect advice(state, [give("1", "ann")]).has("1 starts 60 later, for nobody")
}

test "a later start isn't suggested if it would leave the desk empty, or tire out the other person" {
  long_night = shift("cy", "02T17:30", "03T06:15")
  state = quick_return(each(List<Shift>(), [long_night]))
  expect not advice(state, [give("1", "ann")]).any(words => words.contains("later"))
}

test "nobody stays on into their time away, but someone else who's on duty may" {
  var state =
    quick_return([shift("cy", "02T23:45", "03T06:15"), shift("di", "02T23:45", "03T06:15")])
  for (person, from, stays_on) in [("cy", "03T07:15", "cy"), ("cy", "03T07:14", "di")] {
    state.away.put(person, Period { forecaster: person, from: march(from), to: march("04T00:00") })
    expect advice(state, [give("1", "ann")]).has("1 starts 60 later, for {stays_on}")
  }

  state.away.put("di", Period { forecaster: "di", from: march("03T06:15"), to: march("03T06:16") })
  expect not advice(state, [give("1", "ann")]).any(words => words.contains("later"))
}

test "if the last to leave can't stay on, someone who was due to leave before them may" {
  var state =
    quick_return([shift("cy", "02T23:45", "03T06:30"), shift("di", "02T23:45", "03T06:15")])
  expect advice(state, [give("1", "ann")]).has("1 starts 60 later, for cy")
  state.away.put("p", Period { forecaster: "cy", from: march("03T06:30"), to: march("04T00:00") })
  expect advice(state, [give("1", "ann")]).has("1 starts 60 later, for di")
}

test "an extra shift is itself proposed with a later start" {
  state = office_with([shift("ann", "02T16:00", "03T00:00")])
  found = suggestions(state, [extra(shift("ann", "03T06:00", "03T14:00"))])
  expect found[0].changes == [extra(shift("ann", "03T07:00", "03T14:00"))]
}

test "a start is put off by up to four hours" {
  state = office_with([shift("ann", "02T16:00", "03T00:00")])
  expect advice(state, [extra(shift("ann", "03T03:00", "03T14:00"))])
    == ["new-0 starts 240 later, for nobody", "ann rests on 2027-03-02, for bo"]
  expect advice(state, [extra(shift("ann", "03T02:59", "03T14:00"))])
    == ["ann rests on 2027-03-02, for bo"]
}

test "someone who asks to come in four hours early is offered a later start than that" {
  state = office_with([shift("ann", "02T16:00", "03T00:00"), shift("ann", "03T10:00", "03T14:00")])
  early = Change.retime(Retime { shift: "1", start: Time(march("03T06:00")) })
  expect advice(state, [early]).has("1 starts 60 later, for nobody")
}

test "a colleague who takes over may start later, with whoever is leaving staying on if need be" {
  var roster: List<Shift> = [
    shift("ann", "02T16:00", "03T00:00"),
    shift("bo", "03T04:00", "03T14:00"),
  ]
  leaving = [leave_early("1", march("03T06:15"), "ann")]
  expect advice(office_with(roster), leaving).has("new-0 starts 60 later, for bo")
  roster.push(shift("cy", "03T04:00", "03T12:00"))
  expect advice(office_with(roster), leaving).has("new-0 starts 60 later, for nobody")
}

// ## A rest day

fn nights(person: Str, days: [Int]) -> List<Shift> {
  days.map(day => Shift { ..night(day), forecaster: person })
}

test "a rest day goes to someone who is in the proposal already, if they can take it" {
  state = office_with(nights("ed", [2]) + nights("ann", [3, 4, 5]))
  expect advice(state, [give("0", "ann")]) == ["ann rests on 2027-03-05, for ed"]
  expect suggestions(state, [give("0", "ann")])[0].changes == [give("0", "ann"), give("3", "ed")]
}

test "a rest day passes over colleagues who are busy, would be too tired or aren't qualified" {
  var state = office_with(
    nights("ann", [3, 4, 5])
      + [shift("bo", "05T14:00", "05T22:15"), shift("cy", "06T07:00", "06T15:00")]
  )
  state.forecasters.put("di", Forecaster { name: "di", desks: [] })
  expect advice(state, [extra(night(2))])
    == ["2 starts 210 later, for bo", "ann rests on 2027-03-05, for ed"]
  for name in ["bo", "cy", "ed"] { state.habits.remove(name) }
  expect advice(state, [extra(night(2))]) == ["new-0 starts 225 later, for nobody"]
}

// London is an hour ahead of UTC by then, so each of these shifts starts at midnight.
test "a rest day is a date on the office's calendar" {
  nights_from_midnight = [28, 29, 30].map(day => shift("ann", "{day}T23:00", "{day + 1}T09:00"))
  state = office_with(nights_from_midnight[..2])
  expect advice(state, [extra(nights_from_midnight[2])]).has("ann rests on 2027-03-30, for bo")
}

test "nobody has to take over a rest day that's covered anyway" {
  state = office_with(nights("ann", [3, 4, 5]) + nights("bo", [5]))
  expect advice(state, [extra(night(2))]).has("ann rests on 2027-03-05, for nobody")
}

test "the shift that was asked for is never the one to do without" {
  state = office_with(nights("ann", [2, 3, 4]))
  expect advice(state, [extra(night(5))]).has("ann rests on 2027-03-04, for bo")
}

// ## Whole suggestions

test "a swap that tires both people gets a fix for each" {
  state = office_with(nights("ann", [3, 4, 5, 12]) + nights("bo", [13, 14, 15, 2]))
  expect advice(state, [swap("3", "7")])
    == ["ann rests on 2027-03-05, for cy; bo rests on 2027-03-15, for ann"]
}

test "one person's rest day isn't used to cover another's" {
  state = office_with(nights("ann", [3, 4, 5]) + [shift("bo", "05T16:00", "05T23:00")])
  expect advice(state, [extra(night(2)), extra(shift("bo", "06T00:00", "06T10:00"))])[1]
    == "ann rests on 2027-03-05, for cy; bo rests on 2027-03-05, for di"
}

test "a suggestion allows for sleep that was lost in shifts that are over" {
  state = office_with(nights("ann", [2, 10, 11, 13]))
  found = suggestions(state, [extra(night(12))], now: march("12T12:00"))
  expect found.map(one => describe(one.fixes[0])).has("ann rests on 2027-03-13, for bo")
}

test "there's nothing to suggest for an acceptable proposal, or one with another problem" {
  state = office_with([night(2), night(3), night(4)])
  expect suggestions(state, [extra(night(9))]).is_empty()
  expect suggestions(state, [extra(night(5)), give("0", "trainee")]).is_empty()
}

test "every suggestion is acceptable as it's given, and keeps the original's parties" (seed: u64) {
  var rng = random.new(seed)
  (state, now) = (random_office(edit rng), present + rng.below(7 * 1_440))
  proposed = random_proposal(state, edit rng)
  for suggestion in suggestions(state, proposed, now) {
    edits = changes.resolve(state, suggestion.changes, "another-id", now)
    expect judge.problems_with(state, state.edited(edits), edits, example_tables(), now).is_empty()
    original = edits_for(state, proposed)
    expect judge.parties(original).all(person => suggestion.parties.has(person))
  }
}

// The proof is about the changes as they're tried out. This covers the rest of the way: they're
// sent as JSON, the shifts that they add get real ids, and each party consents.
fn is_confirmed(take state: State, suggestion: Suggestion) -> Bool {
  form = json.decode<ProposalForm>(json.encode(suggestion))
  edits = changes.resolve(state, form.changes, "p", present)
  made_at = clock.moment_of(present)
  var proposal = Proposal { proposer: suggestion.parties[0], made_at, changes: form.changes, edits }
  for person in suggestion.parties {
    if not consent.agree(edit state, "p", proposal, person, present).is_empty() { return false }
    proposal = state.proposals.get("p") else return false
  }

  proposal.status is :confirmed
}

test "a suggestion is confirmed once its parties agree" {
  var fixes = List<Fix>()
  for seed in 0..1_000 {
    var rng = random.new(u64(seed))
    state = random_office(edit rng)
    for suggestion in suggestions(state, random_proposal(state, edit rng)) {
      expect is_confirmed(copy state, suggestion)
      fixes.extend(suggestion.fixes)
    }
  }

  expect fixes.count(fix => fix is :later_start(_)) >= 25
  expect fixes.count(fix => fix is :rest_day(_)) >= 25
}

// Everyone but Ed has a shift on each day from the 2nd to the 5th, at any hour. For three of them
// the last is only proposed, so that their fixes compete for the same days.
fn crowded_week(edit rng: Rng) -> (State, List<Change>) {
  var roster = List<Shift>(), proposed = List<Change>()
  for position, forecaster in samples.team[..4] {
    var end = march("02T00:00")
    for day in 0..4 {
      start = max(end, march("02T00:00") + day * 1_440 + 15 * rng.below(96))
      end = start + 15 * (16 + rng.below(24))
      one = Shift { desk: "taf", forecaster, start, end }
      if day == 3 and position < 3 { proposed.push(extra(one)) } else { roster.push(one) }
    }
  }

  (office_with(roster), proposed)
}

// People decide by the fixes, and it's the changes that are made.
test "each fix is true of the roster that its suggestion leads to" {
  var with_two_rest_days = 0, with_both_kinds = 0
  for seed in 0..2_500 {
    var rng = random.new(u64(seed))
    (state, proposed) = crowded_week(edit rng)
    for suggestion in suggestions(state, proposed) {
      after = state.edited(edits_for(state, suggestion.changes))
      for fix in suggestion.fixes {
        match fix {
          :later_start(later) => {
            made = after.shifts.get(later.shift.id)
            expect made?.forecaster == later.shift.forecaster and made?.start == later.start.minute
            if later.covered_by is some(colleague) {
              // They stay on until the handover is over, or until someone else covers the desk.
              expect after.shifts_of(colleague).any(((id, one)) => {
                one.end > (state.shifts.get(id)?.end else one.end)
                  and later.shift.start.minute + 15 < one.end <= later.start.minute + 15
              })
            }
          }
          :rest_day(day) => {
            expect day.shifts.all(one => after.shifts.get(one.id)?.forecaster == day.covered_by)
            starts =
              after.shifts_of(day.shifts[0].forecaster).map(((_, one)) => "{Time(one.start)}")
            expect not starts.any(start => start.starts_with("{day.date}"))
          }
        }
      }

      rest_days = suggestion.fixes.count(fix => fix is :rest_day(_))
      if rest_days >= 2 { with_two_rest_days += 1 }
      if 0 < rest_days < suggestion.fixes.size { with_both_kinds += 1 }
    }
  }

  expect with_two_rest_days >= 25 and with_both_kinds >= 25
}

// ## Leaving early

// Someone leaves a shift early, once or twice, and may then give the rest away or drop it. Returns
// that with `leave_early`, and with `retime` and `add`, or two `retime`s for their relief. A gift
// that does nothing comes before the first, so that the added shifts get the same ids.
fn both_ways_to_leave(state: State, edit rng: Rng) -> (List<Change>, List<Change>) {
  position = rng.below(36)
  (id, next_id) = ("{position}", "{position + 1}")
  mine = state.shifts.get(id) else panic("random_office has that shift")
  colleagues = samples.team.filter(name => name != mine.forecaster)
  var brief: List<Change> = [give(id, mine.forecaster)], theirs = List<Change>(), end = mine.end
  var relief = state.shifts.get(next_id)?.forecaster
  for _ in 0..1 + rng.below(2) {
    (at, to) = (end - 15 - rng.below(225), colleagues[rng.below(4)])
    brief.push(leave_early(id, at, to))
    if relief == to {
      theirs.push(:retime(Retime { shift: next_id, start: Time(at - 15) }))
    } else {
      theirs.push(extra(Shift { ..mine, forecaster: to, start: at - 15, end }))
      relief = none  // The next shift no longer overlaps mine.
    }

    end = at
  }

  then: List<Change> = match rng.below(4) {
    0 => [give(id, colleagues[rng.below(4)])]
    1 => [:drop(Drop { shift: id }), extra(Shift { ..mine, end })]
    else => []
  }

  (brief + then, [Change.retime(Retime { shift: id, end: Time(end) })] + theirs + then)
}

// Each suggestion's fixes, and the edits that it comes to, however its changes are written.
fn outcomes(state: State, proposed: [Change]) -> List<(List<Fix>, List<Edit>)> {
  suggestions(state, proposed).map(one => {
    edits = edits_for(state, one.changes)
    (one.fixes, edits.sorted_by(made => made.id[..]))
  })
}

test "leaving early gets the suggestions that a retime and an add would" {
  set_time_limit(2m)
  var for_the_colleague = 0
  for seed in 0..2_000 {
    var rng = random.new(u64(seed))
    state = random_office(edit rng)
    (brief, in_full) = both_ways_to_leave(state, edit rng)
    expect outcomes(state, brief) == outcomes(state, in_full)
    if advice(state, brief).any(words => words.starts_with("new-")) { for_the_colleague += 1 }
  }

  expect for_the_colleague >= 25
}

test "leaving early to my relief gets the suggestions that two retimes would" {
  set_time_limit(2m)
  var for_the_relief = 0
  for seed in 0..300 {
    var rng = random.new(u64(seed))
    (state, position) = (random_office(edit rng), rng.below(35))
    (id, next_id) = ("{position}", "{position + 1}")
    next = state.shifts.get(next_id) else panic("random_office has that shift")
    at = next.start - rng.below(466)
    brief = [leave_early(id, at, next.forecaster)]
    in_full: List<Change> = [
      :retime(Retime { shift: id, end: Time(at) }),
      :retime(Retime { shift: next_id, start: Time(at - 15) }),
    ]

    expect outcomes(state, brief) == outcomes(state, in_full)
    if advice(state, brief).any(words => words.starts_with("{next_id} starts")) {
      for_the_relief += 1
    }
  }

  expect for_the_relief >= 25
}

// ## A plain search, which rules nothing out early

// Whether the judge accepts `mended`, and it still has each of the original's shifts and parties.
fn is_a_fix(state: State, original: [Edit], mended: [Edit]) -> Bool {
  original.all(one => mended.any(kept => kept.id == one.id))
    and judge.parties(original).all(person => judge.parties(mended).has(person))
    and judge.problems_with(state, state.edited(mended), mended, example_tables(), present)
      .is_empty()
}

// The edits, with this shift ending up as `after`. The plain search never writes a list of changes,
// so it makes no difference to it how a shift came about.
fn with_shift(state: State, edits: [Edit], id: Str, after: Shift?) -> List<Edit> {
  others = edits.filter(one => one.id != id)
  before = state.shifts.get(id)
  if after == before { others } else { others + [Edit { id, before, after }] }
}

// The seven shifts up to the first that's too tiring. There are none unless just one person is
// tired, and nothing else is wrong.
fn shifts_to_mend(state: State, edits: [Edit]) -> List<(Text, Shift)> {
  after = state.edited(edits)
  found = judge.problems_with(state, after, edits, example_tables(), present)
  some(:too_tiring(first)) = found.first() else return []
  person = first.shift.forecaster
  if not found.all(one => one is :too_tiring(overrun) and overrun.shift.forecaster == person) {
    return []
  }

  so_far = after.shifts_of(person).filter(((_, one)) => one.start <= first.shift.start.minute)
  copy so_far.last_items(7)
}

fn shortest_delay(state: State, edits: [Edit]) -> Int? {
  (shifts, roster) = (shifts_to_mend(state, edits), state.edited(edits).shifts.all().to_map())
  for delay in 15..=240 by 15 {
    for (id, one) in shifts {
      (start, briefed) = (one.start + delay, one.start + delay + 15)
      if briefed > one.end { continue }
      delayed = with_shift(state, edits, id, Shift { ..one, start })
      if is_a_fix(state, edits, delayed) { return delay }
      for other_id, other in roster {
        if not (one.start + 15 <= other.end < briefed) { continue }
        covered = with_shift(state, delayed, other_id, Shift { ..other, end: briefed })
        if is_a_fix(state, edits, covered) { return delay }
      }
    }
  }

  none
}

// The office's days are UTC's until the clocks change, which is after these rosters end.
fn has_rest_day(state: State, edits: [Edit]) -> Bool {
  after = state.edited(edits)
  shifts_to_mend(state, edits).any(((_, one)) => {
    that_day = after.shifts_of(one.forecaster)
      .filter(((_, other)) => other.start / 1_440 == one.start / 1_440)
    if that_day.any(((id, _)) => edits.any(edited => edited.id == id)) { return false }
    dropped = that_day.map(((id, held)) => Edit { id, before: held, after: none })
    is_a_fix(state, edits, edits + dropped) or samples.team.any(to => {
      given = that_day.map(((id, held)) => Edit {
        id,
        before: held,
        after: Shift { ..held, forecaster: to },
      })

      is_a_fix(state, edits, edits + given)
    })
  })
}

// ## The search against the plain one

data Case { state: State, proposed: List<Change> }
data Compared { state: State, proposed: List<Change>, has_delay: Bool, is_rest_found: Bool }

// The delay that's suggested, if any, and whether a rest day is.
fn fixes_found(state: State, proposed: [Change]) -> (Int?, Bool) {
  var delay: Int? = none, is_rest_found = false
  for fix in suggestions(state, proposed).flat_map(one => one.fixes) {
    match fix {
      :later_start(later) => delay = later.start.minute - later.shift.start.minute
      :rest_day(_) => is_rest_found = true
    }
  }

  (delay, is_rest_found)
}

// Draws a case from each seed. Wherever just one person is too tired, the search has to find the
// plain one's shortest delay, and a rest day if it does. Returns those cases.
fn compare_with_plain_search(seeds: Int, draw: fn(Int, edit Rng) -> Case?) -> List<Compared> {
  var compared = List<Compared>()
  for seed in 0..seeds {
    var rng = random.new(u64(seed))
    Case { state, proposed } = draw(seed, edit rng) else continue
    edits = edits_for(state, proposed)
    if shifts_to_mend(state, edits).is_empty() { continue }

    (delay, is_rest_found) = fixes_found(state, proposed)
    expect delay == shortest_delay(state, edits)
    expect is_rest_found == has_rest_day(state, edits)
    compared.push(Compared { state, proposed, has_delay: delay is not none, is_rest_found })
  }

  compared
}

// People ask for whole hours, which random minutes would hardly ever come to.
fn earlier_by_hours(state: State, edit rng: Rng) -> List<Change> {
  id = "{rng.below(36)}"
  chosen = state.shifts.get(id) else panic("random_office has that shift")
  [:retime(Retime { shift: id, start: Time(chosen.start - 60 * (1 + rng.below(6))) })]
}

// It's none if the changes that were drawn make no sense.
fn random_case(seed: Int, edit rng: Rng) -> Case? {
  state = random_office(edit rng)
  proposed = if seed % 2 == 0 {
    random_proposal(state, edit rng)
  } else {
    earlier_by_hours(state, edit rng)
  }

  _ = edits_for(state, proposed) catch _ { return none }
  Case { state, proposed }
}

test "the search finds what the plain one does on random rosters" {
  set_time_limit(2m)
  compared = compare_with_plain_search(1_200, random_case)
  expect compared.count(one => one.has_delay) >= 25
  expect compared.count(one => one.is_rest_found) >= 25
}

fn case_with_time_away(seed: Int, edit rng: Rng) -> Case? {
  var drawn = try random_case(seed, edit rng)
  samples.add_time_away(edit drawn.state, edit rng)
  drawn
}

test "the search finds what the plain one does when people are away" {
  set_time_limit(2m)
  changed_by_time_away = compare_with_plain_search(2_000, case_with_time_away).count(one => {
    var with_nobody_away = copy one.state
    with_nobody_away.away.clear()
    suggestions(one.state, one.proposed) != suggestions(with_nobody_away, one.proposed)
  })

  expect changed_by_time_away >= 25
}

// Unlike the comparison, this covers the cases in which several people are too tired.
test "no suggestion rosters someone who is away" {
  set_time_limit(2m)
  for seed in 0..2_000 {
    var rng = random.new(u64(seed))
    Case { state, proposed } = case_with_time_away(seed, edit rng) else continue
    for suggestion in suggestions(state, proposed) {
      after = state.edited(edits_for(state, suggestion.changes))
      expect not samples.is_anyone_rostered_while_away(after)
    }
  }
}

// The shift that's given away has two or three people on before it, who leave within an hour of
// each other. The list adds some of their shifts, and some of them are away as soon as they leave.
fn crowded_handover(edit rng: Rng) -> Case {
  var state = quick_return([]), proposed: List<Change> = [give("1", "ann")]
  for forecaster in samples.team[2..4 + rng.below(2)] {
    end = march("03T06:15") + 15 * rng.below(4)
    theirs = Shift { desk: "taf", forecaster, start: end - 15 * (8 + rng.below(40)), end }
    if rng.below(2) == 0 {
      proposed.push(extra(theirs))
    } else {
      state.shifts.put(forecaster, theirs)
    }

    if rng.below(2) == 0 {
      state.away.put(forecaster, Period { forecaster, from: end, to: end + 1 })
    }
  }

  Case { state, proposed }
}

test "the search finds what the plain one does when several people could stay on" {
  set_time_limit(2m)
  compared = compare_with_plain_search(300, (_, rng) => crowded_handover(edit rng))
  expect compared.count(one => one.has_delay) >= 25
}

// How many of the suggestions have someone stay on at the end of a shift that the list adds.
fn count_added_cover(state: State, proposed: [Change]) -> Int {
  added = edits_for(state, proposed).filter(one => one.before is none)
  outcomes(state, proposed).count(((_, mended)) => added.any(one => {
    mended.any(made => made.id == one.id and made.after?.end != one.after?.end)
  }))
}

test "the search finds what the plain one does when a shift is handed on in parts" {
  set_time_limit(2m)
  compared = compare_with_plain_search(2_000, (seed, rng) => {
    state = random_office(edit rng)
    (brief, in_full) = both_ways_to_leave(state, edit rng)
    Case { state, proposed: if seed % 2 == 0 { brief } else { in_full } }
  })

  expect compared.sum(one => count_added_cover(one.state, one.proposed)) >= 10
}
