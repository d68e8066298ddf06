// Looks for a way to mend a proposal that's too tiring. The search only proposes: whatever it finds
// goes through the same judge as any proposal, so it can't open a gap or tire out someone else.
part proofs/remedies

import json { Json }
import time
import ./changes { Change, Drop, Give, most_proposed, Retime }
import ./clock { Minute, Time }
import ./judge
import ./outlook
import ./problems { Problem }
import ./retiming { Resolved }
import ./scoring { Tables }
import ./shifts { Edit, Shift, ShiftView, shortest_shift }
import ./staffing
import ./state { State }

// `changes` is a whole proposal, with the original's changes in it, and `parties` have to consent.
pub data Suggestion is Json { fixes: List<Fix>, changes: List<Change>, parties: List<Text> }

pub type Fix = later_start(LaterStart) | rest_day(RestDay)
pub Fix is Json { tag = :member("type") }

pub data LaterStart { shift: ShiftView, start: Time, covered_by: Text? }
pub data RestDay { date: time.Date, shifts: List<ShiftView>, covered_by: Text? }

const shifts_to_try = 7
const delay_step = 15
const longest_delay = 240
const two_days = 2 * clock.minutes_per_day

// Returns suggestions that have one fix for each person whom the proposal would tire out. There are
// none if it's acceptable as it is, or has a problem other than tiredness. The shifts that it adds
// are named for `batch`.
pub fn suggest(
  state: State,
  proposed: [Change],
  batch: Str,
  tables: Tables,
  now: Minute,
) -> List<Suggestion> {
  // Anyone who could propose the original can propose the suggestion, and the judge accepts it.
  claim every suggestion in result {
    1 <= suggestion.changes.size <= most_proposed
      and changes.resolve(state, suggestion.changes, batch, now) returns edits
      and judge.is_acceptable(state, state.edited(edits), edits, tables, now)
      and suggestion.parties == judge.parties(edits)
      and changes.resolve(state, proposed, batch, now) returns asked
      and every person in judge.parties(asked) { suggestion.parties.has(person) }
  }

  search = Search { state, batch, tables, now }
  original = search.draft(proposed, []) else return []
  var tired = List<Text>()
  for problem in search.problems(original) {
    :too_tiring(overrun) = problem else return []
    tired.push_unique(overrun.shift.forecaster)
  }

  if tired.is_empty() { return [] }
  spec asked_for = original
  var plans: List<Plan> = [original]
  for done, person in tired {
    invariant every plan in plans {
      search.is_drafted(plan)
        and keeps_parties(plan, asked_for)
        and (if done == tired.size { search.is_acceptable(plan) })
    }

    goal = Goal { person, still_tired: tired[done + 1..] }

    // Only the first person's fix comes in both kinds, or the work would double with each person.
    plans = plans.flat_map(plan => search.mend(plan, goal, wants_both: done == 0))
  }

  plans.map(plan => Suggestion {
    fixes: plan.fixes,
    changes: plan.changes,
    parties: judge.parties(plan.edits),
  })
}

type Search { state: read State, batch: Str, tables: read Tables, now: Minute }

// A version of the proposal, and the State that it would lead to.
type Plan { changes: List<Change>, fixes: List<Fix>, edits: List<Edit>, after: State }

// To bring `person` within the limit, and leave no problem but that of those who are `still_tired`.
type Goal { person: Str, still_tired: [Text] }

// Returns none if nobody could propose these changes.
fn Search.draft(self, take proposed: List<Change>, take fixes: List<Fix>) -> Plan? {
  claim if result is some(plan) { @is_drafted(plan) and plan.changes == old proposed }

  if proposed.size > most_proposed { return none }
  edits = changes.resolve(@state, proposed, @batch, @now) catch _ { return none }
  Plan { changes: proposed, fixes, after: @state.edited(edits), edits }
}

fn Search.problems(self, plan: Plan) -> List<Problem> {
  judge.problems_with(@state, plan.after, plan.edits, @tables, @now)
}

// The next two are parts of `problems`, which rule most plans out for much less work.
fn Search.is_rested(self, plan: Plan, person: Str) -> Bool {
  judge.tiredness_of(plan.after, plan.edits, person, @tables).is_empty()
}

fn Search.staffing_problems(self, plan: Plan) -> List<Problem> {
  staffing.problems_with(@state, plan.after, plan.edits, @now)
}

// A fix mustn't cancel part of what was asked for, which might leave the proposer out of it. Nor
// may it use up a rest day that an earlier fix gave to someone else.
fn Search.meets(self, goal: Goal, plan: Plan, earlier: Plan) -> Bool {
  claim if result and @is_drafted(plan) { @is_mended(goal, plan, earlier) }

  parties = judge.parties(plan.edits)
  earlier.edits.all(one => plan.edits.any(kept => kept.id == one.id))
    and judge.parties(earlier.edits).all(person => parties.has(person))
    and earlier.fixes.all(fix => if fix is :rest_day(day) { @is_free_on(plan, day) } else { true })
    and @problems(plan).all(problem => {
      problem is :too_tiring(overrun) and goal.still_tired.has(overrun.shift.forecaster)
    })
}

// Returns plans that meet the goal: one with a later start, one with a rest day, or both.
fn Search.mend(self, plan: Plan, goal: Goal, wants_both: Bool) -> List<Plan> {
  proved require @is_drafted(plan)
  claim every found in result { @is_mended(goal, found, plan) }

  // The plan may have others' fixes in it, but those could only have given this person more work.
  tiredness = judge.tiredness_of(plan.after, plan.edits, goal.person, @tables)
  some(:too_tiring(overrun)) = tiredness.first() else panic("more work never rests anyone")
  leading_up = @shifts_leading_to(plan, goal.person, overrun.shift.start.minute)
  var mended = List<Plan>()
  if @later_start(plan, goal, leading_up) is some(found) { mended.push(found) }
  if (wants_both or mended.is_empty()) and @rest_day(plan, goal, leading_up) is some(found) {
    mended.push(found)
  }

  mended
}

// The shifts whose change could help the one at `start`, from that one backward.
fn Search.shifts_leading_to(self, plan: Plan, person: Str, start: Minute) -> List<(Text, Shift)> {
  roster = outlook.of(plan.after, person, @tables) else panic("they've just been scored")
  var found = List<(Text, Shift)>()
  for scored in reverse roster {
    if scored.shift.start > start { continue }
    if scored.shift.start <= @now or found.size == shifts_to_try { break }
    found.push((scored.id, scored.shift))
    if scored.starts_recovered { break }
  }

  found
}

// ## A later start

// Finds the shortest delay that's enough.
fn Search.later_start(self, plan: Plan, goal: Goal, shifts: [(Text, Shift)]) -> Plan? {
  claim if result is some(found) { @is_mended(goal, found, plan) }

  // If the longest delay to a shift doesn't help, a shorter one won't. One that can't be proposed,
  // as when it would undo the whole proposal, says nothing about the shorter ones.
  promising = shifts.filter(((id, shift)) => {
    latest = Time(min(shift.start + longest_delay, shift.end - shortest_shift))
    delayed = @draft(@retimed(plan, Retime { shift: id, start: latest }), []) else return true
    @is_rested(delayed, goal.person)
  })

  for delay in delay_step..=longest_delay by delay_step {
    for (id, shift) in promising {
      if @start_at(plan, goal, shift.view(id), Time(shift.start + delay)) is some(found) {
        return found
      }
    }
  }

  none
}

// If nobody else covers the minutes that this frees, whoever is on before has to stay on.
fn Search.start_at(self, plan: Plan, goal: Goal, shift: ShiftView, start: Time) -> Plan? {
  claim if result is some(found) { @is_mended(goal, found, plan) }

  fix = LaterStart { shift, start, covered_by: none }
  starts_later = @retimed(plan, Retime { shift: shift.id, start })
  delayed = try @draft(starts_later, plan.fixes + [:later_start(fix)])
  if not @is_rested(delayed, goal.person) { return none }
  gaps = @staffing_problems(delayed)
    .filter_map(problem => if problem is :uncovered(gap) { gap } else { none })
  if gaps.is_empty() {
    return if @meets(goal, delayed, plan) { delayed } else { none }
  }

  (from, to) = (gaps[0].from.minute, gaps[gaps.size - 1].to)
  for (id, outgoing) in @could_stay_on(delayed, shift, from) {
    stays_on = @retimed(delayed, Retime { shift: id, end: to })
    covered_fix = Fix.later_start(LaterStart { ..fix, covered_by: outgoing.forecaster })

    // allow(repeated-copy): each plan needs its own lists, which are short.
    covered = @draft(stays_on, plan.fixes + [covered_fix]) else continue
    if @is_rested(covered, outgoing.forecaster) and @meets(goal, covered, plan) { return covered }
  }

  none
}

// The desk's shifts that last until this one's handover would have been over, but end by the time
// that cover is `lost`. The last to end comes first.
fn Search.could_stay_on(self, plan: Plan, shift: ShiftView, lost: Minute) -> List<(Text, Shift)> {
  desk = @state.desks.get(shift.desk) else panic("desks are never removed")
  briefed = shift.start.minute + desk.handover_minutes
  plan.after.shifts_at_near(shift.desk, briefed - 1, lost)
    .filter(((_, other)) => briefed <= other.end <= lost)
    .sorted_by(((_, other)) => lost - other.end)
}

// The plan's changes, with one shift at other times.
fn Search.retimed(self, plan: Plan, take times: Retime) -> List<Change> {
  Resolved {
    state: @state,
    batch: @batch,
    now: @now,
    changes: plan.changes,
    edits: plan.edits,
  }.retimed(times)
}

// ## A rest day

// Finds the latest day that's enough, on which they would start no shift.
fn Search.rest_day(self, plan: Plan, goal: Goal, shifts: [(Text, Shift)]) -> Plan? {
  claim if result is some(found) { @is_mended(goal, found, plan) }

  for (_, shift) in shifts {
    (date, that_day) = @day_of(plan, goal.person, shift.start)

    // Doing without a shift that the proposal is about wouldn't be a fix.
    if that_day.any(other => plan.edits.any(one => one.id == other.id)) { continue }
    if @rest_on(plan, goal, RestDay { date, shifts: that_day, covered_by: none }) is some(found) {
      return found
    }
  }

  none
}

// The office's date at that minute, and the shifts that the person would start on it.
fn Search.day_of(self, plan: Plan, person: Str, minute: Minute) -> (time.Date, List<ShiftView>) {
  zone = @tables.zone()
  date = zone.to_local(clock.moment_of(minute)).date
  nearby = plan.after.shifts_of_near(person, minute - two_days, minute + two_days)
  that_day = nearby.filter_map(((id, shift)) => {
    if zone.to_local(clock.moment_of(shift.start)).date == date { shift.view(id) } else { none }
  })

  (date, that_day)
}

fn Search.is_free_on(self, plan: Plan, day: RestDay) -> Bool {
  given_up = day.shifts.first() else panic("a rest day takes the place of a shift")
  (_, that_day) = @day_of(plan, given_up.forecaster, given_up.start.minute)
  that_day.is_empty()
}

// If the desk needs those shifts, a colleague has to take them. Those who are already in the
// proposal are asked first.
fn Search.rest_on(self, plan: Plan, goal: Goal, day: RestDay) -> Plan? {
  claim if result is some(found) { @is_mended(goal, found, plan) }

  rested = try @with_rest(plan, day)
  if not @is_rested(rested, goal.person) { return none }
  if @staffing_problems(rested).is_empty() and @meets(goal, rested, plan) { return rested }

  parties = judge.parties(plan.edits)
  for colleague in @state.forecasters.all().keys().sorted_by(id => not parties.has(id)) {
    covered = @with_rest(plan, day.covered(colleague)) else continue
    if not @staffing_problems(covered).is_empty() { continue }
    if @is_rested(covered, colleague) and @meets(goal, covered, plan) { return covered }
  }

  none
}

fn RestDay.covered(self, colleague: Str) -> RestDay { RestDay { ..self, covered_by: colleague } }

fn Search.with_rest(self, plan: Plan, day: RestDay) -> Plan? {
  more = day.shifts.map(shift => {
    if day.covered_by is some(to) {
      Change.give(Give { shift: shift.id, to })
    } else {
      :drop(Drop { shift: shift.id })
    }
  })

  @draft(plan.changes + more, plan.fixes + [:rest_day(day)])
}
