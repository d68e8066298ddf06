// The stored data, and the rules that every change to it follows.
import server/saved_state { Tx }
import server/store
import ./clock
import ./consent { Proposal }
import ./cover
import ./judge
import ./periods { longest_period, Period }
import ./scoring { Tables }
import ./shifts { Edit, longest_shift, Shift }
import ./sleep { Habits }
import ./staffing

// The role of an account that runs the office. Everyone else's is 0.
pub const manager_role = 1

const code_bytes = ascii_set("abcdefghijklmnopqrstuvwxyz0123456789-")

pub type DeskCode = Text
  where 1 <= it.size <= 40 and it.bytes.all(byte => code_bytes.has(byte)),
    "must be 1 to 40 lower-case letters, digits or hyphens"

pub type HandoverMinutes = Int where 0 <= it <= 240
pub data Desk { handover_minutes: HandoverMinutes }

pub data Forecaster {
  name: Text,
  desks: List<Text>,     // the desks that they're qualified for
  enrolled_in: Int = 0,  // a revision of the State
}

pub data ShiftIndexes {
  start: store.Index<Int>,
  forecaster: store.Index<(Text, Int)>,
  desk: store.Index<(Text, Int)>,
}

pub ShiftIndexes is store.Indexes<Text, Shift> {
  fn add_keys(edit self, _id: Text, shift: Shift) {
    @start.add(shift.start)
    @forecaster.add((shift.forecaster, shift.start))
    @desk.add((shift.desk, shift.start))
  }
}

pub data ProposalIndexes { proposer: store.Index<(Text, Moment)>, party: store.Index<Text> }

pub ProposalIndexes is store.Indexes<Text, Proposal> {
  fn add_keys(edit self, _id: Text, proposal: Proposal) {
    @proposer.add((proposal.proposer, proposal.made_at))
    for person in proposal.parties() { @party.add(person) }
  }
}

pub data PeriodIndexes { start: store.Index<Int>, forecaster_and_end: store.Index<(Text, Int)> }

pub PeriodIndexes is store.Indexes<Text, Period> {
  fn add_keys(edit self, _id: Text, period: Period) {
    @start.add(period.from)
    @forecaster_and_end.add((period.forecaster, period.to))
  }
}

pub type State {
  pub desks: store.Table<Text, Desk> = store.Table(),              // by code
  pub forecasters: store.Table<Text, Forecaster> = store.Table(),  // by account id
  pub habits: store.Table<Text, Habits> = store.Table(),           // by account id
  pub shifts: store.Table<Text, Shift, store.InMemory, ShiftIndexes> = store.Table(),
  pub proposals: store.Table<Text, Proposal, store.InMemory, ProposalIndexes> = store.Table(),
  pub away: store.Table<Text, Period, store.InMemory, PeriodIndexes> = store.Table(),
  pub scoring: Tables? = none,  // Nothing is judged until the manager has set these.

  // This goes up when shifts change or someone is enrolled. A proposal keeps the revision that it
  // was made at, so it can be outdated for good without being rewritten, however many there are.
  pub revision: Int = 0,
  pub shift_revisions: store.Table<Text, Int> = store.Table(),  // when each shift last changed
}

pub State is store.Tables

pub const database = saved_state.Database<State>.new()

pub fn State.is_qualified(self, forecaster: Str, desk: Str) -> Bool {
  @forecasters.get(forecaster) is some(found) and found.desks.has(desk)
}

// All of a forecaster's shifts, with their ids, in order of their starts.
pub fn State.shifts_of(self, forecaster: Str) -> List<(Text, Shift)> {
  claim every found in result {
    @shifts.row(found.0) == found.1 and found.1.forecaster == forecaster
  }

  claim every id: Text {
    if @shifts.row(id) is some(shift) and shift.forecaster == forecaster { result.has((id, shift)) }
  }

  claim every i in 1..result.size { result[i - 1].1.start <= result[i].1.start }

  @shifts.all_by(it => it.forecaster).under(forecaster).to_list()
}

// The forecaster's shifts that may reach into the time between `from` and `to`.
pub fn State.shifts_of_near(self, forecaster: Str, from: Int, to: Int) -> List<(Text, Shift)> {
  claim every found in result {
    @shifts.row(found.0) == found.1 and found.1.forecaster == forecaster
  }

  claim every id: Text {
    if @shifts.row(id) is some(shift)
        and shift.forecaster == forecaster
        and shift.start < to
        and from < shift.end {
      result.has((id, shift))
    }
  }

  rows = @shifts.all_by(it => it.forecaster)
  rows.from((forecaster, from - longest_shift)).before((forecaster, to)).to_list()
}

// The same for a desk's shifts.
pub fn State.shifts_at_near(self, desk: Str, from: Int, to: Int) -> List<(Text, Shift)> {
  claim every found in result { @shifts.row(found.0) == found.1 and found.1.desk == desk }
  claim every id: Text {
    if @shifts.row(id) is some(shift)
        and shift.desk == desk
        and shift.start < to
        and from < shift.end {
      result.has((id, shift))
    }
  }

  @shifts.all_by(it => it.desk).from((desk, from - longest_shift)).before((desk, to)).to_list()
}

// The shifts that start from `first` to `last`, including both.
pub fn State.shifts_starting(self, first: Int, last: Int) -> List<(Text, Shift)> {
  claim every found in result {
    @shifts.row(found.0) == found.1 and first <= found.1.start <= last
  }

  claim every id: Text {
    if @shifts.row(id) is some(shift) and first <= shift.start <= last { result.has((id, shift)) }
  }

  @shifts.all_by(it => it.start).from(first).through(last).to_list()
}

// The forecaster's periods away that may reach into the time between `from` and `to`.
pub fn State.periods_of_near(self, forecaster: Str, from: Int, to: Int) -> List<(Text, Period)> {
  claim every row in result { @away.row(row.0) == row.1 and row.1.forecaster == forecaster }

  claim every id: Text {
    if @away.row(id) is some(period)
        and period.forecaster == forecaster
        and period.from < to
        and from < period.to {
      result.has((id, period))
    }
  }

  rows = @away.all_by(it => it.forecaster_and_end)
  found = rows.after((forecaster, from)).before((forecaster, to + longest_period)).to_list()
  prove every id: Text {
    if @away.row(id) is some(period)
        and period.forecaster == forecaster
        and from < period.to < to + longest_period {
      found.map(row => row.0).has(id)
    }
  }

  found
}

// The State as it would be after the edits. Tables share their rows, so the copy is cheap.
pub fn State.edited(self, edits: [Edit]) -> State {
  var after = copy self
  after.apply(edits)
  after
}

pub fn State.apply(edit self, edits: [Edit]) {
  claim identical(self, State { ..old self, shifts: @shifts })
  claim every id: Text {
    @shifts.row(id) == (old @shifts).row(id)
      or any one in edits { one.id == id and one.after == @shifts.row(id) }
  }

  claim every one in edits {
    any made in edits { made.id == one.id and made.after == @shifts.row(one.id) }
  }

  // Each edit is made, unless a later one is to the same shift.
  claim every i, one in edits {
    @shifts.row(one.id) == one.after or any later in edits[i + 1..] { later.id == one.id }
  }

  for one in edits {
    if one.after is some(shift) { @shifts.put(one.id, shift) } else { @shifts.remove(one.id) }
  }
}

// Makes the edits for real, which outdates the pending proposals about those shifts.
pub fn State.revise(edit self, edits: [Edit]) {
  spec was = old self
  claim identical(self, State {
    ..was.edited(edits),
    revision: @revision,
    shift_revisions: @shift_revisions,
  })

  claim @revision > was.revision
  claim every id: Text {
    if @shifts.row(id) == was.shifts.row(id) {
      @shift_revisions.row(id) == was.shift_revisions.row(id)
    } else {
      @shift_revisions.row(id) == @revision
    }
  }

  earlier = copy @shifts
  @apply(edits)
  @revision += 1
  for one in edits {
    if @shifts.get(one.id) != earlier.get(one.id) { @shift_revisions.put(one.id, @revision) }
  }
}

pub fn State.remove_time_away_of(edit self, forecaster: Str) {
  claim identical(self, State { ..old self, away: @away })
  claim every id: Text {
    was = (old @away).row(id)
    @away.row(id) == if was?.forecaster == forecaster { none } else { was }
  }

  theirs = @away.all_by(it => it.forecaster_and_end).under(forecaster).keys()
  prove every id: Text { theirs.has(id) == (@away.row(id)?.forecaster == forecaster) }
  for done, id in theirs {
    invariant every other: Text {
      @away.row(other) == if theirs[..done].has(other) { none } else { (old @away).row(other) }
    }

    @away.remove(id)
  }
}

// No row has a revision that's still to come, and only those who are enrolled have habits or time
// away.
spec fn State.is_valid(self) -> Bool {
  every id: Text {
    (if @proposals.row(id) is some(proposal) { proposal.revision <= @revision })
      and (if @shift_revisions.row(id) is some(changed_in) { changed_in <= @revision })
      and (if @away.row(id) is some(period) { @forecasters.row(period.forecaster) is not none })
      and (if @forecasters.row(id) is some(forecaster) {
        forecaster.enrolled_in <= @revision
      } else {
        @habits.row(id) is none
      })
  }
}

pub proof fn a_new_office_is_valid() { claim State {}.is_valid() }

// Whether this change confirms a proposal that has exactly this edit.
fn confirms(before: State, after: State, one: Edit) -> Bool {
  not after.proposals.all_changes(before.proposals, (_, _, new) => {
    not (new is some(proposal) and proposal.status is :confirmed and proposal.edits.has(one))
  })
}

// Whether each of these shifts was as its edit expects, and is now as an edit says.
fn are_made(before: State, after: State, edits: [Edit]) -> Bool {
  edits.all(one => {
    before.shifts.get(one.id) == one.before
      and edits.any(made => made.id == one.id and made.after == after.shifts.get(one.id))
  })
}

fn has_started(shift: Shift?, now: Int) -> Bool { shift is some(found) and found.start <= now }

// Who is due to have left home for the shift by now, and when. It's none if nobody is yet.
fn past_departure(state: State, shift: Shift?, now: Int) -> (Text, Int)? {
  held = try shift
  habits = try state.habits.get(held.forecaster)
  left_at = held.start - habits.minutes_to_work
  if left_at <= now { (held.forecaster, left_at) } else { none }
}

pub State is saved_state.Stored {
  keeps_members = true

  // This runs after every change, whichever route made it. If a rule is broken, nothing is saved.
  fn rules(before: State, after: State, edit tx: Tx) {
    // A new table won't compile until it's listed here.
    State {
      desks,
      forecasters,
      habits,
      shifts,
      proposals,
      away,
      scoring,
      revision: _,
      shift_revisions: _,
    } = after

    is_manager = tx.role >= manager_role
    now = clock.minute_of(tx.now)

    manager_sets_desks = desks.all_changes(before.desks, (_, _, _) => is_manager)
    kept_manager_sets_desks = tx.keeps_rule("only the manager changes a desk", manager_sets_desks)
    proved require kept_manager_sets_desks

    manager_scores = is_manager or scoring == before.scoring
    kept_manager_scores = tx.keeps_rule("only the manager sets the scoring tables", manager_scores)
    proved require kept_manager_scores

    manager_enrolls = forecasters.all_changes(before.forecasters, (_, _, _) => is_manager)
    kept_manager_enrolls =
      tx.keeps_rule("only the manager enrolls and qualifies forecasters", manager_enrolls)
    proved require kept_manager_enrolls

    own_habits = habits.all_changes(before.habits, (id, _, new) => {
      if new is none { not forecasters.has(id) } else { id == tx.user_id }
    })

    kept_own_habits = tx.keeps_rule("only a forecaster changes their habits", own_habits)
    proved require kept_own_habits

    own_time_away = away.all_changes(before.away, (_, was, new) => {
      is_manager
        or ((was is none or was?.forecaster == tx.user_id)
          and (new is none or new?.forecaster == tx.user_id))
    })

    kept_own_time_away =
      tx.keeps_rule("only a forecaster or the manager changes their time away", own_time_away)
    proved require kept_own_time_away

    terms_are_fixed = proposals.all_changes(before.proposals, (_, was, new) => {
      if was is some(open) { open.status is :pending and new?.edits == open.edits } else { true }
    })

    kept_terms_are_fixed =
      tx.keeps_rule("a proposal's edits never change, and it's decided once", terms_are_fixed)
    proved require kept_terms_are_fixed

    own_consent = proposals.all_changes(before.proposals, (_, was, new) => {
      proposal = new else return true
      proposal.consents.all(
        person => person == tx.user_id or (was is some(open) and open.consents.has(person))
      )
    })

    kept_own_consent = tx.keeps_rule("nobody consents for someone else", own_consent)
    proved require kept_own_consent

    is_agreed = proposals.all_changes(before.proposals, (_, _, new) => {
      not (new is some(proposal)
        and proposal.status is :confirmed
        and not proposal.has_every_consent())
    })

    kept_is_agreed = tx.keeps_rule("a confirmed proposal has every party's consent", is_agreed)
    proved require kept_is_agreed

    is_up_to_date = proposals.all_changes(before.proposals, (_, was, new) => {
      not (new?.status == :confirmed and was is some(open) and open.is_outdated(before))
    })

    kept_is_up_to_date = tx.keeps_rule("an outdated proposal is never confirmed", is_up_to_date)
    proved require kept_is_up_to_date

    is_still_to_come = shifts.all_changes(before.shifts, (_, was, new) => {
      is_manager or not (has_started(was, now) or has_started(new, now))
    })

    kept_is_still_to_come =
      tx.keeps_rule("only the manager changes or adds a shift that has started", is_still_to_come)
    proved require kept_is_still_to_come

    departures_stand = shifts.all_changes(before.shifts, (_, was, new) => {
      is_manager or past_departure(before, was, now) == past_departure(after, new, now)
    })

    kept_departures =
      tx.keeps_rule("only the manager changes who is due to have left, or when", departures_stand)
    proved require kept_departures

    is_judged = proposals.all_changes(before.proposals, (_, _, new) => {
      proposal = new else return true
      proposal.status is not :confirmed
        or (scoring is some(tables)
          and judge.problems_with(before, after, proposal.edits, tables, now).is_empty())
    })

    kept_is_judged =
      tx.keeps_rule("a confirmed proposal leaves its parties within the limit", is_judged)
    proved require kept_is_judged

    is_authorized = shifts.all_changes(before.shifts, (id, was, new) => {
      is_manager or confirms(before, after, Edit { id, before: was, after: new })
    })

    kept_is_authorized =
      tx.keeps_rule("only the manager or a confirmed proposal changes a shift", is_authorized)
    proved require kept_is_authorized

    is_made_whole = proposals.all_changes(before.proposals, (_, _, new) => {
      proposal = new else return true
      proposal.status is not :confirmed or are_made(before, after, proposal.edits)
    })

    kept_is_made_whole = tx.keeps_rule("every edit of a confirmed proposal is made", is_made_whole)
    proved require kept_is_made_whole

    // This can be broken by saving a shift, or by changing a forecaster.
    is_qualified = shifts.all_changes(before.shifts, (_, _, new) => {
      not (new is some(shift) and staffing.lacks_qualification(after, shift, now))
    })

    stays_qualified = forecasters.all_changes(before.forecasters, (id, _, _) => {
      staffing.unqualified_shifts(after, id, now).is_empty()
    })

    kept_qualified =
      tx.keeps_rule("a forecaster is qualified for their shifts", is_qualified and stays_qualified)
    proved require kept_qualified

    in_one_place = shifts.all_changes(before.shifts, (id, _, new) => {
      not (new is some(shift) and staffing.clash(after, id, shift) is not none)
    })

    kept_in_one_place = tx.keeps_rule("nobody is in two places at once", in_one_place)
    proved require kept_in_one_place

    // This can be broken by saving a shift, or by saving a period.
    shifts_avoid_periods = shifts.all_changes(before.shifts, (_, _, new) => {
      not (new is some(shift) and staffing.is_holder_away(after, shift))
    })

    periods_avoid_shifts = away.all_changes(before.away, (_, _, new) => {
      new is not some(period) or staffing.shifts_during(after, period).is_empty()
    })

    kept_time_away = tx.keeps_rule(
      "nobody is rostered while they're away",
      shifts_avoid_periods and periods_avoid_shifts,
    )
    proved require kept_time_away

    // This can be broken by changing a shift, or a desk's handover. Taking away a qualification
    // that gives cover breaks the rule above.
    shifts_keep_cover = shifts.all_old_rows(
      before.shifts,
      shift => cover.lost_from(before, after, shift, now).is_empty(),
    )
    desks_keep_cover = desks.all_changes(before.desks, (code, _, _) => {
      desks.has(code) and cover.lost_at(before, after, code, now).is_empty()
    })

    kept_cover = tx.keeps_rule("a desk never loses cover", shifts_keep_cover and desks_keep_cover)
    proved require kept_cover

    // Those rules only look at the rows that changed. This proves that they miss no other way to do
    // the same harm.
    if not tx.skips_proof {
      proved require cover.is_never_lost(before, after, now)
      proved require if staffing.is_sound(before, now) { staffing.is_sound(after, now) }
      proved require if before.is_valid() { after.is_valid() }
      proved require if before.is_valid() { consent.outdates_exactly(before, after) }
    }
  }
}
