// The stored data. The rules that every change to it follows are in rules.stet.
part rules

import server/saved_state { Tx }
import server/store
import ./clock { Minute }
import ./consent { Proposal }
import ./cover
import ./judge
import ./periods { longest_period, Period }
import ./scoring { Tables }
import ./shifts { Edit, longest_shift, Shift }
import ./sleep { Habits }
import ./staffing

// The role of an account that runs the office, and the one that server/members gives everyone else.
pub const manager_role = 1
pub const ordinary_role = 0

const code_bytes = ascii_set("abcdefghijklmnopqrstuvwxyz0123456789-")

pub type DeskCode = Text
  where 1 <= it.size <= 40 and it.bytes.all(byte => code_bytes.has(byte)),
    "must be 1 to 40 lower-case letters, digits or hyphens"

pub type HandoverMinutes = Int where 0 <= it <= 240
pub data Desk { handover_minutes: HandoverMinutes }

pub data Forecaster {
  name: Text,
  desks: List<Text>,     // the desks that they're qualified for
  enrolled_in: Int = 0,  // a revision of the State
}

pub data ShiftIndexes {
  start: store.Index<Int>,
  forecaster: store.Index<(Text, Int)>,
  desk: store.Index<(Text, Int)>,
}

pub ShiftIndexes is store.Indexes<Text, Shift> {
  fn add_keys(edit self, _id: Text, shift: Shift) {
    @start.add(shift.start)
    @forecaster.add((shift.forecaster, shift.start))
    @desk.add((shift.desk, shift.start))
  }
}

pub data ProposalIndexes { proposer: store.Index<(Text, Moment)>, party: store.Index<Text> }

pub ProposalIndexes is store.Indexes<Text, Proposal> {
  fn add_keys(edit self, _id: Text, proposal: Proposal) {
    @proposer.add((proposal.proposer, proposal.made_at))
    for person in proposal.parties() { @party.add(person) }
  }
}

pub data PeriodIndexes { start: store.Index<Int>, forecaster_and_end: store.Index<(Text, Int)> }

pub PeriodIndexes is store.Indexes<Text, Period> {
  fn add_keys(edit self, _id: Text, period: Period) {
    @start.add(period.from)
    @forecaster_and_end.add((period.forecaster, period.to))
  }
}

pub type State {
  pub desks: store.Table<Text, Desk> = store.Table(),              // by code
  pub forecasters: store.Table<Text, Forecaster> = store.Table(),  // by account id
  pub habits: store.Table<Text, Habits> = store.Table(),           // by account id
  pub shifts: store.Table<Text, Shift, store.InMemory, ShiftIndexes> = store.Table(),
  pub proposals: store.Table<Text, Proposal, store.InMemory, ProposalIndexes> = store.Table(),
  pub away: store.Table<Text, Period, store.InMemory, PeriodIndexes> = store.Table(),
  pub scoring: Tables? = none,  // Nothing is judged until the manager has set these.

  // This goes up when shifts change or someone is enrolled. A proposal keeps the revision that it
  // was made at, so it can be outdated for good without being rewritten, however many there are.
  pub revision: Int = 0,
  pub shift_revisions: store.Table<Text, Int> = store.Table(),  // when each shift last changed
}

pub State is store.Tables

pub const database = saved_state.Database<State>.new()

pub fn State.is_qualified(self, forecaster: Str, desk: Str) -> Bool {
  @forecasters.get(forecaster) is some(found) and found.desks.has(desk)
}

// All of a forecaster's shifts, with their ids, in order of their starts.
pub fn State.shifts_of(self, forecaster: Str) -> List<(Text, Shift)> {
  claim every found in result {
    @shifts.row(found.0) == found.1 and found.1.forecaster == forecaster
  }

  claim every id: Text {
    if @shifts.row(id) is some(shift) and shift.forecaster == forecaster { result.has((id, shift)) }
  }

  claim every i in 1..result.size { result[i - 1].1.start <= result[i].1.start }

  @shifts.all_by(it => it.forecaster).under(forecaster).to_list()
}

// The forecaster's shifts that may reach into the time between `from` and `to`.
pub fn State.shifts_of_near(self, forecaster: Str, from: Int, to: Int) -> List<(Text, Shift)> {
  claim every found in result {
    @shifts.row(found.0) == found.1 and found.1.forecaster == forecaster
  }

  claim every id: Text {
    if @shifts.row(id) is some(shift)
        and shift.forecaster == forecaster
        and shift.start < to
        and from < shift.end {
      result.has((id, shift))
    }
  }

  rows = @shifts.all_by(it => it.forecaster)
  rows.from((forecaster, from - longest_shift)).before((forecaster, to)).to_list()
}

// The same for a desk's shifts.
pub fn State.shifts_at_near(self, desk: Str, from: Int, to: Int) -> List<(Text, Shift)> {
  claim every found in result { @shifts.row(found.0) == found.1 and found.1.desk == desk }
  claim every id: Text {
    if @shifts.row(id) is some(shift)
        and shift.desk == desk
        and shift.start < to
        and from < shift.end {
      result.has((id, shift))
    }
  }

  @shifts.all_by(it => it.desk).from((desk, from - longest_shift)).before((desk, to)).to_list()
}

// The shifts that start from `first` to `last`, including both.
pub fn State.shifts_starting(self, first: Int, last: Int) -> List<(Text, Shift)> {
  claim every found in result {
    @shifts.row(found.0) == found.1 and first <= found.1.start <= last
  }

  claim every id: Text {
    if @shifts.row(id) is some(shift) and first <= shift.start <= last { result.has((id, shift)) }
  }

  @shifts.all_by(it => it.start).from(first).through(last).to_list()
}

// The forecaster's periods away that may reach into the time between `from` and `to`.
pub fn State.periods_of_near(self, forecaster: Str, from: Int, to: Int) -> List<(Text, Period)> {
  claim every row in result { @away.row(row.0) == row.1 and row.1.forecaster == forecaster }

  claim every id: Text {
    if @away.row(id) is some(period)
        and period.forecaster == forecaster
        and period.from < to
        and from < period.to {
      result.has((id, period))
    }
  }

  rows = @away.all_by(it => it.forecaster_and_end)
  found = rows.after((forecaster, from)).before((forecaster, to + longest_period)).to_list()
  prove every id: Text {
    if @away.row(id) is some(period)
        and period.forecaster == forecaster
        and from < period.to < to + longest_period {
      found.map(row => row.0).has(id)
    }
  }

  found
}

// The State as it would be after the edits. Tables share their rows, so the copy is cheap.
pub fn State.edited(self, edits: [Edit]) -> State {
  var after = copy self
  after.apply(edits)
  after
}

pub fn State.apply(edit self, edits: [Edit]) {
  claim identical(self, State { ..old self, shifts: @shifts })
  claim every id: Text {
    @shifts.row(id) == (old @shifts).row(id)
      or any one in edits { one.id == id and one.after == @shifts.row(id) }
  }

  claim every one in edits {
    any made in edits { made.id == one.id and made.after == @shifts.row(one.id) }
  }

  // Each edit is made, unless a later one is to the same shift.
  claim every i, one in edits {
    @shifts.row(one.id) == one.after or any later in edits[i + 1..] { later.id == one.id }
  }

  for one in edits {
    if one.after is some(shift) { @shifts.put(one.id, shift) } else { @shifts.remove(one.id) }
  }
}

// Makes the edits for real, which outdates the pending proposals about those shifts.
pub fn State.revise(edit self, edits: [Edit]) {
  spec was = old self
  claim identical(self, State {
    ..was.edited(edits),
    revision: @revision,
    shift_revisions: @shift_revisions,
  })

  claim @revision > was.revision
  claim every id: Text {
    if @shifts.row(id) == was.shifts.row(id) {
      @shift_revisions.row(id) == was.shift_revisions.row(id)
    } else {
      @shift_revisions.row(id) == @revision
    }
  }

  earlier = copy @shifts
  @apply(edits)
  @revision += 1
  for one in edits {
    if @shifts.get(one.id) != earlier.get(one.id) { @shift_revisions.put(one.id, @revision) }
  }
}

pub fn State.remove_time_away_of(edit self, forecaster: Str) {
  claim identical(self, State { ..old self, away: @away })
  claim every id: Text {
    was = (old @away).row(id)
    @away.row(id) == if was?.forecaster == forecaster { none } else { was }
  }

  theirs = @away.all_by(it => it.forecaster_and_end).under(forecaster).keys()
  prove every id: Text { theirs.has(id) == (@away.row(id)?.forecaster == forecaster) }
  for done, id in theirs {
    invariant every other: Text {
      @away.row(other) == if theirs[..done].has(other) { none } else { (old @away).row(other) }
    }

    @away.remove(id)
  }
}

// No row has a revision that's still to come, and only those who are enrolled have habits or time
// away.
spec fn State.is_valid(self) -> Bool {
  every id: Text {
    (if @proposals.row(id) is some(proposal) { proposal.revision <= @revision })
      and (if @shift_revisions.row(id) is some(changed_in) { changed_in <= @revision })
      and (if @away.row(id) is some(period) { @forecasters.row(period.forecaster) is not none })
      and (if @forecasters.row(id) is some(forecaster) {
        forecaster.enrolled_in <= @revision
      } else {
        @habits.row(id) is none
      })
  }
}

pub proof fn a_new_office_is_valid() { claim State {}.is_valid() }
