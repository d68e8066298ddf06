// A proposal, and the steps by which it's confirmed or declined.
import error
import json { Json }
import ./changes { Change }
import ./clock { Minute }
import ./judge
import ./outlook
import ./problems { Problem }
import ./shifts { Edit, Shift }
import ./staffing
import ./state { State }

pub type Status = pending | confirmed | declined
pub Status is Json

// People consent to `edits`, which never change. `changes` is what the proposer wrote.
pub data Proposal {
  proposer: Text,
  made_at: Moment,
  changes: List<Change>,
  edits: List<Edit>,
  consents: List<Text> = [],
  status: Status = :pending,
  revision: Int = 0,  // the State's, when it was proposed
}

pub fn Proposal.parties(self) -> List<Text> { judge.parties(@edits) }

pub fn Proposal.has_every_consent(self) -> Bool {
  // Whoever has one of the shifts now, or would have it afterward, has agreed.
  claim result == every one in @edits {
    (if one.before is some(shift) { @consents.has(shift.forecaster) })
      and (if one.after is some(shift) { @consents.has(shift.forecaster) })
  }

  @parties().all(person => @consents.has(person))
}

// Whether one of its shifts has changed, or one of its parties has been removed, since it was
// proposed. Shifts are compared too, since data from earlier releases has changes with no revision.
pub fn Proposal.is_outdated(self, state: State) -> Bool {
  @edits.any(one => {
    state.shifts.get(one.id) != one.before
      or (state.shift_revisions.get(one.id) is some(changed_in) and changed_in > @revision)
      or @has_lost_holder(state, one.before)
      or @has_lost_holder(state, one.after)
  })
}

fn Proposal.has_lost_holder(self, state: State, shift: Shift?) -> Bool {
  held = shift else return false
  holder = state.forecasters.get(held.forecaster) else return true
  holder.enrolled_in > @revision
}

// Whether one of its shifts changes, or one of its parties is removed, from `before` to `after`.
spec fn Proposal.is_disturbed(self, before: State, after: State) -> Bool {
  any one in @edits {
    after.shifts.row(one.id) != before.shifts.row(one.id)
      or (one.before is some(shift) and is_removed(shift.forecaster, before, after))
      or (one.after is some(shift) and is_removed(shift.forecaster, before, after))
  }
}

spec fn is_removed(person: Str, before: State, after: State) -> Bool {
  before.forecasters.row(person) is not none and after.forecasters.row(person) is none
}

// A proposal that's still pending is outdated if it already was, or has just been disturbed, and
// not otherwise. So a new one never is.
pub spec fn outdates_exactly(before: State, after: State) -> Bool {
  every id: Text {
    if after.proposals.row(id) is some(open) and open.status is :pending {
      open.is_outdated(after)
        == (before.proposals.row(id) is some(was)
          and (was.is_outdated(before) or was.is_disturbed(before, after)))
    }
  }
}

fn Proposal.require_pending(self) {
  if @status is not :pending {
    fail error.conflict("it has already been decided", code: "closed")
  }
}

// Saves the proposal with this person's consent, and makes its edits if theirs was the last one
// needed. It's judged afresh each time, since rosters, habits and tables change while it waits.
// Returns the reasons to refuse it, and saves nothing if there are any.
pub fn agree(
  edit state: State,
  id: Str,
  take proposal: Proposal,
  person: Str,
  now: Minute,
) -> List<Problem> {
  spec was = old state
  spec offer = old proposal

  // An open proposal that's new or up to date is accepted, unless the judge objects.
  claim if offer.status is :pending
      and (was.proposals.row(id) is none or not offer.is_outdated(was))
      and was.scoring is some(tables) {
    succeeds
      and result.is_empty()
        == judge.is_acceptable(was, was.edited(offer.edits), offer.edits, tables, now)
  } else {
    fails
  }

  // Their consent is saved, and the last one confirms it.
  claim if succeeds and result.is_empty() {
    state.proposals.row(id) is some(saved)
      and saved.edits == offer.edits
      and saved.consents.has(person)
      and (every earlier in offer.consents { saved.consents.has(earlier) })
      and (saved.status is :confirmed) == saved.has_every_consent()
      and identical(
        State { ..state, proposals: was.proposals },
        if saved.status is :confirmed {
          State {
            ..was.edited(offer.edits),
            revision: state.revision,
            shift_revisions: state.shift_revisions,
          }
        } else {
          was
        },
      )
  } else {
    identical(state, was)
  }

  // What the judge found still holds of the State that's saved.
  claim if succeeds and result.is_empty() and state.proposals.row(id)?.status == :confirmed {
    every one in offer.edits { staffing.keeps_cover(was, state, one, now) }
  }

  claim if succeeds and result.is_empty() {
    state.proposals.differs_only_at(was.proposals, id)
      and state.proposals.row(id)?.revision == offer.revision
      and every person_in_it in offer.parties() { was.habits.row(person_in_it) is not none }
  }

  proposal.require_pending()

  // If a new proposal names someone who has left, that's for the judge to refuse.
  if state.proposals.has(id) and proposal.is_outdated(state) {
    fail error.conflict(
      "one of its shifts has changed, or a party has been removed, since it was proposed",
      code: "outdated",
    )
  }

  after = state.edited(proposal.edits)
  found = judge.problems_with(state, after, proposal.edits, outlook.tables_of(state), now)
  if not found.is_empty() { return found }

  proposal.consents.push_unique(person)
  if proposal.has_every_consent() {
    proposal.status = :confirmed
    state.revise(proposal.edits)
  }

  state.proposals.put(id, proposal)
  []
}

// Any party may do this until it's confirmed, even one who had agreed.
pub fn decline(edit state: State, id: Str, take proposal: Proposal) {
  proposal.require_pending()
  proposal.status = :declined
  state.proposals.put(id, proposal)
}
