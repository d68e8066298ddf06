// The routes for proposing swaps and extra shifts, and for answering a proposal.
import error
import json { Json }
import server/http { Request, Response, SignedIn }
import server/verbs { Verbs }
import ./access
import ./assessments { ProposedChanges }
import ./changes
import ./clock
import ./consent { Proposal, Status }
import ./problems
import ./shifts { Edit, EditView, ShiftView }
import ./state { database, State }

pub fn add_routes(edit router: http.Router<Text>) {
  router.read("GET /proposals", list)
  router.read("GET /proposals/:id", show)
  router.write("POST /proposals", propose)
  router.write("POST /proposals/:id/consent", agree)
  router.write("POST /proposals/:id/decline", decline)
}

data ProposalView is Json {
  id: Text,
  status: Status,
  proposer: Text,
  made_at: Moment,
  edits: List<EditView>,
  parties: List<Text>,
  consents: List<Text>,
  outdated: Bool,
}

fn view(state: State, id: Str, proposal: Proposal) -> ProposalView {
  ProposalView {
    id,
    status: proposal.status,
    proposer: proposal.proposer,
    made_at: proposal.made_at,
    edits: proposal.edits.map(one => one.view()),
    parties: proposal.parties(),
    consents: proposal.consents,
    outdated: proposal.status is :pending and proposal.is_outdated(state),
  }
}

const page_size = 100

data Wanted is http.Query { status: Status?, cursor: Text = "" }

data ProposalPage { proposals: List<ProposalView>, next: Text? }
ProposalPage is Json { writes_null = true }

// The newest come first.
fn list(caller: SignedIn<Text>, request: Request, wanted: Wanted) -> ProposalPage {
  database.read(request, state => {
    page = if access.viewer(state, caller).only_party() is some(person) {
      rows = state.proposals.all_with_key(it => it.party, person).reversed()
      rows.page(wanted.cursor, page_size, (id, proposal) => wanted.view(state, id, proposal))
    } else {
      rows = state.proposals.all().reversed()
      rows.page(wanted.cursor, page_size, (id, proposal) => wanted.view(state, id, proposal))
    }

    ProposalPage { proposals: page.items, next: page.next }
  })
}

fn Wanted.view(self, state: State, id: Str, proposal: Proposal) -> ProposalView? {
  if @status is none or @status == proposal.status { view(state, id, proposal) } else { none }
}

fn show(caller: SignedIn<Text>, request: Request, id: Str) -> ProposalView {
  database.read(request, state => {
    viewer = access.viewer(state, caller)
    proposal = error.found(state.proposals.get(id))
    if not viewer.may_see_proposal(proposal.parties()) { fail error.not_found() }
    view(state, id, proposal)
  })
}

fn show_saved(status: http.Success, state: State, id: Str) -> Response {
  saved = state.proposals.get(id) else panic("it has just been saved")
  http.json_of(status, view(state, id, saved))
}

const most_per_day = 200

type SeenEdit = EditView
  where it.before is not none or it.after is not none, "must have a before or an after"

// A null for `edits` is refused, or a client that had lost them would agree to whatever there is.
pub data ProposalForm { changes: ProposedChanges, edits: List<SeenEdit>? = none }
pub ProposalForm is Json { null_is_none = false }

// Proposing counts as consenting, so an extra shift that passes is confirmed at once.
fn propose(caller: SignedIn<Text>, request: Request, form: ProposalForm) -> Response {
  response = database.write(request, caller, (state, tx) => {
    access.require_forecaster(state, tx.user_id)
    recent =
      state.proposals.all_by(it => it.proposer).under(tx.user_id).after((tx.user_id, tx.now - 24h))
    if recent.count() >= most_per_day {
      fail error.new(429, "you've made 200 proposals in a day", code: "too_many_proposals")
    }

    (id, now) = (tx.new_id(), clock.minute_of(tx.now))
    if state.proposals.has(id) { panic("a new id is never in use") }
    proposal = draw_up(state, id, form, tx.user_id, tx.now)
    found = consent.agree(edit state, id, proposal, tx.user_id, now)
    if found.is_empty() { show_saved(201, state, id) } else { problems.refuse(found) }
  })

  assessments.explain(response, caller, request, :proposal(form.changes, form.edits))
}

// The proposal that the form comes to, which has yet to be judged.
fn draw_up(state: State, id: Str, form: ProposalForm, proposer: Str, made_at: Moment) -> Proposal {
  // It starts from the roster as it is.
  claim if succeeds {
    result.revision == state.revision
      and every one in result.edits { one.before == state.shifts.row(one.id) }
  }

  // Someone who sends the edits that they saw agrees to each of those, and to no other.
  claim if succeeds and form.edits is some(seen) {
    (every one in result.edits {
      any shown in seen { describes(shown, one) }
    })
      and every shown in seen {
        any one in result.edits { describes(shown, one) }
      }
  }

  edits = changes.resolve(state, form.changes, id, clock.minute_of(made_at))
  proposal = Proposal { proposer, made_at, changes: form.changes, edits, revision: state.revision }
  if not proposal.parties().has(proposer) { fail access.not_a_party() }
  if form.edits is some(seen) and not shifts.are_same_edits(seen, edits.map(one => one.view())) {
    fail error.conflict("those changes don't come to those edits now", code: "outdated")
  }

  proposal
}

spec fn describes(shown: EditView, one: Edit) -> Bool {
  if one.before is none {
    shown.before is none
      and shown.after.map(shift => ShiftView { ..shift, id: one.id }) == one.view().after
  } else {
    shown == one.view()
  }
}

fn agree(caller: SignedIn<Text>, request: Request, id: Str) -> Response {
  response = database.write(request, caller, (state, tx) => {
    proposal = access.proposal_to_answer(state, tx.user_id, id)
    found = consent.agree(edit state, id, proposal, tx.user_id, clock.minute_of(tx.now))
    if found.is_empty() { show_saved(200, state, id) } else { problems.refuse(found) }
  })

  proposal = database.state().proposals.get(id) else panic("proposals are never removed")
  assessments.explain(response, caller, request, :consent(id, proposal))
}

fn decline(caller: SignedIn<Text>, request: Request, id: Str) -> Response {
  database.write(request, caller, (state, tx) => {
    consent.decline(edit state, id, access.proposal_to_answer(state, tx.user_id, id))
    show_saved(200, state, id)
  })
}
