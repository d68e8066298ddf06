// The routes for proposing swaps and extra shifts, and for answering a proposal.
import error
import json { Json }
import server/http { Request, Response, SignedIn }
import server/verbs { Verbs }
import ./access
import ./assessments { ProposalForm }
import ./changes
import ./clock
import ./consent { Proposal, Status }
import ./problems
import ./shifts { EditView }
import ./state { database, State }

pub fn add_routes(edit router: http.Router<Text>) {
  router.read("GET /proposals", list)
  router.read("GET /proposals/:id", show)
  router.write("POST /proposals", propose)
  router.write("POST /proposals/:id/consent", agree)
  router.write("POST /proposals/:id/decline", decline)
}

data ProposalView is Json {
  id: Text,
  status: Status,
  proposer: Text,
  made_at: Moment,
  edits: List<EditView>,
  parties: List<Text>,
  consents: List<Text>,
  outdated: Bool,
}

fn view(state: State, id: Str, proposal: Proposal) -> ProposalView {
  ProposalView {
    id,
    status: proposal.status,
    proposer: proposal.proposer,
    made_at: proposal.made_at,
    edits: proposal.edits.map(one => one.view()),
    parties: proposal.parties(),
    consents: proposal.consents,
    outdated: proposal.status is :pending and proposal.is_outdated(state),
  }
}

const page_size = 100

data Wanted is http.Query { status: Status?, cursor: Text = "" }

data ProposalPage { proposals: List<ProposalView>, next: Text? }
ProposalPage is Json { writes_null = true }

// The newest come first.
fn list(caller: SignedIn<Text>, request: Request, wanted: Wanted) -> ProposalPage {
  database.read(request, state => {
    page = if access.viewer(state, caller).only_party() is some(person) {
      rows = state.proposals.all_with_key(it => it.party, person).reversed()
      rows.page(wanted.cursor, page_size, (id, proposal) => wanted.view(state, id, proposal))
    } else {
      rows = state.proposals.all().reversed()
      rows.page(wanted.cursor, page_size, (id, proposal) => wanted.view(state, id, proposal))
    }

    ProposalPage { proposals: page.items, next: page.next }
  })
}

fn Wanted.view(self, state: State, id: Str, proposal: Proposal) -> ProposalView? {
  if @status is none or @status == proposal.status { view(state, id, proposal) } else { none }
}

fn show(caller: SignedIn<Text>, request: Request, id: Str) -> ProposalView {
  database.read(request, state => {
    viewer = access.viewer(state, caller)
    proposal = error.found(state.proposals.get(id))
    if not viewer.may_see_proposal(proposal.parties()) { fail error.not_found() }
    view(state, id, proposal)
  })
}

fn show_saved(status: http.Success, state: State, id: Str) -> Response {
  saved = state.proposals.get(id) else panic("it has just been saved")
  http.json_of(status, view(state, id, saved))
}

const most_per_day = 200

// Proposing counts as consenting, so an extra shift that passes is confirmed at once.
fn propose(caller: SignedIn<Text>, request: Request, form: ProposalForm) -> Response {
  response = database.write(request, caller, (state, tx) => {
    access.require_forecaster(state, tx.user_id)
    recent =
      state.proposals.all_by(it => it.proposer).under(tx.user_id).after((tx.user_id, tx.now - 24h))
    if recent.count() >= most_per_day {
      fail error.new(429, "you've made 200 proposals in a day", code: "too_many_proposals")
    }

    (id, now) = (tx.new_id(), clock.minute_of(tx.now))
    if state.proposals.has(id) { panic("a new id is never in use") }
    edits = changes.resolve(state, form.changes, id, now)
    proposal = Proposal {
      proposer: tx.user_id,
      made_at: tx.now,
      changes: form.changes,
      edits,
      revision: state.revision,
    }

    if not proposal.parties().has(tx.user_id) { fail access.not_a_party() }

    found = consent.agree(edit state, id, proposal, tx.user_id, now)
    if found.is_empty() { show_saved(201, state, id) } else { problems.refuse(found) }
  })

  assessments.explain(response, caller, request, form.changes)
}

fn agree(caller: SignedIn<Text>, request: Request, id: Str) -> Response {
  response = database.write(request, caller, (state, tx) => {
    proposal = access.proposal_to_answer(state, tx.user_id, id)
    found = consent.agree(edit state, id, proposal, tx.user_id, clock.minute_of(tx.now))
    if found.is_empty() { show_saved(200, state, id) } else { problems.refuse(found) }
  })

  proposal = database.state().proposals.get(id) else panic("proposals are never removed")
  assessments.explain_consent(response, caller, request, id, proposal)
}

fn decline(caller: SignedIn<Text>, request: Request, id: Str) -> Response {
  database.write(request, caller, (state, tx) => {
    consent.decline(edit state, id, access.proposal_to_answer(state, tx.user_id, id))
    show_saved(200, state, id)
  })
}
