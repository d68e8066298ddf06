// Who may see what. Anyone can have an account, but only the manager and those whom the manager has
// enrolled belong to the office. A route that's only for the manager takes a `Staff`.
import error
import server/http { SignedIn }
import server/saved_state { Tx }
import ./consent { Proposal }
import ./state { manager_role, State }

// Someone who belongs to the office.
pub check Viewer { pub readonly id: Text, pub readonly is_manager: Bool }

pub fn viewer(state: State, caller: SignedIn<Text>) -> Viewer {
  admit(state, caller.id, caller.role)
}

// The same for whoever a change is made for, which is who `State.rules` goes by.
pub fn writer(state: State, tx: Tx) -> Viewer { admit(state, tx.user_id, tx.role) }

fn admit(state: State, id: Str, role: Int) -> Viewer {
  is_manager = role >= manager_role
  if not is_manager { require_forecaster(state, id) }
  Viewer { id, is_manager }
}

pub fn require_forecaster(state: State, account: Str) {
  if not state.forecasters.has(account) {
    fail error.forbidden("the manager hasn't enrolled you as a forecaster", code: "not_enrolled")
  }
}

// A forecaster's commute, sleeping hours and estimated sleep are for them and the manager alone.
pub fn Viewer.may_see_sleep_of(self, forecaster: Str) -> Bool { @is_manager or @id == forecaster }

pub fn Viewer.require_sleep_of(self, forecaster: Str) {
  if not @may_see_sleep_of(forecaster) {
    fail error.forbidden("only that forecaster and the manager may see this", code: "private")
  }
}

// The office sees a forecaster's time away, but only they and the manager record or delete it.
pub fn Viewer.require_time_away_of(self, forecaster: Str) {
  if not (@is_manager or @id == forecaster) {
    fail error.forbidden("only that forecaster and the manager may do this", code: "not_yours")
  }
}

// The holder is a party to each of a shift's options, so they could assess any of them.
pub fn Viewer.require_options_of(self, holder: Str) {
  if not @may_see_proposal([holder]) { fail not_a_party() }
}

// A proposal is for those whose shifts it changes, and the manager.
pub fn Viewer.may_see_proposal(self, parties: [Text]) -> Bool { @is_manager or parties.has(@id) }

pub fn not_a_party() -> error.Error {
  error.forbidden("none of those shifts is yours, or would be", code: "not_a_party")
}

// The forecaster whose proposals the viewer may list, or none if they may list everyone's.
pub fn Viewer.only_party(self) -> Text? {
  if @is_manager { none } else { @id }
}

// Only a party may answer, and to anyone else it's as if there were no such proposal.
pub fn proposal_to_answer(state: State, account: Str, id: Str) -> Proposal {
  require_forecaster(state, account)
  proposal = error.found(state.proposals.get(id))
  if not proposal.parties().has(account) { fail error.not_found() }
  proposal
}
