// The route that says what would happen to a proposal, and saves nothing.
import json { Json }
import server/http { Request, SignedIn }
import server/verbs { Verbs }
import ./access { Viewer }
import ./changes { Change }
import ./clock { Minute }
import ./judge
import ./outlook { ScoredView }
import ./problems { Problem }
import ./shifts { Edit, EditView }
import ./state { database, State }

pub fn add_routes(edit router: http.Router<Text>) { router.read("POST /assessments", assess) }

pub const most_changes = 20
pub type ProposedChanges = List<Change> where 1 <= it.size <= most_changes
pub data ProposalForm is Json { changes: ProposedChanges }

data Assessment is Json {
  acceptable: Bool,
  edits: List<EditView>,
  parties: List<Text>,
  problems: List<Problem>,
  outlook: List<ScoredView>,  // until recovery, for the parties whose sleep the viewer may see
}

fn assess(caller: SignedIn<Text>, request: Request, form: ProposalForm) -> Assessment {
  now = clock.minute_of(Clock.now())
  database.read(request, state => {
    viewer = access.viewer(state, caller)
    edits = changes.resolve(state, form.changes, "new", now)
    if not viewer.may_see_proposal(judge.parties(edits)) { fail access.not_a_party() }
    assessment(state, viewer, edits, now)
  })
}

fn assessment(state: State, viewer: Viewer, edits: [Edit], now: Minute) -> Assessment {
  (tables, after, parties) = (outlook.tables_of(state), state.edited(edits), judge.parties(edits))
  problems = judge.problems_with(state, after, edits, tables, now)
  var followed = List<ScoredView>()
  for person in parties {
    if not viewer.may_see_sleep_of(person) { continue }
    roster = outlook.of(after, person, tables) else continue
    for scored in judge.followed(roster, edits, person) { followed.push(scored.view()) }
  }

  Assessment {
    acceptable: problems.is_empty(),
    edits: edits.map(one => one.view()),
    parties,
    problems,
    outlook: followed,
  }
}
