// The route that says what would happen to a proposal, and saves nothing.
import json { Json }
import server/http { Request, SignedIn }
import server/verbs { Verbs }
import ./access { Viewer }
import ./changes { Change, most_proposed }
import ./clock { Minute }
import ./judge
import ./outlook { ScoredView }
import ./problems { Problem }
import ./remedies { Suggestion }
import ./shifts { EditView }
import ./state { database, State }

pub fn add_routes(edit router: http.Router<Text>) { router.read("POST /assessments", assess) }

pub type ProposedChanges = List<Change> where 1 <= it.size <= most_proposed
pub data ProposalForm is Json { changes: ProposedChanges }

data Assessment is Json {
  acceptable: Bool,
  edits: List<EditView>,
  parties: List<Text>,
  problems: List<Problem>,
  suggestions: List<Suggestion>,
  outlook: List<ScoredView>,  // until recovery, for the parties whose sleep the viewer may see
}

fn assess(caller: SignedIn<Text>, request: Request, form: ProposalForm) -> Assessment {
  now = clock.minute_of(Clock.now())
  database.read(
    request,
    state => assessment(state, access.viewer(state, caller), form.changes, now),
  )
}

fn assessment(state: State, viewer: Viewer, proposed: [Change], now: Minute) -> Assessment {
  edits = changes.resolve(state, proposed, changes.unsaved_batch, now)
  parties = judge.parties(edits)
  if not viewer.may_see_proposal(parties) { fail access.not_a_party() }

  (tables, after) = (outlook.tables_of(state), state.edited(edits))
  problems = judge.problems_with(state, after, edits, tables, now)
  var followed = List<ScoredView>()
  for person in parties {
    if not viewer.may_see_sleep_of(person) { continue }
    roster = outlook.of(after, person, tables) else continue
    for scored in judge.followed(roster, edits, person) { followed.push(scored.view()) }
  }

  Assessment {
    acceptable: problems.is_empty(),
    edits: edits.map(one => one.view()),
    parties,
    problems,
    suggestions: remedies.suggest(state, proposed, tables, now),
    outlook: followed,
  }
}
