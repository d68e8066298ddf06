// Says what would happen to a proposal, and what would mend it. Nothing here saves anything.
import error
import json { Json }
import server/http { Request, Response, SignedIn }
import server/verbs { Verbs }
import ./access { Viewer }
import ./changes { Change, most_proposed }
import ./clock { Minute }
import ./judge
import ./outlook { ScoredView }
import ./problems { Overrun, Problem }
import ./remedies { Suggestion }
import ./shifts { EditView }
import ./state { database, State }

pub fn add_routes(edit router: http.Router<Text>) { router.read("POST /assessments", assess) }

pub type ProposedChanges = List<Change> where 1 <= it.size <= most_proposed
pub data ProposalForm is Json { changes: ProposedChanges }

data Assessment is Json {
  error: Text? = none,
  acceptable: Bool,
  edits: List<EditView>,
  parties: List<Text>,
  problems: List<Problem>,
  suggestions: List<Suggestion>,
  outlook: List<ScoredView>,  // until recovery, for the parties whose sleep the viewer may see
}

fn assess(caller: SignedIn<Text>, request: Request, form: ProposalForm) -> Assessment {
  assess_now(caller, request, form.changes)
}

// Adds suggestions to the response of a write that the judge refused. The search for them comes
// after the write, so that other writers don't wait for it.
pub fn explain(
  take response: Response,
  caller: SignedIn<Text>,
  request: Request,
  proposed: [Change],
) -> Response {
  if response.status != problems.refused_status { return response }

  // If the roster has changed in between, the plain refusal is all that there is to say.
  found = assess_now(caller, request, proposed) catch error.Error { status: 400..=409, .. } {
    return response
  }

  if found.acceptable { return response }
  http.json(problems.refused_status, json.encode(Assessment {
    ..found,
    error: problems.refused_code,
  }))
}

fn assess_now(caller: SignedIn<Text>, request: Request, proposed: [Change]) -> Assessment {
  now = clock.minute_of(Clock.now())
  database.read(request, state => assessment(state, access.viewer(state, caller), proposed, now))
}

fn assessment(state: State, viewer: Viewer, proposed: [Change], now: Minute) -> Assessment {
  // It has no score and no sleep but the viewer's own, unless they're the manager.
  claim if succeeds and not viewer.is_manager {
    (every shown in result.outlook { shown.shift.forecaster == viewer.id })
      and every problem in result.problems {
        if problem.scored_person() is some(person) { person == viewer.id }
      }
  }

  edits = changes.resolve(state, proposed, changes.unsaved_batch, now)
  parties = judge.parties(edits)
  if not viewer.may_see_proposal(parties) { fail access.not_a_party() }

  (tables, after) = (outlook.tables_of(state), state.edited(edits))
  found = judge.problems_with(state, after, edits, tables, now)
  var followed = List<ScoredView>()
  for person in parties {
    if not viewer.may_see_sleep_of(person) { continue }
    roster = outlook.of(after, person, tables) else continue
    for scored in judge.followed(roster, edits, person) { followed.push(scored.view()) }
  }

  Assessment {
    acceptable: found.is_empty(),
    edits: edits.map(one => one.view()),
    parties,
    problems: found.map(problem => with_score(problem, followed)),
    suggestions: remedies.suggest(state, proposed, tables, now),
    outlook: followed,
  }
}

// Adds the score of a shift that's too tiring, if it's among those that the viewer is shown.
fn with_score(problem: Problem, shown: [ScoredView]) -> Problem {
  :too_tiring(overrun) = problem else return problem
  :too_tiring(Overrun {
    ..overrun,
    score: shown.first_where(one => one.shift == overrun.shift)?.score,
  })
}
