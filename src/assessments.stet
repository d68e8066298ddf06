// Says what would happen to a proposal, and what would mend it. Nothing here saves anything.
import error
import json { Json }
import server/http { Request, Response, SignedIn }
import server/verbs { Verbs }
import ./access { Viewer }
import ./changes { Change, most_proposed }
import ./clock { Minute }
import ./consent { Proposal }
import ./judge
import ./outlook { ScoredView }
import ./problems { Overrun, Problem }
import ./remedies { Suggestion }
import ./scoring { Tables }
import ./shifts { Edit, EditView }
import ./state { database, State }

pub fn add_routes(edit router: http.Router<Text>) { router.read("POST /assessments", assess) }

pub type ProposedChanges = List<Change> where 1 <= it.size <= most_proposed
data AssessmentForm is Json { changes: ProposedChanges }

data Assessment is Json {
  error: Text? = none,
  acceptable: Bool,
  edits: List<EditView>,
  parties: List<Text>,
  problems: List<Problem>,
  suggestions: List<Suggestion>,
  outlook: List<ScoredView>,  // until recovery, for the parties whose sleep the viewer may see
}

fn assess(caller: SignedIn<Text>, request: Request, form: AssessmentForm) -> Assessment {
  assess_now(caller, request, form.changes, changes.unsaved_batch)
}

// Adds suggestions to the response of a write that the judge refused. The search for them comes
// after the write, so that other writers don't wait for it.
pub fn explain(
  take response: Response,
  caller: SignedIn<Text>,
  request: Request,
  proposed: [Change],
  seen: [EditView]?,
) -> Response {
  found =
    assess_refused(response, caller, request, proposed, changes.unsaved_batch) else return response

  // The roster may have changed since the write, and the proposer only asked about what they saw.
  if seen is some(edits) and not shifts.are_same_edits(edits, found.edits) { return response }
  found.refusal()
}

// The same for a refused consent, which is about the edits that the parties were shown.
pub fn explain_consent(
  take response: Response,
  caller: SignedIn<Text>,
  request: Request,
  id: Str,
  proposal: Proposal,
) -> Response {
  found = assess_refused(response, caller, request, proposal.changes, id) else return response

  // A change that did nothing when it was proposed may do something by now, and nobody has seen it.
  if found.edits != proposal.edits.map(one => one.view()) { return response }
  found.refusal()
}

// It's none if the write wasn't refused, or if the roster has changed since, so that the plain
// refusal is all that there is to say.
fn assess_refused(
  response: Response,
  caller: SignedIn<Text>,
  request: Request,
  proposed: [Change],
  batch: Str,
) -> Assessment? {
  if response.status != problems.refused_status { return none }
  found = assess_now(caller, request, proposed, batch) catch error.Error { status: 400..=409, .. } {
    return none
  }

  if found.acceptable { none } else { found }
}

fn Assessment.refusal(self) -> Response {
  http.json(problems.refused_status, json.encode(Assessment {
    ..self,
    error: problems.refused_code,
  }))
}

fn assess_now(
  caller: SignedIn<Text>,
  request: Request,
  proposed: [Change],
  batch: Str,
) -> Assessment {
  now = clock.minute_of(Clock.now())
  database.read(
    request,
    state => assessment(state, access.viewer(state, caller), proposed, batch, now),
  )
}

fn assessment(
  state: State,
  viewer: Viewer,
  proposed: [Change],
  batch: Str,
  now: Minute,
) -> Assessment {
  // It has no score and no sleep but the viewer's own, unless they're the manager.
  claim if succeeds and not viewer.is_manager {
    (every shown in result.outlook { shown.shift.forecaster == viewer.id })
      and every problem in result.problems {
        if problem.scored_person() is some(person) { person == viewer.id }
      }
  }

  edits = changes.resolve(state, proposed, batch, now)
  parties = judge.parties(edits)
  if not viewer.may_see_proposal(parties) { fail access.not_a_party() }

  tables = outlook.tables_of(state)
  found = verdict(state, viewer, edits, tables, now)
  Assessment {
    acceptable: found.problems.is_empty(),
    edits: edits.map(one => one.view()),
    parties,
    problems: found.problems,
    suggestions: remedies.suggest(state, proposed, batch, tables, now),
    outlook: found.outlook,
  }
}

pub data Verdict { problems: List<Problem>, outlook: List<ScoredView> }

// What the judge says of the edits, with as much of the parties' sleep as the viewer may see.
pub fn verdict(
  state: State,
  viewer: Viewer,
  edits: [Edit],
  tables: Tables,
  now: Minute,
) -> Verdict {
  claim result.problems.is_empty()
    == judge.is_acceptable(state, state.edited(edits), edits, tables, now)
  claim if not viewer.is_manager {
    (every shown in result.outlook { shown.shift.forecaster == viewer.id })
      and every problem in result.problems {
        if problem.scored_person() is some(person) { person == viewer.id }
      }
  }

  after = state.edited(edits)
  found = judge.problems_with(state, after, edits, tables, now)
  var followed = List<ScoredView>()
  for person in judge.parties(edits) {
    if not viewer.may_see_sleep_of(person) { continue }
    roster = outlook.of(after, person, tables) else continue
    for scored in judge.followed(roster, edits, person) { followed.push(scored.view()) }
  }

  Verdict { problems: found.map(problem => with_score(problem, followed)), outlook: followed }
}

// Adds the score of a shift that's too tiring, if it's among those that the viewer is shown.
fn with_score(problem: Problem, shown: [ScoredView]) -> Problem {
  :too_tiring(overrun) = problem else return problem
  :too_tiring(Overrun {
    ..overrun,
    score: shown.first_where(one => one.shift == overrun.shift)?.score,
  })
}
