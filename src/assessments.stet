// Says what would happen to a proposal, and what would mend it. Nothing here saves anything.
import error
import json { Json }
import server/http { Request, Response, SignedIn }
import server/verbs { Verbs }
import ./access { Viewer }
import ./changes { Change, most_proposed }
import ./clock { Minute }
import ./consent { Proposal }
import ./judge
import ./outlook { ScoredView }
import ./problems { Overrun, Problem }
import ./remedies { Suggestion }
import ./scoring { Tables }
import ./shifts { Edit, EditView }
import ./state { database, State }

pub fn add_routes(edit router: http.Router<Text>) { router.read("POST /assessments", assess) }

pub type ProposedChanges = List<Change> where 1 <= it.size <= most_proposed
data AssessmentForm is Json { changes: ProposedChanges }

data Assessment is Json {
  error: Text? = none,
  acceptable: Bool,
  edits: List<EditView>,
  parties: List<Text>,
  problems: List<Problem>,
  suggestions: List<Suggestion>,
  outlook: List<ScoredView>,  // until recovery, for the parties whose sleep the viewer may see
}

fn assess(caller: SignedIn<Text>, request: Request, form: AssessmentForm) -> Assessment {
  assess_now(caller, request, form.changes, changes.unsaved_batch)
}

// What a write asked of the judge: to accept a new proposal, or a consent to a saved one.
pub type Attempt =
  | proposal(proposed: [Change], seen: [EditView]?)
  | consent(id: Str, proposal: read Proposal)

// Adds suggestions to the response of a write that the judge refused. The search for them comes
// after the write, so that other writers don't wait for it. The roster may have changed by then,
// and if the attempt would now go another way, the plain refusal is all that there is to say.
pub fn explain(
  take response: Response,
  caller: SignedIn<Text>,
  request: Request,
  attempt: Attempt,
) -> Response {
  if response.status != problems.refused_status { return response }
  found = attempt.assess(caller, request) catch error.Error { status: 400..=409, .. } {
    return response
  }

  if found.acceptable or not attempt.is_about(found.edits) { return response }
  found.refusal()
}

fn Attempt.assess(self, caller: SignedIn<Text>, request: Request) -> Assessment {
  match self {
    :proposal(proposed, _) => assess_now(caller, request, proposed, changes.unsaved_batch)
    :consent(id, proposal) => assess_now(caller, request, proposal.changes, id)
  }
}

// Whether these are still the edits that the caller was agreeing to. The same changes can come to
// others by now, as when one that did nothing at first does something, which nobody has seen.
fn Attempt.is_about(self, edits: [EditView]) -> Bool {
  match self {
    :proposal(_, none) => true

    // A client may send these in any order, and can't know the ids of the shifts that they add.
    :proposal(_, some(seen)) => shifts.are_same_edits(seen, edits)

    // These were saved with their ids and their order, and the reply has to show them as the
    // proposal does.
    :consent(_, proposal) => edits == proposal.edits.map(one => one.view())
  }
}

fn Assessment.refusal(self) -> Response {
  http.json(problems.refused_status, json.encode(Assessment {
    ..self,
    error: problems.refused_code,
  }))
}

fn assess_now(
  caller: SignedIn<Text>,
  request: Request,
  proposed: [Change],
  batch: Str,
) -> Assessment {
  now = clock.minute_of(Clock.now())
  database.read(
    request,
    state => assessment(state, access.viewer(state, caller), proposed, batch, now),
  )
}

fn assessment(
  state: State,
  viewer: Viewer,
  proposed: [Change],
  batch: Str,
  now: Minute,
) -> Assessment {
  // It has no score and no sleep but the viewer's own, unless they're the manager.
  claim if succeeds and not viewer.is_manager {
    (every shown in result.outlook { shown.shift.forecaster == viewer.id })
      and every problem in result.problems {
        if problem.scored_person() is some(person) { person == viewer.id }
      }
  }

  edits = changes.resolve(state, proposed, batch, now)
  parties = judge.parties(edits)
  if not viewer.may_see_proposal(parties) { fail access.not_a_party() }

  tables = outlook.tables_of(state)
  found = verdict(state, viewer, edits, tables, now)
  Assessment {
    acceptable: found.problems.is_empty(),
    edits: edits.map(one => one.view()),
    parties,
    problems: found.problems,
    suggestions: remedies.suggest(state, proposed, batch, tables, now),
    outlook: found.outlook,
  }
}

pub data Verdict { problems: List<Problem>, outlook: List<ScoredView> }

// What the judge says of the edits, with as much of the parties' sleep as the viewer may see.
pub fn verdict(
  state: State,
  viewer: Viewer,
  edits: [Edit],
  tables: Tables,
  now: Minute,
) -> Verdict {
  claim result.problems.is_empty()
    == judge.is_acceptable(state, state.edited(edits), edits, tables, now)
  claim if not viewer.is_manager {
    (every shown in result.outlook { shown.shift.forecaster == viewer.id })
      and every problem in result.problems {
        if problem.scored_person() is some(person) { person == viewer.id }
      }
  }

  after = state.edited(edits)
  found = judge.problems_with(state, after, edits, tables, now)
  var followed = List<ScoredView>()
  for person in judge.parties(edits) {
    if not viewer.may_see_sleep_of(person) { continue }
    roster = outlook.of(after, person, tables) else continue
    for scored in judge.followed(roster, edits, person) { followed.push(scored.view()) }
  }

  Verdict { problems: found.map(problem => with_score(problem, followed)), outlook: followed }
}

// Adds the score of a shift that's too tiring, if it's among those that the viewer is shown.
fn with_score(problem: Problem, shown: [ScoredView]) -> Problem {
  :too_tiring(overrun) = problem else return problem
  :too_tiring(Overrun {
    ..overrun,
    score: shown.first_where(one => one.shift == overrun.shift)?.score,
  })
}
