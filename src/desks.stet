// The routes for forecasting desks.
import error
import json { Json }
import server/http { Request, Response, SignedIn, Staff }
import server/verbs { Verbs }
import ./access
import ./clock { minutes_per_day }
import ./cover
import ./problems { Gap }
import ./state { database, Desk, DeskCode, HandoverMinutes }

pub fn add_routes(edit router: http.Router<Text>) {
  router.read("GET /desks", list)
  router.write("PUT /desks/:code", put)
  router.read("GET /desks/:code/gaps", list_gaps)
}

data DeskForm is Json { handover_minutes: HandoverMinutes }
data DeskView is Json { code: Text, handover_minutes: Int }
data DeskList is Json { desks: List<DeskView> }

fn list(caller: SignedIn<Text>, request: Request) -> DeskList {
  database.read(request, state => {
    _ = access.viewer(state, caller)
    desks = state.desks.all().map(row => {
      DeskView { code: row.key(), handover_minutes: row.value().handover_minutes }
    })

    DeskList { desks }
  })
}

fn put(manager: Staff<Text>, request: Request, code: DeskCode, form: DeskForm) -> Response {
  database.write(request, manager, (state, tx) => {
    var after = copy state
    after.desks.put(code, Desk { handover_minutes: form.handover_minutes })
    lost = cover.lost_at(state, after, code, clock.minute_of(tx.now))
    if not lost.is_empty() { return problems.refuse(lost) }
    state = after
    http.json_of(200, DeskView { code, handover_minutes: form.handover_minutes })
  })
}

type Days = Int where 1 <= it <= 731
data Ahead is http.Query { days: Days = 14 }
data GapList is Json { gaps: List<Gap> }

// Lists the times ahead that the manager still has to roster.
fn list_gaps(caller: SignedIn<Text>, request: Request, code: DeskCode, ahead: Ahead) -> GapList {
  now = clock.minute_of(Clock.now())
  database.read(request, state => {
    _ = access.viewer(state, caller)
    _ = error.found(state.desks.get(code))
    GapList { gaps: cover.gaps(state, code, now, now + ahead.days * minutes_per_day) }
  })
}
