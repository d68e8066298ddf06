// The routes for forecasting desks.
import json { Json }
import server/http { Request, Response, SignedIn, Staff }
import server/verbs { Verbs }
import ./access
import ./state { database, Desk, DeskCode, HandoverMinutes }

pub fn add_routes(edit router: http.Router<Text>) {
  router.read("GET /desks", list)
  router.write("PUT /desks/:code", put)
}

data DeskForm is Json { handover_minutes: HandoverMinutes }
data DeskView is Json { code: Text, handover_minutes: Int }
data DeskList is Json { desks: List<DeskView> }

fn list(caller: SignedIn<Text>, request: Request) -> DeskList {
  database.read(request, state => {
    _ = access.viewer(state, caller)
    desks = state.desks.all().map(row => {
      DeskView { code: row.key(), handover_minutes: row.value().handover_minutes }
    })

    DeskList { desks }
  })
}

fn put(manager: Staff<Text>, request: Request, code: DeskCode, form: DeskForm) -> Response {
  database.write(request, manager, (state, _) => {
    state.desks.put(code, Desk { handover_minutes: form.handover_minutes })
    http.json_of(200, DeskView { code, handover_minutes: form.handover_minutes })
  })
}
