// The routes for forecasting desks.
import json { Json }
import server/http { Request, Response, Staff }
import server/verbs { Verbs }
import ./state { database, Desk, DeskCode, HandoverMinutes }

pub fn add_routes(edit router: http.Router<Text>) { router.write("PUT /desks/:code", put) }

data DeskForm is Json { handover_minutes: HandoverMinutes }
data DeskView is Json { code: Text, handover_minutes: Int }

fn put(manager: Staff<Text>, request: Request, code: DeskCode, form: DeskForm) -> Response {
  database.write(request, manager, (state, _) => {
    state.desks.put(code, Desk { handover_minutes: form.handover_minutes })
    http.json_of(200, DeskView { code, handover_minutes: form.handover_minutes })
  })
}
