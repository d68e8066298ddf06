// The routes for the scoring tables.
import error
import tzdata
import server/http { Request, Response, SignedIn, Staff }
import server/verbs { Verbs }
import ./access
import ./scoring { Tables }
import ./state { database }

pub fn add_routes(edit router: http.Router<Text>) {
  router.read("GET /scoring", show_tables)

  // allow(mass-assignment): every field of Tables is the manager's to set.
  router.write("PUT /scoring", set_tables)
}

fn show_tables(caller: SignedIn<Text>, request: Request) -> Tables {
  database.read(request, state => {
    _ = access.viewer(state, caller)
    error.found(state.scoring)
  })
}

fn set_tables(manager: Staff<Text>, request: Request, tables: Tables) -> Response {
  _ = error.check_field(
    "time_zone",
    tzdata.load(tables.time_zone),
    "must be a zone such as Europe/London",
  )
  database.write(request, manager, (state, _) => {
    state.scoring = tables
    http.json_of(200, tables)
  })
}
