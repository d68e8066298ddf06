// The routes for reading the roster, and for the manager's own changes to it.
import json { Json }
import server/http { Request, Response, SignedIn, Staff }
import server/verbs { Verbs }
import ./access
import ./changes { Change }
import ./clock { Time }
import ./problems
import ./shifts { EditView, longest_shift, ShiftView }
import ./staffing
import ./state { database }

pub fn add_routes(edit router: http.Router<Text>) {
  router.read("GET /roster", list)
  router.with(http.Options { max_body: 1 << 20 }, group => group.write("POST /roster", change))
}

const page_size = 500

data Wanted is http.Query { from: Time?, desk: Text?, forecaster: Text?, cursor: Text = "" }

data ShiftPage { shifts: List<ShiftView>, next: Text? }
ShiftPage is Json { writes_null = true }

// Lists the shifts that end after `from`, or after now, in order of their starts.
fn list(caller: SignedIn<Text>, request: Request, wanted: Wanted) -> ShiftPage {
  from = wanted.from?.minute else clock.minute_of(Clock.now())
  database.read(request, state => {
    _ = access.viewer(state, caller)
    rows = state.shifts.all_by(it => it.start).from(from - longest_shift)
    page = rows.page(wanted.cursor, page_size, (id, shift) => {
      is_wanted = shift.end > from
        and (wanted.desk is none or wanted.desk == shift.desk)
        and (wanted.forecaster is none or wanted.forecaster == shift.forecaster)
      if is_wanted { shift.view(id) } else { none }
    })

    ShiftPage { shifts: page.items, next: page.next }
  })
}

type Batch = List<Change> where 1 <= it.size <= 2_000
data RosterForm is Json { changes: Batch }
data Changed is Json { edits: List<EditView> }

// The changes are made together or not at all. They may be in the past, to record what was worked.
fn change(manager: Staff<Text>, request: Request, form: RosterForm) -> Response {
  database.write(request, manager, (state, tx) => {
    now = clock.minute_of(tx.now)
    edits = changes.resolve(state, form.changes, tx.new_id(), now)
    found = staffing.problems_with(state, state.edited(edits), edits, now)
    if not found.is_empty() { return problems.refuse(found) }
    state.revise(edits)
    http.json_of(200, Changed { edits: edits.map(one => one.view()) })
  })
}
