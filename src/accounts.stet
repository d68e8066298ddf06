// Signing up, logging in and logging out, and who the manager is.
import server/http { Anyone, NoLimit, Request, Response, SignedIn }
import server/members
import server/verbs { Verbs }
import ./state { database, manager_role, ordinary_role }

pub fn add_routes(edit router: http.Router<Text>) {
  router.write("POST /logout", log_out)

  // These hash a password, so they get a longer time limit.
  router.with(members.slow, group => {
    group.write("POST /join", join)
    group.write("POST /login", log_in)
  })
}

// People choose their own passwords, so that the manager can't consent in their name.
// server/members limits the rate of these two itself.
fn join(_: Anyone<NoLimit>, request: Request) -> Response {
  members.sign_up_by_name(request, database)
}

fn log_in(_: Anyone<NoLimit>, request: Request) -> Response {
  members.log_in_by_name(request, database)
}

fn log_out(caller: SignedIn<Text>, request: Request) -> Response {
  members.log_out(request, caller, database)
}

// Makes a new manager if MANAGER_NAME is a new name. Every earlier one becomes an ordinary account
// in the same change. A role is read at each request, so that covers the tokens that they have.
pub fn appoint_manager() {
  members.add_admin_from_env_with(
    "MANAGER_NAME",
    "MANAGER_PASSWORD",
    database,
    role: manager_role,
    (draft, manager) => {
      // Nobody is signed in at startup, so there's no caller whose permission this could use. What
      // allows it is that whoever starts the service chooses its manager.
      permission = members.allowed_by_app()
      for member in draft.tx.members.list().items {
        if member.role >= manager_role and member.id != manager.id {
          members.set_role(edit draft.tx, member.id, ordinary_role, permission, database)
        }
      }
    },
  )
}
