// Signing up, logging in and out, admitting researchers and locking an account out. An account
// can't be deleted, since the library has to know who was given its rock.
import error
import settings
import server/http { Anyone, NoLimit, Request, Response, SignedIn }
import server/members
import server/rules
import server/verbs { Verbs }
import ./access { Curator }
import ./state { database }

pub fn add_routes(edit router: http.Router<Text>) {
  router.write("POST /logout", log_out)
  router.write("PUT /researchers/:name", admit)
  router.write("DELETE /researchers/:name", dismiss)

  // These hash a password, so they get a longer time limit.
  router.with(members.slow, group => {
    group.write("POST /join", join)
    group.write("POST /login", log_in)
  })
}

// server/members limits the rate of these two itself.
fn join(_: Anyone<NoLimit>, request: Request) -> Response {
  // The library hides an address from `by_name` until it's confirmed, and we send no mail.
  error.check(
    not members.login_in(request, "name").name.has('@'),
    "a name can't have an @, since we can't tell whose address it is",
    code: "bad_name",
  )

  members.sign_up_by_name(request, database)
}

fn log_in(_: Anyone<NoLimit>, request: Request) -> Response {
  members.log_in_by_name(request, database)
}

fn log_out(caller: SignedIn<Text>, request: Request) -> Response {
  members.log_out(request, caller, database)
}

fn admit(curator: Curator, request: Request, name: Str) -> Response {
  set_role(curator, request, name, access.researcher_role)
}

// The proposals that they've already made still stand.
fn dismiss(curator: Curator, request: Request, name: Str) -> Response {
  set_role(curator, request, name, 0)
}

fn set_role(curator: Curator, request: Request, name: Str, role: Int) -> Response {
  database.write(request, curator, (_, tx) => {
    member = error.found(tx.members.by_name(name))
    members.set_role(edit tx, member.id, role, members.as_staff(curator), database)
    http.empty(204)
  })
}

// Ends an account's sessions, and keeps it from ever logging in again. Only whoever starts the
// server may do this, so it goes by no role.
pub fn lock_out(name: Str) {
  // `by_name` would miss an account whose name looks like an email address.
  member = database.members().any_by_name(name)
    else fail settings.invalid("LOCK_OUT", "no account has that name")
  database.change(rules.no_caller(), (_, tx) => {
    tx.allow_when_full()
    members.disable(edit tx, member.id, members.allowed_by_app(), database)
  })
}
