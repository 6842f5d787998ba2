// A core library's sampling rounds. NOTES.md lists the rules that must always hold, and README.md
// says what keeps each of them.
import cores
import settings
import system
import server/auth
import server/config
import server/http
import server/members
import server/private_rows
import server/saved_state
import ./access
import ./accounts
import ./catalog
import ./closing
import ./cuts
import ./privacy
import ./proposals
import ./relocating
import ./results
import ./reviews
import ./rounds
import ./state { database }

// These are the only ways to look inside a sealed row. Each says whom it lets in, and the rules
// return nothing.
claim never uses private_rows.read_as except [
  access.read_proposal,
  access.read_progress,
  access.entries,
  access.progresses,
  state.State.rules,
]

// An account that's locked out is never let back in.
claim never uses members.enable

fn add_routes(edit router: http.Router<Text>) {
  // This is the only permission that reaches another curator's account.
  claim never uses members.allowed_by_app

  accounts.add_routes(edit router)
  catalog.add_routes(edit router)
  rounds.add_routes(edit router)
  proposals.add_routes(edit router)
  reviews.add_routes(edit router)
  closing.add_routes(edit router)
  results.add_routes(edit router)
  cuts.add_routes(edit router)
  relocating.add_routes(edit router)
  router.health("/healthz", () => true)
}

fn sign_in(request: http.SignInRequest) -> auth.SignIn<Text> {
  members.identify_caller(request, database.members())
}

fn main() {
  system.private_file_modes()  // so that this machine's other users can't read what it saves
  host = settings.host("HOST") else "127.0.0.1"
  port = settings.port("PORT") else 8080
  locked_out = settings.text("LOCK_OUT")
  http_config = http.Config {
    max_body: 65_536,
    staff_role: access.curator_role,
    logged_params: ["id", "round", "name"],
  }

  // Check the settings first, since opening the data may upgrade it, and that can't be undone.
  http_config.validate(host)
  with saved_state.Store = database.open() {
    // This comes first, so that a start that's refused adds no curator.
    if locked_out is some(name) { accounts.lock_out(name) }
    members.add_admin_from_env("CURATOR_NAME", "CURATOR_PASSWORD", database, access.curator_role)
    cores.each(config.core_count(port), _ => {
      http.serve(
        host,
        port,
        http_config,
        sign_in,
        http.coded_errors,
        add_routes,
        store: database.upkeep(),
      )
    })
  }
}
