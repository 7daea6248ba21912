// A service that turns failed wire harness tests into repair jobs. NOTES.md lists what must always
// hold, and README.md says what's proved and what's only tested.
import cores
import settings
import system
import server/auth
import server/config
import server/http
import server/members
import server/saved_state
import server/saved_state_disk
import ./api/accounts
import ./api/administrators
import ./api/designs
import ./api/harnesses
import ./api/people
import ./api/ranking
import ./api/steps
import ./roles
import ./state { database }

fn add_routes(edit router: http.Router<Text>) {
  accounts.add_routes(edit router)
  administrators.add_routes(edit router)
  people.add_routes(edit router)
  designs.add_routes(edit router)
  harnesses.add_routes(edit router)
  steps.add_routes(edit router)
  ranking.add_routes(edit router)
  router.health("/healthz", () => true)
}

fn sign_in(request: http.SignInRequest) -> auth.SignIn<Text> {
  members.identify_caller(request, database.members())
}

fn main() {
  system.private_file_modes()  // so that this machine's other users can't read what it saves
  host = settings.host("HOST") else "127.0.0.1"
  port = settings.port("PORT") else 8080
  http_config = http.Config {
    max_body: 65_536,
    staff_role: roles.administrator,
    logged_params: ["id", "name", "serial", "number"],
  }

  // Many benches may share one account.
  store_options = saved_state.Options { members: members.Options { max_sessions_per_member: 200 } }

  // Check the settings first, since opening the data may upgrade it, and that can't be undone.
  http_config.validate(host)
  with saved_state.Store = saved_state_disk.open(database, store_options) {
    administrators.add_from_settings()
    cores.each(config.core_count(port), _ => {
      http.serve(
        host,
        port,
        http_config,
        sign_in,
        http.coded_errors,
        add_routes,
        store: database.upkeep(),
      )
    })
  }
}
