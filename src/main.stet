// A catalog of boot entries. Each module that `add_routes` names has some of the routes, state.stet
// has the data, and access.stet says who may see it. NOTES.md lists the rules that must always
// hold.

import cores
import settings
import system
import server/auth
import server/config
import server/http
import server/members
import server/private_rows
import server/saved_state
import ./access
import ./accounts
import ./booting
import ./choices
import ./entries
import ./groups
import ./keys
import ./pruning
import ./state { database }

// A saved entry can only be read for its owner. That takes this claim and those in access.stet. It
// trusts sign-in, and doesn't hide a row's key.
claim never uses private_rows.read_as except [access.viewer_for, access.writer_for]

fn add_routes(edit router: http.Router<Text>) {
  accounts.add_routes(edit router)
  booting.add_routes(edit router)
  choices.add_routes(edit router)
  entries.add_routes(edit router)
  groups.add_routes(edit router)
  keys.add_routes(edit router)
  pruning.add_routes(edit router)
  router.health("/healthz", () => true)
}

fn sign_in(request: http.SignInRequest) -> auth.SignIn<Text> {
  members.identify_caller(request, database.members())
}

// HOSTS lists the names that the server answers to, DATA is the folder for its data, and SIGNUP
// says whether anyone may join.
fn main() {
  system.private_file_modes()  // so that this machine's other users can't read what it saves
  host = settings.host("HOST") else "127.0.0.1"
  port = settings.port("PORT") else 8080
  signup = accounts.signup_setting()

  // There are no `logged_params`, since a caller may put a secret where an id belongs. A route logs
  // an id itself, once it has found that it's real.
  http_config = http.Config { max_body: 65_536 }

  // Check the settings first, since opening the data may upgrade it, and that can't be undone.
  http_config.validate(host)
  with saved_state.Store = database.open(), settings.Given = settings.give(signup) {
    // Up to four cores serve requests. They share what's provided above, and each has its own
    // copy of anything that's created inside this call.
    cores.each(config.core_count(port), _ => {
      http.serve(
        host,
        port,
        http_config,
        sign_in,
        http.coded_errors,
        add_routes,
        store: database.upkeep(),
      )
    })
  }
}
