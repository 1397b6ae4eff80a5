// Highway Stakeout Book: merges road design revisions with crews' staking records, and works out
// which stakes in the ground are now wrong. NOTES.md lists the rules that must always hold.

import cores
import settings
import system
import server/auth
import server/config
import server/http
import server/members
import server/private_rows
import server/saved_state
import ./access
import ./accounts
import ./join_code
import ./privacy
import ./records
import ./revisions
import ./roads
import ./stakes
import ./state { database }
import ./uploads

// Only these can look inside a road's rows.
claim never uses private_rows.read_as except [access.admit, state.State.role, state.State.rules]
claim never uses state.State.role except [access.admit, state.State.rules]

// No sign-up gets past the join code. package.stet rules out the library's other ways to make an
// account, except for an invitation. No route sends one, and one that did would need no code.
claim before members.sign_up_by_name(request, _) inside accounts.join {
  join_code.require_in(request) returned _
}

fn add_routes(edit router: http.Router<Text>) {
  accounts.add_routes(edit router)
  roads.add_routes(edit router)
  revisions.add_routes(edit router)
  uploads.add_routes(edit router)
  records.add_routes(edit router)
  stakes.add_routes(edit router)
  router.health("/healthz", () => true)
}

fn sign_in(request: http.SignInRequest) -> auth.SignIn<Text> {
  members.identify_caller(request, database.members())
}

fn main() {
  system.private_file_modes()  // so that this machine's other users can't read what it saves
  host = settings.host("HOST") else "127.0.0.1"
  port = settings.port("PORT") else 8080
  required_code = join_code.from_settings()
  http_config = http.Config { max_body: 65_536 }

  // Check the settings first, since opening the data may upgrade it, and that can't be undone.
  http_config.validate(host)
  with saved_state.Store = database.open(), settings.Given = settings.give(required_code) {
    cores.each(config.core_count(port), _ => {
      http.serve(
        host,
        port,
        http_config,
        sign_in,
        http.coded_errors,
        add_routes,
        store: database.upkeep(),
      )
    })
  }
}
