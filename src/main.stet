// Which Tremor Did You Feel: attaches residents' reports of shaking to the right earthquake.
// NOTES.md lists the rules that must always hold, and `State.rules` enforces those about stored
// rows.

import cores
import settings
import system
import server/auth
import server/config
import server/http
import server/members
import server/saved_state
import ./accounts
import ./allowance
import ./clusters
import ./unconfirmed
import ./follows
import ./formulas
import ./notices
import ./publishing
import ./quakes
import ./reports
import ./specs/privacy
import ./state { database, staff_role }
import ./sweeps
import ./threads
import ./towns
import ./tremors

fn add_routes(edit router: http.Router<Text>) {
  accounts.add_routes(edit router)
  towns.add_routes(edit router)
  formulas.add_routes(edit router)
  quakes.add_routes(edit router)
  reports.add_routes(edit router)
  follows.add_routes(edit router)
  threads.add_routes(edit router)
  notices.add_routes(edit router)
  clusters.add_routes(edit router)
  tremors.add_routes(edit router)
  router.health("/healthz", () => true)
  sweeps.run_in_background(edit router)
  publishing.run_in_background(edit router)
  unconfirmed.run_in_background(edit router)
}

fn sign_in(request: http.SignInRequest) -> auth.SignIn<Text> {
  members.identify_caller(request, database.members())
}

fn main() {
  system.private_file_modes()  // so that this machine's other users can't read what it saves
  host = settings.host("HOST") else "127.0.0.1"
  port = settings.port("PORT") else 8080
  reports_allowed = allowance.from_settings()
  http_config = http.Config { max_body: 65_536, staff_role }

  // Check the settings first, since opening the data may upgrade it, and that can't be undone.
  http_config.validate(host)
  with saved_state.Store = database.open(), settings.Given = settings.give(reports_allowed) {
    members.add_admin_from_env("ADMIN_NAME", "ADMIN_PASSWORD", database, role: accounts.admin_role)
    cores.each(config.core_count(port), _ => {
      http.serve(
        host,
        port,
        http_config,
        sign_in,
        http.coded_errors,
        add_routes,
        store: database.upkeep(),
      )
    })
  }
}
