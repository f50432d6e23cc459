// Word From the Bus Ahead works out which bus a rider's report is about, and shows it to the people
// who are waiting farther along that vehicle's day. NOTES.md lists the rules that must always hold.

import cores
import settings
import system
import server/auth
import server/config
import server/http
import server/members
import server/saved_state
import ./access
import ./accounts
import ./allowances
import ./blocks
import ./boards
import ./buses
import ./cancellations
import ./delays
import ./departures
import ./reports
import ./retention
import ./state { database }
import ./swaps
import ./withdrawals

fn add_routes(edit router: http.Router<Text>) {
  accounts.add_routes(edit router)
  boards.add_routes(edit router)
  buses.add_routes(edit router)
  reports.add_routes(edit router)

  // One change to the largest block moves 20,000 calls, and matches their reports again.
  router.with(http.Options { cpu: 2s }, group => {
    allowances.add_routes(edit group)
    blocks.add_routes(edit group)
    cancellations.add_routes(edit group)
    delays.add_routes(edit group)
    departures.add_routes(edit group)
    swaps.add_routes(edit group)
    withdrawals.add_routes(edit group)
  })

  retention.add_jobs(edit router)
  router.health("/healthz", () => true)
}

fn sign_in(request: http.SignInRequest) -> auth.SignIn<Text> {
  members.identify_caller(request, database.members())
}

fn main() {
  system.private_file_modes()  // so that this machine's other users can't read what it saves
  host = settings.host("HOST") else "127.0.0.1"
  port = settings.port("PORT") else 8080

  http_config = http.Config {
    max_body: 65_536,
    staff_role: access.dispatcher_role,
    logged_params: ["id"],  // The log shows each write's :id, so it mustn't be a secret.
  }

  // Check the settings first, since opening the data may upgrade it, and that can't be undone.
  http_config.validate(host)
  with saved_state.Store = database.open() {
    members.add_admin_from_env("ADMIN_NAME", "ADMIN_PASSWORD", database, role: access.admin_role)
    cores.each(config.core_count(port), _ => {
      http.serve(
        host,
        port,
        http_config,
        sign_in,
        http.coded_errors,
        add_routes,
        store: database.upkeep(),
      )
    })
  }
}
