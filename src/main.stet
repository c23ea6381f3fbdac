// Matches recall lists against a food bank's stock, and follows affected lots to the pantries that
// received them. NOTES.md lists what must always hold, and README.md says what checks each rule.

import cores
import settings
import system
import server/auth
import server/config
import server/http
import server/members
import server/rules
import server/saved_state
import ./accounts
import ./in_force
import ./progress
import ./pull_list
import ./recalls
import ./reports
import ./state { admin_role, coordinator_role, database, State }
import ./stock
import ./sweep
import ./warehouse

fn add_routes(edit router: http.Router<Text>) {
  accounts.add_routes(edit router)
  progress.add_routes(edit router)
  pull_list.add_routes(edit router)
  recalls.add_routes(edit router)
  reports.add_routes(edit router)
  stock.add_routes(edit router)
  sweep.add_routes(edit router)
  warehouse.add_routes(edit router)
  router.health("/healthz", () => true)
}

fn sign_in(request: http.SignInRequest) -> auth.SignIn<Text> {
  members.identify_caller(request, database.members())
}

fn restore_recalls() {
  while not in_force.is_filled(database.state()) {
    database.change(rules.no_caller(), (state, tx) => {
      // The store refuses to add rows once memory is 75% full. Without this, a server that had
      // filled up couldn't start again, even to show a pull list.
      tx.allow_when_full()
      in_force.restore_some(edit state)
    })
  }
}

fn main() {
  // No request is served until every accepted recall is in force again (see in_force.stet).
  claim before http.serve {
    any saved_state.Database<State>.state(_) returned state { in_force.is_filled(state) }
  }

  system.private_file_modes()  // so that this machine's other users can't read what it saves
  host = settings.host("HOST") else "127.0.0.1"
  port = settings.port("PORT") else 8080
  http_config = http.Config {
    max_body: 65_536,
    staff_role: coordinator_role,
    logged_params: ["id"],
  }

  // Check the settings first, since opening the data may upgrade it, and that can't be undone.
  http_config.validate(host)
  with saved_state.Store = database.open() {
    restore_recalls()
    members.add_admin_from_env("ADMIN_NAME", "ADMIN_PASSWORD", database, role: admin_role)
    cores.each(config.core_count(port), _ => {
      http.serve(
        host,
        port,
        http_config,
        sign_in,
        http.coded_errors,
        add_routes,
        store: database.upkeep(),
      )
    })
  }
}
