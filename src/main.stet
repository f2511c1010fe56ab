// A weather feed that narrows wasteful keys step by step, and restores them when habits improve.
// NOTES.md lists the rules that must always hold, and README.md says what checks each of them.

import cores
import settings
import system
import server/config
import server/http
import server/saved_state
import server/saved_state_disk
import ./access
import ./privacy
import ./products
import ./api_keys
import ./feed
import ./publications
import ./request_logs
import ./outages
import ./reports
import ./reviews
import ./state { database }

fn add_routes(edit router: http.Router<Text>) {
  products.add_routes(edit router)
  api_keys.add_routes(edit router)
  feed.add_routes(edit router)
  publications.add_routes(edit router)
  request_logs.add_routes(edit router)
  outages.add_routes(edit router)
  reports.add_routes(edit router)
  reviews.add_routes(edit router)
  router.health("/healthz", () => true)
}

fn main() {
  system.private_file_modes()  // so that this machine's other users can't read what it saves
  host = settings.host("HOST") else "127.0.0.1"
  port = settings.port("PORT") else 8080
  operators = config.tokens_from_env("OPERATOR_TOKENS")
  http_config = http.Config {
    max_body: 65_536,
    staff_role: access.operator_role,
    logged_params: ["key", "product"],
  }

  // Check the settings first, since opening the data may upgrade it, and that can't be undone.
  http_config.validate(host)
  with saved_state.Store = saved_state_disk.open(database) {
    cores.each(config.core_count(port), _ => {
      http.serve(
        host,
        port,
        http_config,
        request => access.sign_in(operators, request),
        http.coded_errors,
        add_routes,
        store: database.upkeep(),
      )
    })
  }
}
