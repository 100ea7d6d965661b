// A shelter's service for approving foster homes and placing animals in them. NOTES.md lists the
// rules that must always hold, and README.md says what checks each of them.

import cores
import settings
import system
import server/auth
import server/config
import server/http
import server/saved_state
import ./animal_routes
import ./bond_routes
import ./home_routes
import ./placement_routes
import ./state { database }

fn add_routes(edit router: http.Router<Text>) {
  home_routes.add_routes(edit router)
  animal_routes.add_routes(edit router)
  bond_routes.add_routes(edit router)
  placement_routes.add_routes(edit router)
  router.health("/healthz", () => true)
}

// The store allows a caller 100,000 keys by default, for keys that last one day.
const store_options = saved_state.Options {
  idempotency_key_ttl: 24h * 7,
  max_idempotency_keys_per_caller: 100_000 * 7,
}

// STAFF_TOKENS has a name:token pair for each member of staff, HOSTS lists the names that the
// server answers to, and DATA is the folder for its data.
fn main() {
  system.private_file_modes()  // so that this machine's other users can't read what it saves
  host = settings.host("HOST") else "127.0.0.1"
  port = settings.port("PORT") else 8080
  staff = config.tokens_from_env("STAFF_TOKENS")
  http_config = http.Config { max_body: 262_144, logged_params: ["id"] }

  // Check the settings first, since opening the data may upgrade it, and that can't be undone.
  http_config.validate(host)
  with saved_state.Store = database.open(store_options) {
    cores.each(config.core_count(port), _ => {
      http.serve(
        host,
        port,
        http_config,
        request => auth.by_token(request.bearer(), staff),
        http.coded_errors,
        add_routes,
        store: database.upkeep(),
      )
    })
  }
}
