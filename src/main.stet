// A service where support agents repair the shipment messages that workers have rejected. NOTES.md
// lists what must always hold, and state.stet has the stored data.

import cores
import settings
import system
import server/config
import server/http
import server/saved_state
import server/saved_state_disk
import ./access
import ./group_routes
import ./key_routes
import ./message_routes
import ./repair_routes
import ./required_routes
import ./retry_routes
import ./state { database }

fn add_routes(edit router: http.Router<Text>) {
  key_routes.add_routes(edit router)
  required_routes.add_routes(edit router)
  message_routes.add_routes(edit router)
  group_routes.add_routes(edit router)
  repair_routes.add_routes(edit router)
  retry_routes.add_routes(edit router)
  router.health("/healthz", () => true)
}

pub fn main() {
  system.private_file_modes()  // so that this machine's other users can't read what it saves
  host = settings.host("HOST") else "127.0.0.1"
  port = settings.port("PORT") else 8080
  admins = config.tokens_from_env("ADMIN_TOKENS")
  http_config = http.Config {
    max_body: 2 << 20,  // enough for the largest message and errors, with every byte escaped
    staff_role: access.admin_rank,
    logged_params: ["id"],  // The log shows each write's :id, so it mustn't be a secret.

    // A clearing or a recall is one change that can take seconds. Any write that follows may then
    // have to copy it, as the store compacts its journal, so no route can have a short limit.
    cpu: 10s,
  }

  // Check the settings first, since opening the data may upgrade it, and that can't be undone.
  http_config.validate(host)
  with saved_state.Store = saved_state_disk.open(database) {
    cores.each(config.core_count(port), _ => {
      http.serve(
        host,
        port,
        http_config,
        request => access.sign_in(admins, request),
        http.coded_errors,
        add_routes,
        store: database.upkeep(),
      )
    })
  }
}
