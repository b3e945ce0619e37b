// An asset store that keeps each file for as long as a shopper or a rollback may need it. NOTES.md
// lists the rules that must always hold, and `State.rules` in state.stet enforces them.

import cores
import settings
import system
import server/config
import server/http
import server/saved_state
import server/saved_state_disk
import ./access
import ./assets
import ./cleanup
import ./releases
import ./state { database, upgrade_old_data }
import ./visits

fn add_routes(edit router: http.Router<Text>) {
  assets.add_routes(edit router)
  releases.add_routes(edit router)
  visits.add_routes(edit router)
  cleanup.add_routes(edit router)
  router.health("/healthz", () => true)
}

fn main() {
  system.private_file_modes()  // so that this machine's other users can't read what it saves
  host = settings.host("HOST") else "127.0.0.1"
  port = settings.port("PORT") else 8080
  callers = access.Callers.from_settings()
  own_hosts = assets.OwnHosts.from_settings()
  http_config = http.Config { max_body: 65_536, staff_role: access.operator_role }

  // Check the settings first, since opening the data may upgrade it, and that can't be undone.
  http_config.validate(host)
  with saved_state.Store = saved_state_disk.open(database),
      settings.Given = settings.give(own_hosts) {
    upgrade_old_data()
    cores.each(config.core_count(port), _ => {
      http.serve(
        host,
        port,
        http_config,
        request => callers.sign_in(request),
        http.coded_errors,
        add_routes,
        store: database.upkeep(),
      )
    })
  }
}
