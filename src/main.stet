// A server that tells river gauges how often to report. NOTES.md lists what must always hold, and
// README.md says what checks each of those rules.
import cores
import settings
import system
import server/config
import server/http
import server/rules
import server/saved_state
import server/saved_state_disk
import ./access
import ./old_data/before_lost_gauges
import ./routes/gauges
import ./routes/radios
import ./routes/reaches
import ./routes/readings
import ./routes/rises
import ./routes/strikes
import ./state { database }

fn add_routes(edit router: http.Router<Text>) {
  gauges.add_routes(edit router)
  reaches.add_routes(edit router)
  radios.add_routes(edit router)
  readings.add_routes(edit router)
  rises.add_routes(edit router)
  strikes.add_routes(edit router)
  router.health("/healthz", () => true)
}

fn main() {
  system.private_file_modes()  // so that this machine's other users can't read what it saves
  host = settings.host("HOST") else "127.0.0.1"
  port = settings.port("PORT") else 8080
  people = access.people_from_env()
  http_config = http.Config { max_body: 65_536, logged_params: ["name", "from", "to", "label"] }

  // Check the settings first, since opening the data may upgrade it, and that can't be undone.
  http_config.validate(host)
  with saved_state.Store = saved_state_disk.open(database) {
    if before_lost_gauges.needs_upgrade(database.state()) {
      database.change(rules.no_caller(), (state, _) => before_lost_gauges.upgrade(edit state))
    }

    cores.each(config.core_count(port), _ => {
      http.serve(
        host,
        port,
        http_config,
        request => access.sign_in(people, request),
        http.coded_errors,
        add_routes,
        store: database.upkeep(),
      )
    })
  }
}
