// A shoe repair shop's ticket service. NOTES.md lists the rules that must always hold.
import cores
import settings
import system
import server/config
import server/http
import server/saved_state
import ./counter
import ./lookup
import ./privacy
import ./staff { Roster }
import ./state { database }
import ./workshop

fn add_routes(edit router: http.Router<Text>) {
  claim before http.Router.adds(_, route, _) {
    route.entry is :credential or route.text == "GET /healthz"
  }

  lookup.add_routes(edit router)
  counter.add_routes(edit router)
  workshop.add_routes(edit router)
  router.health("/healthz", () => true)
}

fn main() {
  system.private_file_modes()  // so that this machine's other users can't read what it saves
  host = settings.host("HOST") else "127.0.0.1"
  port = settings.port("PORT") else 8080
  roster = Roster.from_settings()

  // The largest ticket fits in this body, even if JSON escapes every byte of its text. No path is
  // in `logged_params`, since a clerk might put a claim code where the ticket's id goes.
  http_config = http.Config { max_body: 512 << 10 }

  // Check the settings first, since opening the data may upgrade it, and that can't be undone.
  http_config.validate(host)
  with saved_state.Store = database.open() {
    cores.each(config.core_count(port), _ => {
      http.serve(
        host,
        port,
        http_config,
        request => roster.sign_in(request),
        http.coded_errors,
        add_routes,
        store: database.upkeep(),
      )
    })
  }
}
