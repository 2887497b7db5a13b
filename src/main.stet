// A service that carries pinned notes from old floor plans to revised ones. NOTES.md lists the
// rules that must always hold, and README.md says what checks each of them.
import cores
import settings
import system
import server/auth
import server/config
import server/http
import server/members
import server/private_rows
import server/saved_state
import ./access
import ./accounts
import ./pins
import ./progress
import ./put_back
import ./revisions
import ./rooms
import ./sites
import ./state { database }
import ./sync

// A site's rows can only be read through a Viewer, which is only made for one of its people. The
// rules read rows too, but show them to nobody.
claim never uses private_rows.read_as except [access.viewer_for, state.State.rules]

fn add_routes(edit router: http.Router<Text>) {
  accounts.add_routes(edit router)
  sites.add_routes(edit router)
  revisions.add_routes(edit router)
  sync.add_routes(edit router)
  pins.add_routes(edit router)
  put_back.add_routes(edit router)
  rooms.add_routes(edit router)
  progress.add_routes(edit router)
  router.health("/healthz", () => true)
}

fn sign_in(request: http.SignInRequest) -> auth.SignIn<Text> {
  members.identify_caller(request, database.members())
}

fn main() {
  system.private_file_modes()  // so that this machine's other users can't read what it saves
  host = settings.host("HOST") else "127.0.0.1"
  port = settings.port("PORT") else 8080
  http_config = http.Config { max_body: 65_536, logged_params: ["site"] }

  // Check the settings first, since opening the data may upgrade it, and that can't be undone.
  http_config.validate(host)
  with saved_state.Store = database.open() {
    cores.each(config.core_count(port), _ => {
      http.serve(
        host,
        port,
        http_config,
        sign_in,
        http.coded_errors,
        add_routes,
        store: database.upkeep(),
      )
    })
  }
}
