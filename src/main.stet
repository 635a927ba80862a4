// Merges a publisher's magazines into one feed for each subscriber. NOTES.md lists what must never
// happen, and README.md says what stops each of those things.

import cores
import settings
import system
import server/auth
import server/config
import server/http
import server/members
import server/saved_state
import ./accounts
import ./articles
import ./desk
import ./editors
import ./feed
import ./kinds
import ./mutes
import ./passages
import ./state { admin_role, database, editor_role }
import ./subscriptions
import ./titles

// Labeling a large story takes longer than a change to the store may, so only a read does it.
claim before kinds.origins(_, _, _) inside saved_state.Database.read { true }

fn add_routes(edit router: http.Router<Text>) {
  accounts.add_routes(edit router)
  articles.add_routes(edit router)
  desk.add_routes(edit router)
  editors.add_routes(edit router)
  feed.add_routes(edit router)
  mutes.add_routes(edit router)
  passages.add_routes(edit router)
  subscriptions.add_routes(edit router)
  titles.add_routes(edit router)
  router.health("/healthz", () => true)
}

fn sign_in(request: http.SignInRequest) -> auth.SignIn<Text> {
  members.identify_caller(request, database.members())
}

fn main() {
  system.private_file_modes()  // so that this machine's other users can't read what it saves
  host = settings.host("HOST") else "127.0.0.1"
  port = settings.port("PORT") else 8080
  http_config = http.Config { max_body: 65_536, staff_role: editor_role, logged_params: ["id"] }

  // Check the settings first, since opening the data may upgrade it, and that can't be undone.
  http_config.validate(host)
  with saved_state.Store = database.open() {
    members.add_admin_from_env("ADMIN_NAME", "ADMIN_PASSWORD", database, role: admin_role)
    cores.each(config.core_count(port), _ => {
      http.serve(
        host,
        port,
        http_config,
        sign_in,
        http.coded_errors,
        add_routes,
        store: database.upkeep(),
      )
    })
  }
}
