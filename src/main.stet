// A newsroom's grocery index. NOTES.md lists the rules that must always hold, and README.md says
// what checks each of them.

import cores
import settings
import system
import server/auth
import server/config
import server/http
import server/members
import server/saved_state
import ./access { Role }
import ./accounts
import ./basket
import ./catalog
import ./checklist
import ./cities
import ./expensive_stores
import ./prices
import ./privacy
import ./publishing
import ./review
import ./shrinks
import ./state { database }
import ./unlisting
import ./uploads
import ./weeks

// That function's own claim says who gets this permission, which is the only one over an editor.
claim never uses members.allowed_by_app except [accounts.permission_over]

fn add_routes(edit router: http.Router<Text>) {
  accounts.add_routes(edit router)
  basket.add_routes(edit router)
  catalog.add_routes(edit router)
  checklist.add_routes(edit router)
  cities.add_routes(edit router)
  prices.add_routes(edit router)
  publishing.add_routes(edit router)
  review.add_routes(edit router)
  shrinks.add_routes(edit router)
  uploads.add_routes(edit router)
  weeks.add_routes(edit router)
  router.health("/healthz", () => true)
}

fn sign_in(request: http.SignInRequest) -> auth.SignIn<Text> {
  members.identify_caller(request, database.members())
}

pub fn main() {
  system.private_file_modes()  // so that this machine's other users can't read what it saves
  host = settings.host("HOST") else "127.0.0.1"
  port = settings.port("PORT") else 8080
  editor_name = settings.text("EDITOR_NAME")
  http_config = http.Config {
    max_body: 65_536,
    max_kept_response: 2 << 20,  // A sheet's answer may list each of its 220,000 rows.
    staff_role: Role.editor.rank,
    logged_params: ["city", "id", "week"],
  }

  // Check the settings first, since opening the data may upgrade it, and that can't be undone.
  http_config.validate(host)
  with saved_state.Store = database.open() {
    members.add_admin_from_env("EDITOR_NAME", "EDITOR_PASSWORD", database, role: Role.editor.rank)
    with settings.Given = settings.give(accounts.Chief.named(editor_name)) {
      cores.each(config.core_count(port), _ => {
        http.serve(
          host,
          port,
          http_config,
          sign_in,
          http.coded_errors,
          add_routes,
          store: database.upkeep(),
        )
      })
    }
  }
}
