// A dig's service, which finds the fossil bones that could come from one animal. Any number of
// copies can share the database. NOTES.md lists the rules that must always hold.

import cores
import keys
import settings
import system
import server/config
import server/db { Db }
import server/http
import ./access { Role }
import ./accounts
import ./anatomy_routes
import ./bone_routes
import ./census_routes
import ./database
import ./gate { Gate }
import ./refusals
import ./search_routes
import ./skeleton_routes

pub const longest_computation = 60s

pub const front_gate = Gate {
  modules: [
    accounts.terms,
    anatomy_routes.terms,
    bone_routes.terms,
    skeleton_routes.terms,
    search_routes.terms,
  ],
}

fn add_routes(edit router: access.Router) {
  claim before http.Router.adds(_, route, _) {
    front_gate.is_for_leads(route.text) == (route.entry is :staff)
  }

  accounts.add_routes(edit router)

  // In a full quarry a request may be slow, and it's better for it to wait than to fail.
  router.with(http.Options { time_limit: 10m, cpu: longest_computation }, group => {
    anatomy_routes.add_routes(edit group)
    bone_routes.add_routes(edit group)
    skeleton_routes.add_routes(edit group)
    search_routes.add_routes(edit group)
    census_routes.add_routes(edit group)
  })

  router.health("/healthz", () => true)
}

// HOSTS lists the names that the server answers to, and DATABASE_URL names the database.
fn main() {
  system.private_file_modes()  // so that this machine's other users can't read what it saves
  host = settings.host("HOST") else "127.0.0.1"
  port = settings.port("PORT") else 8080
  admin_token = Keys.get("ADMIN_TOKEN") else fail config.invalid("ADMIN_TOKEN", "it isn't set")
  if not keys.has_min_size(admin_token, 16) {
    fail config.invalid("ADMIN_TOKEN", "it's under 16 bytes, so it could be guessed")
  }

  http_config = http.Config { max_body: 65_536, staff_role: Int(Role.lead) }

  // Check the settings first, since a migration can't be undone.
  http_config.validate(host)

  // Transactions behave as if they ran one at a time, across all copies of the server. So what a
  // handler has checked is still true when it commits.
  var opened = db.open_from_settings(db.all_serializable())
  opened.migrate<database.Migrations>()

  // A lead's write may work out chains for seconds between two statements. Unless other writes
  // pause for it, they could make it start again every time.
  opened.idle_transaction_timeout = longest_computation
  opened.max_write_pause = longest_computation

  // Up to four cores serve requests. They share what's created above, and the database's
  // connections. Each has its own copy of anything that's created inside this call.
  cores.each(config.core_count(port), _ => {
    with Db = opened {
      http.serve(
        host,
        port,
        http_config,
        request => access.sign_in(request, admin_token),
        refusals.respond,
        add_routes,
        order: front_gate,
      )
    }
  })
}
