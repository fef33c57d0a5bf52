// The Blend Recipe Vault, an HTTP API on Postgres. Any number of copies can share the database.
// database.stet has the tables, access.stet says who may reach them, and NOTES.md lists the rules.

import cores
import keys
import settings
import system
import server/config
import server/db { Db, Tx }
import server/http
import ./access { Role }
import ./accounts
import ./batches
import ./blends
import ./database
import ./ingredients
import ./lots
import ./traces
import ./versions

// Starting a batch is the only time that a recipe is read for floor staff, and it's read once.
claim before access.newest_recipe(_, _, _) inside batches.start_batch {
  not access.newest_recipe called
}

// No other route may save weights or draws, since only this one is proved to save the right ones.
claim never uses access.save_weights except [batches.start_batch]
claim never uses access.save_draws except [batches.start_batch]

fn add_routes(edit router: http.Router<access.Bearer>) {
  accounts.add_routes(edit router)
  ingredients.add_routes(edit router)
  lots.add_routes(edit router)
  blends.add_routes(edit router)
  versions.add_routes(edit router)
  batches.add_routes(edit router)
  traces.add_routes(edit router)
  router.health("/healthz", () => true)
}

// HOSTS lists the names that the server answers to, and DATABASE_URL names the database.
fn main() {
  system.private_file_modes()  // so that this machine's other users can't read what it saves
  host = settings.host("HOST") else "127.0.0.1"
  port = settings.port("PORT") else 8080
  admin_token = Keys.get("ADMIN_TOKEN") else fail config.invalid("ADMIN_TOKEN", "it isn't set")
  if not keys.has_min_size(admin_token, 16) {
    fail config.invalid("ADMIN_TOKEN", "it's under 16 bytes, so it could be guessed")
  }

  http_config = http.Config { max_body: 65_536, staff_role: Int(Role.admin) }

  // Check the settings first, since a migration can't be undone.
  http_config.validate(host)

  // Writes take turns (access.wait_for_turn), so what one has read is still true when it commits.
  var opened = db.open_from_settings(db.all_read_committed())
  opened.migrate<database.Migrations>()

  // Up to four cores serve requests. They share what's created above, and the database's
  // connections. Each has its own copy of anything that's created inside this call
  // (`stet doc SERVICE.cores`).
  cores.each(config.core_count(port), _ => {
    with Db = opened {
      http.serve(
        host,
        port,
        http_config,
        request => access.sign_in(request, admin_token),
        batches.error_reply,
        add_routes,
      )
    }
  })
}
