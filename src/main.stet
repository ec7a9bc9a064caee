// A census service that counts each piece of land once, under the household that works it.
// NOTES.md has the rules that must always hold. Any number of copies can share the database.

import cores
import keys
import settings
import system
import server/config
import server/db { Db }
import server/http
import ./access { Role }
import ./accounts
import ./api
import ./database
import ./register
import ./reports
import ./rulings
import ./users

fn add_routes(edit router: http.Router<access.Caller>) {
  users.add_routes(edit router)
  register.add_routes(edit router)
  accounts.add_routes(edit router)
  reports.add_routes(edit router)
  rulings.add_routes(edit router)
  router.health("/healthz", () => true)
}

// HOSTS lists the names that the server answers to, and DATABASE_URL names the database.
fn main() {
  system.private_file_modes()  // so that this machine's other users can't read what it saves
  host = settings.host("HOST") else "127.0.0.1"
  port = settings.port("PORT") else 8080
  admin_token = Keys.get("ADMIN_TOKEN") else fail config.invalid("ADMIN_TOKEN", "it isn't set")
  if not keys.has_min_size(admin_token, 16) {
    fail config.invalid("ADMIN_TOKEN", "it's under 16 bytes, so it could be guessed")
  }

  http_config = http.Config { max_body: 65_536, staff_role: Int(Role.supervisor) }

  // Check the settings first, since a migration can't be undone.
  http_config.validate(host)

  // Neighbors' accounts share index pages, so serializable transactions would often conflict. They
  // aren't needed: keys enforce the register's rules, an account's own row is its lock, and a
  // parcel's is the lock for its rulings.
  var opened = db.open_from_settings(db.all_read_committed())
  opened.migrate<database.Migrations>()

  cores.each(config.core_count(port), _ => {
    with Db = opened {
      http.serve(
        host,
        port,
        http_config,
        request => access.sign_in(request, admin_token),
        api.errors,
        add_routes,
      )
    }
  })
}
