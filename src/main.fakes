// Runs the real server beside a database, on a simulated network and clock. A file of scenes says
// `with main` to get these providers.
import keys { FakeKeys }
import sql { Sql }
import server/db { Step }
import server/scenarios
import server/test_db

with scenarios

pub const admin_token: Str = "the admin's token for tests"

// The test database accepts any client, so its password is empty.
with Keys, KeyChecks =
  FakeKeys.with_keys([("DATABASE_URL", "".bytes), ("ADMIN_TOKEN", admin_token.bytes)])

// The database is empty.
pub fn with_server(scene: fn()) { test_db.run(main, database.Migrations.steps, scene) }

// The database is as a build with just those migrations left it, with the rows that `inserts` add.
pub fn with_saved_data(build: [Step], inserts: [Sql] = [], autostart: Bool = true, scene: fn()) {
  test_db.run(main, build, autostart: autostart, inserts: inserts, scene)
}
