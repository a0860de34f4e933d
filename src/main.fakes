// Runs the real server beside a new database, on a simulated network and clock. A file of tests
// gets these providers by saying `with main`.
import keys { FakeKeys }
import sql
import server/db { Schema }
import server/scenarios
import server/test_db

with scenarios

pub const admin_token: Str = "the admin's token for tests"

// The test database accepts any client, so its password is empty.
with Keys, KeyChecks =
  FakeKeys.with_keys([("DATABASE_URL", "".bytes), ("ADMIN_TOKEN", admin_token.bytes)])

pub fn with_server(scene: fn()) { test_db.run(main, database.Migrations.steps, scene) }

// The database starts with just the first `step_count` migrations, and then `rows` are added. The
// server runs any others as it starts.
pub fn with_database(step_count: Size = database.Migrations.steps.size, rows: [Sql], scene: fn()) {
  test_db.run(main, database.Migrations.steps[..step_count], inserts: rows, scene)
}
