// Runs the real server beside a test database, on a simulated network and clock. The tests that use
// it are in scenes/.
import keys { FakeKeys }
import sql
import server/db { Schema }
import server/test_db

pub const admin_token: Str = "the admin's token for tests"

// The test database accepts any client, so its password is empty.
pub fn fake_keys() -> FakeKeys {
  FakeKeys.with_keys([("DATABASE_URL", "".bytes), ("ADMIN_TOKEN", admin_token.bytes)])
}

pub fn with_server(scene: fn()) { test_db.run(main, database.Migrations.steps, scene) }

// Starts on the database of an older build, which had run that many migrations and saved these
// rows.
pub fn with_old_rows(migrations: Size, rows: Sql, scene: fn()) {
  test_db.run(main, database.Migrations.steps[..migrations], inserts: [rows], scene)
}
