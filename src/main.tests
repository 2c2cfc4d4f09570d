// Starts the server for the tests in scenes/, which has a file for each subject. Each of those runs
// the real server beside Postgres, on a simulated network and clock.
import keys { FakeKeys }
import sql
import server/db { Schema }
import server/test_db
import ./scenes/helpers/requests { admin_token }

// The test database accepts any client, so its password is empty.
pub fn server_keys() -> FakeKeys {
  FakeKeys.with_keys([("DATABASE_URL", "".bytes), ("ADMIN_TOKEN", admin_token.bytes)])
}

// The server starts on an empty database.
pub fn with_server(scene: fn()) { test_db.run(main, database.Migrations.steps, scene) }

// The server starts on a database that has had just this many migrations, and then these inserts.
pub fn with_server_on(migrations: Size, inserts: [Sql], scene: fn()) {
  test_db.run(main, database.Migrations.steps[..migrations], inserts: inserts, scene)
}
