// Starts the real server beside a database of its own, on a simulated network and clock. The tests
// that do so are in scenes/, with a file for each subject.
import sql
import server/db { Schema }
import server/test_db

pub fn with_server(steps: fn()) { test_db.run(main, database.Migrations.steps, steps) }

// The database has had only its first migrations, and has these rows. The server runs the rest.
pub fn with_server_upgraded(migration_count: Size, rows: [sql.Sql], steps: fn()) {
  test_db.run(main, database.Migrations.steps[..migration_count], inserts: rows, steps)
}
