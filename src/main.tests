// Starts the real server beside a database, on a simulated network and clock. Its tests are in
// scenes/, in a file for each subject.
import sql
import server/db { Schema }
import server/test_db

// Starts the server on a database that has had these migrations, and then these inserts.
pub fn with_server_on(migrations: [db.Step], inserts: [Sql], scene: fn()) {
  test_db.run(main, migrations, inserts: inserts, scene)
}

pub fn with_server(scene: fn()) { with_server_on(database.Migrations.steps, [], scene) }
