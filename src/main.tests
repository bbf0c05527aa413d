// Starts the real server beside a database, on a simulated network and clock. The tests of what it
// does once it has started are in scenes/, in a file for each subject.
import keys { FakeKeys }
import sql
import server/db { Schema }
import server/scenarios { run_command, set_peer }
import server/test_db

// Starts the server on a database that has had these migrations, and then these inserts.
pub fn with_server_on(migrations: [db.Step], inserts: [Sql], scene: fn()) {
  test_db.run(main, migrations, inserts: inserts, scene)
}

pub fn with_server(scene: fn()) { with_server_on(database.Migrations.steps, [], scene) }

test "the server won't start without a long enough token, even if the database is down"
    with scenarios, Keys, KeyChecks = FakeKeys.with_keys([("DATABASE_URL", "".bytes)]) {
  if each(false, true) { Keys.put("ETCHER_TOKEN", "a".repeat(15)) }

  test_db.run(main, [], autostart: false, () => {
    if each(false, true) { set_peer("sql", :down, optional: true) }
    ended = run_command("")
    expect ended.exit_code == 2 and ended.stderr.contains("ETCHER_TOKEN")
  })
}
