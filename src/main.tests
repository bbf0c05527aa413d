// These tests run the real server beside an empty database, on a simulated network and clock.
import keys { FakeKeys }
import server/db { Schema }
import server/scenarios { anonymous }
import server/test_db
import ./clients { add_account, etcher, etcher_token, with_token }

with scenarios

// The test database accepts any client, so its password is empty.
with Keys, KeyChecks =
  FakeKeys.with_keys([("DATABASE_URL", "".bytes), ("ETCHER_TOKEN", etcher_token.bytes)])

fn with_server(scene: fn()) { test_db.run(main, database.Migrations.steps, scene) }

// ## Accounts

test "the etcher adds galleries and buyers, but no second etcher" {
  with_server(() => {
    expect add_account(etcher(), "North", "gallery").text_at("role") == "gallery"
    expect add_account(etcher(), "Ann", "buyer").status() == 201
    expect add_account(etcher(), "Rival", "etcher").status() == 403
    expect add_account(etcher(), " ", "buyer").status() == 400
    expect add_account(anonymous(), "Bo", "buyer").status() == 401
    expect add_account(with_token("stranger", "a guess"), "Bo", "buyer").status() == 401
  })
}
