// What the server runs on in a test: a simulated machine, and its keys. A file of scenes gets these
// by `with main`.
import keys { FakeKeys }
import server/scenarios

with scenarios

pub const etcher_token: Str = "the etcher's token for tests"

// The test database accepts any client, so its password is empty.
with Keys, KeyChecks =
  FakeKeys.with_keys([("DATABASE_URL", "".bytes), ("ETCHER_TOKEN", etcher_token.bytes)])
