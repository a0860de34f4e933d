// Starting the server. The tests of what it then does are in tests/, by subject.
import keys { FakeKeys }
import server/db { Schema }
import server/scenarios
import server/test_db

with scenarios

// `other_keys` has the secret settings, apart from the database's.
fn keys_with(other_keys: [(Str, [u8])]) -> FakeKeys {
  FakeKeys.with_keys([("DATABASE_URL", "".bytes)] + other_keys)
}

fn expect_refused_start() {
  test_db.run(main, database.Migrations.steps, autostart: false, () => {
    result = scenarios.run_command("")
    expect result.exit_code == 2 and result.stderr.contains("ADMIN_TOKEN")
  })
}

test "the server doesn't start without ADMIN_TOKEN" with Keys, KeyChecks = keys_with([]) {
  expect_refused_start()
}

test "the server doesn't start with an ADMIN_TOKEN of 15 bytes"
    with Keys, KeyChecks = keys_with([("ADMIN_TOKEN", "123456789012345".bytes)]) {
  expect_refused_start()
}
