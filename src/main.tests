// The server doesn't start with a bad setting.
import keys { FakeKeys }
import server/scenarios
import server/test_db
import ./county { test_keys }

with scenarios

fn expect_no_start(variables: Str, setting: Str) {
  test_db.run(main, database.Migrations.steps, autostart: false, () => {
    ended = scenarios.run_command(variables)
    expect ended.exit_code == 2 and ended.stderr.contains(setting)
  })
}

test "the server needs an admin's token"
    with Keys, keys.KeyChecks = FakeKeys.with_keys([("DATABASE_URL", "".bytes)]) {
  expect_no_start("", "ADMIN_TOKEN")
}

test "the server refuses an admin's token of 15 bytes"
    with Keys, keys.KeyChecks = test_keys("fifteen bytes..") {
  expect_no_start("", "ADMIN_TOKEN")
}

test "the server refuses a time zone that doesn't exist" with Keys, keys.KeyChecks = test_keys() {
  expect_no_start("TIME_ZONE=Mars/Olympus", "TIME_ZONE")
}
