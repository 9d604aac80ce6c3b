import keys
import server/scenarios { anonymous }
import ./county { post_account, admin, test_keys, with_server, with_token }

with scenarios
with Keys, keys.KeyChecks = test_keys()

test "the admin adds accounts, but never another admin" {
  with_server(() => {
    expect post_account(admin(), "Olga", "owner").status() == 201
    expect post_account(admin(), "Eve", "admin").status() == 403
    expect post_account(admin(), "Eve", "chef").status() == 400
    expect post_account(admin(), " ", "owner").status() == 400
    expect post_account(anonymous(), "Eve", "owner").status() == 401
    expect post_account(with_token("eve", "a guess"), "Eve", "owner").status() == 401
  })
}
