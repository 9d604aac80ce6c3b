import keys
import tasks
import server/scenarios { anonymous, wait }
import ./county {
  Person, admin, new_person, post_account, test_keys, with_county, with_server, with_token,
}

with scenarios
with Keys, keys.KeyChecks = test_keys()

test "the admin adds accounts, but never another admin" {
  with_server(() => {
    expect post_account(admin().client, "Olga", "owner").status() == 201
    expect post_account(admin().client, "Eve", "admin").status() == 403
    expect post_account(admin().client, "Eve", "chef").status() == 400
    expect post_account(admin().client, " ", "owner").status() == 400
    expect post_account(anonymous(), "Eve", "owner").status() == 401
    expect post_account(with_token("eve", "a guess"), "Eve", "owner").status() == 401
  })
}

test "a token works until it's replaced or revoked" {
  with_server(() => {
    sue = new_person("Sue", "supervisor")
    expect sue.client.get("/accounts").text_at("items.1.name") == "Sue"

    replaced =
      with_token("Sue", admin().client.post("/accounts/{sue.id}/token", "").text_at("token"))
    expect sue.client.get("/accounts").status() == 401
    expect replaced.get("/accounts").status() == 200

    expect admin().client.delete("/accounts/{sue.id}/token").status() == 204
    expect replaced.get("/accounts").status() == 401
  })
}

test "a report that's still arriving when its token is revoked isn't saved" {
  with_county(here => {
    slow_ida = Person { ..here.ida, client: here.ida.client.with_slow_body(2s) }
    (report, revocation) = tasks.all(
      () => here.inspect(slow_ida, "2027-03-01", ["pests"]),
      () => {
        wait(1s)
        admin().client.delete("/accounts/{here.ida.id}/token")
      },
    )

    expect revocation.status() == 204
    expect report.status() == 401
    expect here.olga.client.get("/premises/{here.kitchen}/inspections").int_at("items.size") == 0
  })
}

test "only the admin manages accounts" {
  with_server(() => {
    role = each("owner", "inspector", "supervisor")
    eve = new_person("Eve", role)
    expect post_account(eve.client, "Mal", "inspector").status() == 403
    expect eve.client.post("/accounts/{eve.id}/token", "").status() == 403
    expect eve.client.delete("/accounts/{eve.id}/token").status() == 403
    expect eve.client.get("/accounts").status() == if role == "supervisor" { 200 } else { 403 }
  })
}

test "neither the admin nor an unknown account gets a stored token" {
  with_server(() => {
    expect admin().client.post("/accounts/1/token", "").status() == 404
    expect admin().client.post("/accounts/99/token", "").status() == 404
  })
}
