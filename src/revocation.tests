// Once the admin has been told that a token is revoked or replaced, nothing more is saved with it,
// however far its requests had got. A new route that writes needs a line in `valid_write`.
import keys
import tasks
import server/scenarios { Reply, StoredRow, served_routes, wait }
import server/test_db
import ./county {
  County, Person, admin, checklist_json, new_county, new_person, post_appeal, post_checklist,
  report_json, test_keys, with_server,
}

with scenarios
with Keys, keys.KeyChecks = test_keys()

data Write { by: Person, method: Text, path: Text, body: Text }

// Sets up what the route needs, and returns a request that it would accept.
fn valid_write(here: County, method: Str, pattern: Str) -> Write {
  failed_visit = here.inspect(here.jon, "2027-02-01", ["pests"]).int_at("id")
  (by, id, body): (Person, Int, Text) = match "{method} {pattern}" {
    "POST /checklists" => (here.sue, 0, checklist_json("2027-06-01"))
    "DELETE /checklists/:id" =>
      (here.sue, post_checklist(here.sue, "2027-06-01").int_at("id"), "\{}")
    "POST /premises" =>
      (here.sue, 0, "\{\"name\":\"Annex\",\"address\":\"2 Main St\",\"owner_id\":{here.olga.id}}")
    "POST /premises/:id/owner" =>
      (here.sue, here.kitchen, "\{\"owner_id\":{new_person("Omar", "owner").id}}")
    "POST /premises/:id/inspections" => (here.ida, here.kitchen, report_json("2027-03-01", []))
    "POST /inspections/:id/appeal" =>
      (here.olga, failed_visit, `{"items":["pests"],"reason":"Unfair"}`)
    "POST /inspections/:id/appeal/decision" => {
      expect post_appeal(here.olga, failed_visit, ["pests"]).status() == 201
      (here.sue, failed_visit, `{"overturned":["pests"],"reason":"Agreed"}`)
    }
    "POST /inspections/:id/void" => {
      idas = here.inspect(here.ida, "2027-02-02", []).int_at("id")
      (each(here.sue, here.ida), idas, `{"reason":"Wrong kitchen"}`)
    }
    else => panic("give a valid request for {method} {pattern}")
  }

  Write { by, method, path: pattern.replace(":id", "{id}"), body }
}

// The admin's token is a setting, so it can't be revoked while the server runs.
fn each_write() -> Write {
  (method, pattern) = each(served_routes()
    .filter(((verb, path)) => { verb != "GET" and not path.starts_with("/accounts") }))

  valid_write(new_county(), method, pattern)
}

fn Write.send(self, over: Duration = 0s) -> Reply {
  @by.client.with_slow_body(over).call(@method, @path, @body)
}

// Revokes or replaces the writer's token. Returns the rows as they are when the admin is told so.
fn end_token(write: Write, method: Str) -> List<StoredRow>? {
  reply = admin().client.call(method, "/accounts/{write.by.id}/token", "")
  if reply.end is :status(201 | 204) { test_db.read_rows() } else { none }
}

test "a slow write is accepted while its token lasts" {
  with_server(() => { expect each_write().send(over: 2s).status() < 300 })
}

test "a write whose token ends while its body arrives is refused" {
  set_time_limit(2m)
  with_server(() => {
    (write, method) = (each_write(), each("DELETE", "POST"))
    (reply, rows_then) = tasks.all(
      () => write.send(over: 2s),
      () => {
        wait(1s)
        end_token(write, method)
      },
    )

    expect rows_then == some(test_db.read_rows())
    expect reply.status() == 401
  })
}

test "wherever a write is held up, it isn't saved after its token has ended" {
  set_time_limit(5m)
  with_server(() => {
    write = each_write()
    (_, rows_then) = simulate(only: [:slow], () => {
      tasks.all(
        () => write.send(),
        () => {
          wait(500ms)
          end_token(write, "DELETE")
        },
      )
    })

    // The delay may have failed the admin's request instead, and then the token hasn't ended.
    if rows_then is some(rows) { expect test_db.read_rows() == rows }
  })
}
