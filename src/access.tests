// These find the routes by themselves, so they cover any that's added later.
import keys
import server/access_test { Customer }
import server/request_search
import server/scenarios { anonymous, served_routes }
import server/test_db
import server/two_worlds
import ./county {
  County, Person, admin, new_county, new_kitchen, new_person, post_appeal, post_checklist,
  post_decision, post_owner, post_void, report_json, test_keys, with_server,
}

with scenarios
with Keys, keys.KeyChecks = test_keys()

const everyone: Str = "owner inspector supervisor"

const roles_by_route: List<(Str, Str)> = [
  ("POST /accounts", "admin"),
  ("GET /accounts", "admin supervisor"),
  ("POST /accounts/:id/token", "admin"),
  ("DELETE /accounts/:id/token", "admin"),
  ("POST /checklists", "supervisor"),
  ("GET /checklists", everyone),
  ("GET /checklists/:id", everyone),
  ("GET /checklists/in-force", everyone),
  ("DELETE /checklists/:id", "supervisor"),
  ("POST /premises", "supervisor"),
  ("POST /premises/:id/owner", "supervisor"),
  ("GET /premises", everyone),
  ("GET /premises/:id", everyone),
  ("POST /premises/:id/inspections", "inspector"),
  ("GET /premises/:id/inspections", everyone),
  ("GET /inspections/:id", everyone),
  ("GET /reinspections-due", everyone),
  ("POST /inspections/:id/appeal", "owner"),
  ("POST /inspections/:id/appeal/decision", "supervisor"),
  ("POST /inspections/:id/void", "inspector supervisor"),
  ("GET /appeals", everyone),
  ("GET /reports/repeat-critical-failures", "supervisor"),
  ("GET /reports/voided-inspections", "supervisor"),
]

test "each route needs a token, and refuses every role but its own" {
  with_server(() => {
    clients = Role.all.map(role => {
      (role, (if role is :admin { admin() } else { new_person(role.name, role.name) }).client)
    })

    for (method, pattern) in served_routes() {
      if pattern == "/healthz" { continue }
      (_, allowed) = roles_by_route.first_where(row => row.0 == "{method} {pattern}")
        else panic("say who may call {method} {pattern}")
      (path, body) = (pattern.replace(":id", "99"), if method == "POST" { "\{}" } else { "" })
      expect anonymous().call(method, path, body).status() == 401
      for (role, client) in clients {
        expect (client.call(method, path, body).status() != 403) == allowed.contains(role.name)
      }
    }
  })
}

// The checklists are the whole county's: one in force, and one that could still be withdrawn.
fn with_checklists(scene: fn()) {
  with_server(() => {
    sam = new_person("Sam", "supervisor")
    for day in ["2027-01-01", "2027-06-01"] { expect post_checklist(sam, day).status() == 201 }
    scene()
  })
}

// An owner has a kitchen with a decided appeal, a pending one, a result still to appeal, and
// two void reports.
fn set_up_kitchen(name: Str, has_replacement: Bool) -> Customer {
  (sue, olga) = (new_person("Sue", "supervisor"), new_person(name, "owner"))
  (ida, jon) = (new_person("Ida", "inspector"), new_person("Jon", "inspector"))

  // Each owner gets staff and a kitchen of their own, but the checklists are already published.
  here = County { sue, ida, jon, olga, kitchen: new_kitchen(sue, name, olga) }

  var ids = List<Int>()
  for at, inspector in [here.ida, here.jon, here.ida] {
    // With "before", a report is accepted again when the tests repeat it.
    body = report_json("2027-02-0{at + 1}", ["pests"], same_day: "before", record_anyway: "true")
      .replace(`"passed":false`, "\"passed\":false,\"note\":\"Mice at {name}\"")
    ids.push(here.post_report(inspector, body).int_at("id"))
  }

  for id in ids[..2] { _ = post_appeal(here.olga, id, ["pests"]) }
  _ = post_decision(here.sue, ids[0], [])

  // The tests copy these requests, which they couldn't make up.
  for is_replaced in [has_replacement, false] {
    mistaken = here.inspect(here.ida, "2027-01-15", [], same_day: "after").int_at("id")
    _ = post_void(here.sue, mistaken, "It wasn't at {name}")
    if is_replaced {
      _ = here.inspect(here.ida, "2027-01-15", [], replaces: mistaken)
    }
  }

  annex = new_kitchen(here.sue, "{name}'s annex", here.olga)
  _ = post_owner(here.sue, annex, here.olga.id)

  draft = post_checklist(here.sue, "{2100 + here.olga.id}-01-01").int_at("id")
  _ = here.sue.client.delete("/checklists/{draft}")
  for report in [
    "/reports/repeat-critical-failures?limit=1", "/reports/voided-inspections?limit=1",
  ] {
    _ = here.sue.client.get("{report}&after={here.sue.client.get(report).text_at("next")}")
  }

  Customer {
    people: [here.olga.client],
    staff: [here.sue.client, here.ida.client, here.jon.client, admin().client],
    staff_only: [
      "/accounts/*",
      "POST DELETE /checklists/*",
      "POST /premises/*",
      "POST /inspections/:id/appeal/decision",
      "POST /inspections/:id/void",
      "/reports/*",
    ],
    never_changes: [
      ([here.olga.client], "select * from decision"),
      ([here.olga.client], "select * from voiding"),
      ([here.olga.client], "select * from premises"),
    ],
  }
}

// The access test has to send a report twice, and a replacement only works once.
fn set_up_owner(name: Str) -> Customer { set_up_kitchen(name, has_replacement: false) }

test "each route keeps owners apart" {
  set_time_limit(5m)
  access_test.run(
    with_checklists,
    set_up_owner,
    [:shared("GET /checklists/*")],
    read_rows: test_db.rows,
  )
}

// Here every role sends requests.
fn set_up_everyone(name: Str) -> Customer {
  customer = set_up_kitchen(name, has_replacement: true)
  Customer { people: customer.people + customer.staff }
}

test "no request breaks a rule of the database's, or gets a 500" (seed: request_search.Seed) {
  set_time_limit(5m)
  request_search.run(with_checklists, seed, set_up_everyone)
}

// ## What another owner can tell
// A count, an order or a refusal can give a result away as well as its text can.

// Omar's own results and appeal give each of his lists something to show.
fn add_omar(here: County) -> Person {
  omar = new_person("Omar", "owner")
  his = here.next_door(omar)
  first = his.inspect(here.jon, "2027-02-01", ["pests"]).int_at("id")
  expect post_appeal(omar, first, ["pests"]).status() == 201
  expect his.inspect(here.ida, "2027-02-03", ["pests"]).status() == 201
  omar
}

type Secret = visit | appeal | decision | void

test "another owner can't tell that a kitchen had a visit, an appeal, a decision or a void" {
  set_time_limit(5m)
  secret = each(Secret.all)
  two_worlds.run(with_server, worlds => {
    here = new_county()
    omar = add_omar(here)
    id = here.inspect(here.jon, "2027-01-20", ["pests"]).int_at("id")
    if secret is :decision | :void { expect post_appeal(here.olga, id, ["pests"]).status() == 201 }

    made = worlds.secretly(owner: here.olga.client, outsiders: [omar.client, anonymous()], () => {
      match secret {
        :visit => here.inspect(here.ida, "2027-02-02", ["pests"])
        :appeal => post_appeal(here.olga, id, ["pests"])
        :decision => post_decision(here.sue, id, ["pests"])
        :void => post_void(here.sue, id)
      }
    })

    // The test couldn't make up an appeal that names the right item.
    for item in ["pests", "floor"] { _ = post_appeal(omar, made.int_at("id"), [item]) }
    worlds.also_get([
      "/appeals?limit=1", "/appeals?status=moot", "/reinspections-due?limit=1", "/premises?limit=1",
    ])
  })
}
