// Helpers for the scenes, which run the real server beside an empty database, on a simulated
// network and clock. Each scene starts on 2027-03-01, just after 09:00 UTC.
import json
import keys { FakeKeys }
import tasks
import server/db { Schema }
import server/scenarios { Reply, TestClient, as_user, day, kill, start, wait }
import server/test_db
import ./database
import ./main

const admin_token: Str = "the admin's token for tests"

// The test database accepts any client, so its password is empty.
pub fn test_keys(token: Str = admin_token) -> FakeKeys {
  FakeKeys.with_keys([("DATABASE_URL", "".bytes), ("ADMIN_TOKEN", token.bytes)])
}

pub fn with_server(scene: fn()) { with_settings([], scene) }

pub fn with_settings(settings: [Str], scene: fn()) {
  test_db.run(main.main, database.Migrations.steps, settings: settings, scene)
}

// Time passes quickest while the server is off.
pub fn skip_time(duration: Duration) {
  kill()
  wait(duration)
  start([])
}

pub fn skip_days(count: Int) { skip_time(day * count) }

pub fn with_token(name: Str, token: Str) -> TestClient {
  as_user(name).with_header("authorization", "Bearer {token}")
}

pub data Person { id: Int, client: TestClient }

pub fn admin() -> Person { Person { id: 1, client: with_token("admin", admin_token) } }

pub fn post_account(client: TestClient, name: Str, role: Str) -> Reply {
  client.post("/accounts", json.object().text("name", name).text("role", role).finish())
}

pub fn new_person(name: Str, role: Str) -> Person {
  id = post_account(admin().client, name, role).int_at("id")
  Person {
    id,
    client: with_token(name, admin().client.post("/accounts/{id}/token", "").text_at("token")),
  }
}

pub fn with_key(person: Person) -> Person {
  Person { ..person, client: person.client.with_header("idempotency-key", "k") }
}

// ## Checklists

// It's out of 100, and its first two items are critical.
pub fn checklist_json(effective_from: Str) -> Text {
  `{"effective_from":"DAY","thresholds":{"a":90,"b":80,"c":70},"critical_cap":"C","items":[`.replace(
    "DAY",
    effective_from,
  )
    + `{"code":"raw-meat","title":"Raw meat is below salad","points":5,"is_critical":true},`
    + `{"code":"pests","title":"No sign of pests","points":3,"is_critical":true},`
    + `{"code":"floor","title":"The floor is clean","points":15,"is_critical":false},`
    + `{"code":"rest","title":"The rest is clean","points":77,"is_critical":false}]}`
}

pub fn post_checklist(by: Person, effective_from: Str) -> Reply {
  by.client.post("/checklists", checklist_json(effective_from))
}

// ## Premises

pub fn post_premises(by: Person, name: Str, owner_id: Int) -> Reply {
  body = json.object().text("name", name).text("address", "1 Main St").int("owner_id", owner_id)
  by.client.post("/premises", body.finish())
}

pub fn new_kitchen(by: Person, name: Str, owner: Person) -> Int {
  post_premises(by, name, owner.id).int_at("id")
}

pub fn post_owner(by: Person, kitchen: Int, owner_id: Int) -> Reply {
  by.client.post("/premises/{kitchen}/owner", json.object().int("owner_id", owner_id).finish())
}

// ## Inspections

// Sue supervises Ida and Jon, Olga owns the kitchen, and a checklist has been in force since 2026.
pub data County { sue: Person, ida: Person, jon: Person, olga: Person, kitchen: Int }

pub fn with_county(scene: fn(County)) { with_server(() => scene(new_county())) }

pub fn new_county() -> County {
  here = county_without_checklist()
  expect post_checklist(here.sue, "2026-01-01").status() == 201
  here
}

pub fn county_without_checklist() -> County {
  (sue, olga) = (new_person("Sue", "supervisor"), new_person("Olga", "owner"))
  kitchen = new_kitchen(sue, "Olga's", olga)
  County {
    sue,
    ida: new_person("Ida", "inspector"),
    jon: new_person("Jon", "inspector"),
    olga,
    kitchen,
  }
}

// The same people at a new kitchen, which is Olga's unless another owner is given.
pub fn County.next_door(self, owner: Person? = none) -> County {
  County { ..self, kitchen: new_kitchen(@sue, "Next door", owner else @olga) }
}

pub const usual_items: [Str] = ["raw-meat", "pests", "floor", "rest"]

pub fn report_json(
  visited_on: Str,
  failed: [Str],
  items: [Str] = usual_items,
  same_day: Str? = none,
  replaces: Int? = none,
  record_anyway: Str? = none,  // any JSON
) -> Text {
  answers =
    items.map(item => json.object().text("item", item).put("passed", not failed.has(item)).finish())
  order = same_day.map(word => "\"same_day\":\"{word}\",") else ""
  link = replaces.map(id => "\"replaces\":{id},") else ""
  anyway = record_anyway.map(value => "\"record_anyway\":{value},") else ""
  "\{\"visited_on\":\"{visited_on}\",{order}{link}{anyway}\"findings\":[{answers.join(",")}]}"
}

pub fn County.inspect(
  self,
  by: Person,
  visited_on: Str,
  failed: [Str],
  items: [Str] = usual_items,
  same_day: Str? = none,
  replaces: Int? = none,
  record_anyway: Str? = none,
) -> Reply {
  @post_report(by, report_json(visited_on, failed, items, same_day, replaces, record_anyway))
}

// This is for a body that `inspect` can't write.
pub fn County.post_report(self, by: Person, body: Str) -> Reply {
  by.client.post("/premises/{@kitchen}/inspections", body)
}

// ## Appeals

pub fn post_appeal(by: Person, inspection_id: Int, items: [Text]) -> Reply {
  body = json.object().put("items", items).text("reason", "That isn't what happened.").finish()
  by.client.post("/inspections/{inspection_id}/appeal", body)
}

pub fn post_decision(by: Person, inspection_id: Int, overturned: [Text]) -> Reply {
  body = json.object().put("overturned", overturned).text("reason", "I saw the photos.").finish()
  by.client.post("/inspections/{inspection_id}/appeal/decision", body)
}

// ## Void reports

pub fn post_void(by: Person, inspection_id: Int, reason: Str = "Wrong kitchen") -> Reply {
  by.client.post("/inspections/{inspection_id}/void", json.object().text("reason", reason).finish())
}

pub fn void(here: County, id: Int) { expect saved_id(post_void(here.sue, id)) == id }

// ## Races

type Winner = first | second | either

// Sends two people's requests at once, and returns their replies. A simulation tries too few orders
// to be sure that each of them wins, so those two are forced as well.
pub fn race(
  first: Person,
  firsts: fn() -> Reply,
  second: Person,
  seconds: fn() -> Reply,
) -> (Reply, Reply) {
  match each(Winner.all) {
    :first => overtake(second, () => firsts(), () => seconds())
    :second => {
      (won, lost) = overtake(first, () => seconds(), () => firsts())
      (lost, won)
    }
    :either => simulate(only: [], () => tasks.all(() => firsts(), () => seconds()))
  }
}

// Sends two requests, of which `loser` is the slow person's. Its transaction begins first, and then
// waits for their account until `winner` has been accepted. Returns the winner's reply first.
fn overtake(slow: Person, winner: fn() -> Reply, loser: fn() -> Reply) -> (Reply, Reply) {
  tasks.all(
    () => with db.Pool = db.new_pool(), db.Db = test_db.of_scene() {
      db.transaction_no_retry(tx => {
        _ = tx.one<Int>("select id from account where id = {slow.id} for no key update")
        wait(1s)
        waiting = tx.one<Int>(
          "select count(distinct pid) from pg_locks where pg_backend_pid() = any(pg_blocking_pids(pid))"
        )
        expect waiting is some(1)
        won = winner()
        expect won.status() < 300
        won
      })
    },
    () => {
      wait(500ms)
      loser()
    },
  )
}

// ## Replies

pub fn saved_id(reply: Reply) -> Int {
  expect reply.status() == 201
  reply.int_at("id")
}

// Returns an inspection's score and grade, as in "85 B".
pub fn result_of(reply: Reply) -> Text { "{reply.int_at("score")} {reply.text_at("grade")}" }

// Returns a refusal's status and code, as in "409 day_taken".
pub fn refusal(reply: Reply) -> Text { "{reply.status()} {reply.text_at("code")}" }

// ## What people see

data Listing is json.Json { items: List<json.RawJson>, next: Text? = none }

// Returns a list's items, which have to be the same in pages of one. `path` may have a query.
pub fn listed(viewer: Person, path: Str) -> List<Text> {
  one_by_one = "{path}{if path.has('?') { "&" } else { "?" }}limit=1"
  var paged = List<Text>(), after = ""
  loop {
    page = json.decode<Listing>(viewer.client.get("{one_by_one}&after={after}").body)
    paged += page.items.map(item => item.json())
    after = page.next else break
  }

  expect json.decode<Listing>(viewer.client.get(path).body).items.map(item => item.json()) == paged
  paged
}

pub fn listed_ids(viewer: Person, path: Str, field: Str = "id") -> List<Int> {
  listed(viewer, path).map(item => json.parse(item).at(field).int())
}

// Returns the report of each appeal that has this status, or of every appeal.
pub fn appealed_ids(viewer: Person, status: Str? = none) -> List<Int> {
  query = status.map(word => "?status={word}") else ""
  listed_ids(viewer, "/appeals{query}", "inspection_id")
}

pub fn shown(here: County, id: Int) -> Reply { here.olga.client.get("/inspections/{id}") }
pub fn due(viewer: Person) -> List<Int> { listed_ids(viewer, "/reinspections-due") }

pub fn history(here: County) -> List<Int> {
  listed_ids(here.olga, "/premises/{here.kitchen}/inspections")
}

pub fn grade(here: County) -> Text {
  letter = here.olga.client.get("/premises/{here.kitchen}").text_at("grade")
  expect here.olga.client.get("/premises").text_at("items.0.grade") == letter
  letter
}

pub const repeats_path: Str = "/reports/repeat-critical-failures"

// Returns a line for each repeat failure, as in "Olga's pests: Ida 2027-02-01, Jon 2027-02-08".
pub fn repeats(here: County, query: Str = "") -> List<Text> {
  listed(here.sue, "{repeats_path}{query}").map(item => {
    row = json.parse(item)
    visits = ["earlier", "later"].map(end => {
      "{row.at("{end}_inspector_name").text()} {row.at("{end}_visited_on").text()}"
    })

    "{row.at("premises_name").text()} {row.at("item").text()}: {visits.join(", ")}"
  })
}
