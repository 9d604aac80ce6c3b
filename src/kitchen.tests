// Helpers for scenes that follow a kitchen through 2026, under a checklist of three items.
import server/scenarios { Reply }
import ./county { County, Person, county_without_checklist, listed_ids, post_void, with_server }

pub const checklist: Str = `
  {"effective_from":"2026-01-01","thresholds":{"a":90,"b":80,"c":70},"critical_cap":"C","items":[
    {"code":"raw-meat","title":"Raw meat is below salad","points":5,"is_critical":true},
    {"code":"floor","title":"The floor is clean","points":15,"is_critical":false},
    {"code":"rest","title":"The rest is clean","points":80,"is_critical":false}]}
  `

pub fn with_kitchen(scene: fn(County)) {
  with_server(() => {
    here = county_without_checklist()
    expect here.sue.client.post("/checklists", checklist).status() == 201
    scene(here)
  })
}

pub const items: [Str] = ["raw-meat", "floor", "rest"]

// `day` is in 2026.
pub fn report(here: County, by: Person, day: Str, failed: [Str], same_day: Str? = none) -> Reply {
  here.inspect(by, "2026-{day}", failed, items, same_day)
}

pub fn replacement(
  here: County,
  by: Person,
  id: Int,
  day: Str,
  failed: [Str],
  same_day: Str? = none,
) -> Reply {
  here.inspect(by, "2026-{day}", failed, items, same_day, replaces: id)
}

pub fn saved_id(reply: Reply) -> Int {
  expect reply.status() == 201
  reply.int_at("id")
}

pub fn void(here: County, id: Int) { expect saved_id(post_void(here.sue, id)) == id }

pub fn shown(here: County, id: Int) -> Reply { here.olga.client.get("/inspections/{id}") }
pub fn due(viewer: Person) -> List<Int> { listed_ids(viewer, "/reinspections-due") }

pub fn history(here: County) -> List<Int> {
  listed_ids(here.olga, "/premises/{here.kitchen}/inspections")
}

pub fn grade(here: County) -> Text {
  letter = here.olga.client.get("/premises/{here.kitchen}").text_at("grade")
  expect here.olga.client.get("/premises").text_at("items.0.grade") == letter
  letter
}

pub fn repeats(here: County, query: Str = "") -> List<Text> {
  reply = here.sue.client.get("/reports/repeat-critical-failures{query}")
  List.filled_by(reply.int_at("items.size"), at => {
    ["item", "earlier_inspector_name", "later_inspector_name"]
      .map(field => reply.text_at("items.{at}.{field}"))
      .join(" ")
  })
}
