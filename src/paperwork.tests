// The order in which reports are filed mustn't hide a breach.
import keys
import server/scenarios { Reply }
import ./county {
  County, Person, county_without_checklist, listed_ids, post_appeal, post_decision, refusal,
  result_of, test_keys, with_server,
}

with scenarios
with Keys, keys.KeyChecks = test_keys()

const checklist: Str = `
  {"effective_from":"2026-01-01","thresholds":{"a":90,"b":80,"c":70},"critical_cap":"C","items":[
    {"code":"raw-meat","title":"Raw meat is below salad","points":5,"is_critical":true},
    {"code":"floor","title":"The floor is clean","points":15,"is_critical":false},
    {"code":"rest","title":"The rest is clean","points":80,"is_critical":false}]}
  `

fn with_kitchen(scene: fn(County)) {
  with_server(() => {
    here = county_without_checklist()
    expect here.sue.client.post("/checklists", checklist).status() == 201
    scene(here)
  })
}

// `day` is in 2026.
fn report(here: County, by: Person, day: Str, failed: [Str]) -> Reply {
  here.inspect(by, "2026-{day}", failed, ["raw-meat", "floor", "rest"])
}

fn saved_id(reply: Reply) -> Int {
  expect reply.status() == 201
  reply.int_at("id")
}

fn shown(here: County, id: Int) -> Reply { here.olga.client.get("/inspections/{id}") }
fn due(viewer: Person) -> List<Int> { listed_ids(viewer, "/reinspections-due") }

fn grade(here: County) -> Text {
  letter = here.olga.client.get("/premises/{here.kitchen}").text_at("grade")
  expect here.olga.client.get("/premises").text_at("items.0.grade") == letter
  letter
}

fn repeats(here: County, query: Str = "") -> List<Text> {
  reply = here.sue.client.get("/reports/repeat-critical-failures{query}")
  List.filled_by(reply.int_at("items.size"), at => {
    ["item", "earlier_inspector_name", "later_inspector_name"]
      .map(field => reply.text_at("items.{at}.{field}"))
      .join(" ")
  })
}

// ## Late reports

test "a late breach is saved, and its inspector's later visit neither settles nor hides it" {
  with_kitchen(here => {
    clean = saved_id(report(here, here.ida, "02-10", []))
    breach = saved_id(report(here, here.ida, "02-01", ["raw-meat"]))
    expect result_of(shown(here, breach)) == "95 C"
    expect shown(here, breach).json_at("needs_reinspection") == "true"
    expect due(here.jon) == [breach] and due(here.ida).is_empty()
    expect result_of(shown(here, clean)) == "100 A"
    expect shown(here, clean).json_at("reinspection_of") == "null"
    expect grade(here) == "C"
    expect refusal(report(here, here.ida, "02-12", [])) == "409 same_inspector"

    follow_up = report(here, here.jon, "02-15", ["floor"])
    expect result_of(follow_up) == "85 B" and follow_up.int_at("reinspection_of") == breach
    expect grade(here) == "B" and due(here.sue).is_empty()
    expect report(here, here.ida, "02-20", []).status() == 201
  })
}

test "one visit settles several poor results, and names the latest" {
  with_kitchen(here => {
    later = saved_id(report(here, here.ida, "02-10", ["raw-meat"]))
    earlier = saved_id(report(here, here.ida, "02-01", ["raw-meat", "rest"]))
    expect result_of(shown(here, later)) == "95 C" and result_of(shown(here, earlier)) == "15 F"
    expect due(here.sue) == [earlier, later] and grade(here) == "F"
    expect repeats(here) == ["raw-meat Ida Ida"]

    expect report(here, here.jon, "02-15", []).int_at("reinspection_of") == later
    expect grade(here) == "A" and due(here.sue).is_empty()
  })
}

test "a due result counts toward the kitchen's grade as it stands after an appeal" {
  with_kitchen(here => {
    expect result_of(report(here, here.ida, "02-10", ["floor"])) == "85 B"
    breach = saved_id(report(here, here.ida, "02-01", ["raw-meat"]))
    expect grade(here) == "C"

    expect post_appeal(here.olga, breach, ["raw-meat"]).status() == 201
    expect result_of(post_decision(here.sue, breach, ["raw-meat"])) == "100 A"
    expect due(here.sue) == [breach] and grade(here) == "B"

    expect report(here, here.jon, "02-05", []).int_at("reinspection_of") == breach
    expect due(here.sue).is_empty() and grade(here) == "B"
  })
}
