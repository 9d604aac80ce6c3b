import keys
import server/scenarios { Reply }
import ./county {
  County, checklist_json, new_kitchen, post_appeal, post_decision, skip_days, test_keys,
  with_county,
}

with scenarios
with Keys, keys.KeyChecks = test_keys()

fn ask(here: County, query: Str = "") -> Reply {
  here.sue.client.get("/reports/repeat-critical-failures{query}")
}

fn lines(reply: Reply) -> List<Text> {
  json.decode<List<Repeat>>(reply.json_at("items")).map(row => {
    "{row.premises_name} {row.item}: {row.earlier_inspector_name} {row.earlier_visited_on}, "
      + "{row.later_inspector_name} {row.later_visited_on}"
  })
}

test "the report has each pair of visits with both inspectors, and is for supervisors" {
  with_county(here => {
    _ = here.inspect(here.ida, "2027-02-01", ["pests", "raw-meat", "floor"])
    _ = here.inspect(here.jon, "2027-02-08", ["pests", "raw-meat", "floor"])
    _ = here.inspect(here.ida, "2027-02-15", ["pests"])
    all: List<Text> = [
      "Olga's pests: Jon 2027-02-08, Ida 2027-02-15",
      "Olga's raw-meat: Ida 2027-02-01, Jon 2027-02-08",
      "Olga's pests: Ida 2027-02-01, Jon 2027-02-08",
    ]

    expect lines(ask(here)) == all
    expect lines(ask(here, "?after={ask(here, "?limit=2").text_at("next")}")) == [all[2]]
    expect lines(ask(here, "?item=raw-meat")) == [all[1]]
    expect lines(ask(here, "?since=2027-02-15&premises_id={here.kitchen}")) == [all[0]]
    expect lines(ask(here, "?premises_id=99")).is_empty()
    for other in [here.ida, here.olga] {
      expect other.client.get("/reports/repeat-critical-failures").status() == 403
    }
  })
}

test "another item, another kitchen or a visit in between isn't a repeat" {
  with_county(here => {
    next_door = County { ..here, kitchen: new_kitchen(here.sue, "Next door", here.olga) }
    _ = here.inspect(here.ida, "2027-02-01", ["pests"])
    _ = next_door.inspect(here.jon, "2027-02-02", ["pests"])
    _ = next_door.inspect(here.ida, "2027-02-03", ["raw-meat"])
    _ = here.inspect(here.jon, "2027-02-20", ["pests"])
    expect lines(ask(here)) == ["Olga's pests: Ida 2027-02-01, Jon 2027-02-20"]

    expect here.inspect(here.jon, "2027-02-10", []).status() == 201
    expect lines(ask(here)).is_empty()
  })
}

test "a breach counts while it's under appeal, and not once it's overturned" {
  with_county(here => {
    earlier = here.inspect(here.ida, "2027-02-01", ["pests", "raw-meat"])
    later = here.inspect(here.jon, "2027-02-08", ["pests", "raw-meat"])
    appealed = each(earlier, later).int_at("id")
    _ = post_appeal(here.olga, appealed, ["pests", "raw-meat"])
    expect lines(ask(here)).size == 2

    _ = post_decision(here.sue, appealed, ["raw-meat"])
    expect lines(ask(here)) == ["Olga's pests: Ida 2027-02-01, Jon 2027-02-08"]
  })
}

test "an item is matched across versions by its code, if it's critical in both" {
  with_county(here => {
    revised = checklist_json("2027-03-02")
      .replace("No sign of pests", "Free of vermin")
      .replace(`5,"is_critical":true`, `5,"is_critical":false`)
      .replace(`15,"is_critical":false`, `15,"is_critical":true`)
    expect here.sue.client.post("/checklists", revised).status() == 201

    skip_days(1)
    _ = here.inspect(here.ida, "2027-03-01", ["pests", "raw-meat", "floor"])
    _ = here.inspect(here.jon, "2027-03-02", ["pests", "raw-meat", "floor"])
    expect lines(ask(here)) == ["Olga's pests: Ida 2027-03-01, Jon 2027-03-02"]
    expect ask(here).text_at("items.0.title") == "Free of vermin"
  })
}
