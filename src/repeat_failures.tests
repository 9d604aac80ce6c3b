import keys
import server/scenarios
import ./county {
  checklist_json, listed, post_appeal, post_decision, repeats, repeats_path, skip_days, test_keys,
  with_county,
}

with scenarios
with Keys, keys.KeyChecks = test_keys()

test "the report has each pair of visits with both inspectors, and is for supervisors" {
  with_county(here => {
    _ = here.inspect(here.ida, "2027-02-01", ["pests", "raw-meat", "floor"])
    _ = here.inspect(here.jon, "2027-02-08", ["pests", "raw-meat", "floor"])
    _ = here.inspect(here.ida, "2027-02-15", ["pests"])
    all: List<Text> = [
      "Olga's pests: Jon 2027-02-08, Ida 2027-02-15",
      "Olga's raw-meat: Ida 2027-02-01, Jon 2027-02-08",
      "Olga's pests: Ida 2027-02-01, Jon 2027-02-08",
    ]

    expect repeats(here) == all
    next = here.sue.client.get("{repeats_path}?limit=2").text_at("next")
    expect here.sue.client.get("{repeats_path}?after={next}").json_at("items")
      == "[{listed(here.sue, repeats_path)[2]}]"
    expect repeats(here, "?item=raw-meat") == [all[1]]
    expect repeats(here, "?since=2027-02-15&premises_id={here.kitchen}") == [all[0]]
    expect repeats(here, "?premises_id=99").is_empty()
    for other in [here.ida, here.olga] { expect other.client.get(repeats_path).status() == 403 }
  })
}

test "another item, another kitchen or a visit in between isn't a repeat" {
  with_county(here => {
    next_door = here.next_door()
    _ = here.inspect(here.ida, "2027-02-01", ["pests"])
    _ = next_door.inspect(here.jon, "2027-02-02", ["pests"])
    _ = next_door.inspect(here.ida, "2027-02-03", ["raw-meat"])
    _ = here.inspect(here.jon, "2027-02-20", ["pests"])
    expect repeats(here) == ["Olga's pests: Ida 2027-02-01, Jon 2027-02-20"]

    expect here.inspect(here.jon, "2027-02-10", []).status() == 201
    expect repeats(here).is_empty()
  })
}

test "a breach counts while it's under appeal, and not once it's overturned" {
  with_county(here => {
    earlier = here.inspect(here.ida, "2027-02-01", ["pests", "raw-meat"])
    later = here.inspect(here.jon, "2027-02-08", ["pests", "raw-meat"])
    appealed = each(earlier, later).int_at("id")
    _ = post_appeal(here.olga, appealed, ["pests", "raw-meat"])
    expect repeats(here).size == 2

    _ = post_decision(here.sue, appealed, ["raw-meat"])
    expect repeats(here) == ["Olga's pests: Ida 2027-02-01, Jon 2027-02-08"]
  })
}

test "an item is matched across versions by its code, if it's critical in both" {
  with_county(here => {
    revised = checklist_json("2027-03-02")
      .replace("No sign of pests", "Free of vermin")
      .replace(`5,"is_critical":true`, `5,"is_critical":false`)
      .replace(`15,"is_critical":false`, `15,"is_critical":true`)
    expect here.sue.client.post("/checklists", revised).status() == 201

    skip_days(1)
    _ = here.inspect(here.ida, "2027-03-01", ["pests", "raw-meat", "floor"])
    _ = here.inspect(here.jon, "2027-03-02", ["pests", "raw-meat", "floor"])
    expect repeats(here) == ["Olga's pests: Ida 2027-03-01, Jon 2027-03-02"]
    expect here.sue.client.get(repeats_path).text_at("items.0.title") == "Free of vermin"
  })
}
