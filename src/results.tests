import keys
import server/scenarios
import ./county { new_person, test_keys, with_county }

with scenarios
with Keys, keys.KeyChecks = test_keys()

test "a kitchen's history and grade go by the day of each visit, not by when it was reported" {
  with_county(here => {
    (olga, path) = (here.olga.client, "/premises/{here.kitchen}")
    expect olga.get(path).json_at("grade") == "null"

    morning = here.inspect(here.ida, "2027-02-10", []).int_at("id")
    afternoon = here.inspect(here.ida, "2027-02-10", ["floor"], same_day: "after").int_at("id")
    late = here.inspect(here.jon, "2027-02-01", ["rest"]).int_at("id")
    expect olga.get(path).text_at("grade") == "B"
    expect olga.get("/premises").text_at("items.0.grade") == "B"

    first_page = olga.get("{path}/inspections?limit=2")
    expect first_page.int_at("items.0.id") == afternoon
      and first_page.int_at("items.1.id") == morning
    expect olga.get("{path}/inspections?after={first_page.text_at("next")}").int_at("items.0.id")
      == late
    expect new_person("Omar", "owner").client.get("{path}/inspections").status() == 404
  })
}

test "a re-inspection is due until another inspector visits, and is offered only to the others" {
  with_county(here => {
    _ = here.inspect(here.ida, "2027-01-10", ["floor"])
    expect here.sue.client.get("/reinspections-due").int_at("items.size") == 0

    poor = here.inspect(here.ida, "2027-02-01", ["pests"]).int_at("id")
    for person in [here.sue, here.jon, here.olga] {
      expect person.client.get("/reinspections-due").int_at("items.0.id") == poor
    }

    for person in [here.ida, new_person("Omar", "owner")] {
      expect person.client.get("/reinspections-due").int_at("items.size") == 0
    }

    _ = here.inspect(here.jon, "2027-02-08", [])
    expect here.sue.client.get("/reinspections-due").int_at("items.size") == 0
  })
}
