import keys
import tasks
import server/scenarios
import ./county { new_county, new_person, post_appeal, refusal, skip_days, test_keys, with_server }

with scenarios
with Keys, keys.KeyChecks = test_keys()

test "only its owner appeals an inspection, and filing changes no grade" {
  with_server(() => {
    here = new_county()
    omar = new_person("Omar", "owner")
    id = here.inspect(here.ida, "2027-03-01", ["pests"]).int_at("id")
    expect post_appeal(omar, id, ["pests"]).status() == 404
    for official in [here.ida, here.sue] {
      expect post_appeal(official, id, ["pests"]).status() == 403
    }

    filed = post_appeal(here.olga, id, ["pests"])
    expect filed.json_at("appeal.items") == `["pests"]` and filed.text_at("grade") == "C"
    expect here.sue.client.get("/appeals").int_at("items.0.inspection_id") == id
    expect omar.client.get("/appeals").int_at("items.size") == 0
  })
}

test "an appeal names failed items, each once" {
  with_server(() => {
    here = new_county()
    id = here.inspect(here.ida, "2027-03-01", ["pests"]).int_at("id")
    expect refusal(post_appeal(here.olga, id, ["pests", "floors"])) == "400 not_a_breach"
    expect refusal(post_appeal(here.olga, id, ["pests", "pests"])) == "400 repeated_item"
    expect post_appeal(here.olga, id, []).status() == 400
  })
}

test "an owner has 14 days from the report, however long ago the visit was" {
  with_server(() => {
    here = new_county()
    first = here.inspect(here.ida, "2027-01-05", ["floors"])
    second = here.inspect(here.ida, "2027-01-06", ["floors"])
    expect first.text_at("appeal_by") == "2027-03-15"

    skip_days(14)
    expect post_appeal(here.olga, first.int_at("id"), ["floors"]).status() == 201
    skip_days(1)
    expect refusal(post_appeal(here.olga, second.int_at("id"), ["floors"])) == "409 too_late"
  })
}

test "an inspection is appealed once, even if two appeals arrive together" {
  with_server(() => {
    here = new_county()
    id = here.inspect(here.ida, "2027-03-01", ["pests"]).int_at("id")
    statuses = tasks.map_index(2, _ => post_appeal(here.olga, id, ["pests"]).status())
    expect statuses.sorted() == [201, 409]
    expect refusal(post_appeal(here.olga, id, ["pests"])) == "409 already_appealed"
  })
}
