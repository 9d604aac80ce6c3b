import keys
import tasks
import server/scenarios
import ./county {
  appealed_ids, checklist_json, new_person, post_appeal, post_decision, race, refusal, result_of,
  saved_id, shown, skip_days, test_keys, with_county,
}

with scenarios
with Keys, keys.KeyChecks = test_keys()

test "only its owner appeals an inspection, and filing changes no grade" {
  with_county(here => {
    omar = new_person("Omar", "owner")
    id = here.inspect(here.ida, "2027-03-01", ["pests"]).int_at("id")
    expect post_appeal(omar, id, ["pests"]).status() == 404
    for official in [here.ida, here.sue] {
      expect post_appeal(official, id, ["pests"]).status() == 403
    }

    filed = post_appeal(here.olga, id, ["pests"])
    expect filed.json_at("appeal.items") == `["pests"]` and filed.text_at("grade") == "C"
    expect here.sue.client.get("/appeals").int_at("items.0.inspection_id") == id
    expect omar.client.get("/appeals").int_at("items.size") == 0
  })
}

test "an appeal names failed items, each once" {
  with_county(here => {
    id = here.inspect(here.ida, "2027-03-01", ["pests"]).int_at("id")
    expect refusal(post_appeal(here.olga, id, ["pests", "floor"])) == "400 not_a_breach"
    expect refusal(post_appeal(here.olga, id, ["pests", "pests"])) == "400 repeated_item"
    expect post_appeal(here.olga, id, []).status() == 400
  })
}

test "an owner has 14 days from the report, however long ago the visit was" {
  with_county(here => {
    first = here.inspect(here.ida, "2027-01-05", ["floor"])
    second = here.inspect(here.ida, "2027-01-06", ["floor"])
    expect first.text_at("appeal_by") == "2027-03-15"

    skip_days(14)
    expect post_appeal(here.olga, first.int_at("id"), ["floor"]).status() == 201
    skip_days(1)
    expect refusal(post_appeal(here.olga, second.int_at("id"), ["floor"])) == "409 too_late"
  })
}

test "an inspection is appealed once, even if two appeals arrive together" {
  with_county(here => {
    id = here.inspect(here.ida, "2027-03-01", ["pests"]).int_at("id")
    statuses = tasks.map_index(2, _ => post_appeal(here.olga, id, ["pests"]).status())
    expect statuses.sorted() == [201, 409]
    expect refusal(post_appeal(here.olga, id, ["pests"])) == "409 already_appealed"
  })
}

// ## Decisions

test "a decision changes the grade, and leaves the findings as they were submitted" {
  with_county(here => {
    submitted = here.inspect(here.ida, "2027-03-01", ["pests", "floor"])
    id = submitted.int_at("id")
    _ = post_appeal(here.olga, id, ["pests", "floor"])
    expect post_decision(here.sue, id, ["pests"]).status() == 201

    shown = here.olga.client.get("/inspections/{id}")
    expect result_of(shown) == "85 B" and shown.json_at("has_critical_breach") == "false"
    expect shown.int_at("original_score") == 82 and shown.text_at("original_grade") == "C"
    expect shown.json_at("findings") == submitted.json_at("findings")
    expect shown.json_at("decision.overturned") == `["pests"]`
    expect shown.int_at("decision.decided_by") == here.sue.id
    expect here.olga.client.get("/premises/{here.kitchen}").text_at("grade") == "B"

    // The re-inspection is still owed, and still isn't Ida's.
    expect shown.json_at("needs_reinspection") == "true"
    expect refusal(here.inspect(here.ida, "2027-03-01", [], same_day: "after"))
      == "409 same_inspector"
  })
}

test "an appeal is decided by the visit's version, even after another has come into force" {
  with_county(here => {
    id = here.inspect(here.ida, "2027-03-01", ["pests", "raw-meat"]).int_at("id")
    _ = post_appeal(here.olga, id, ["pests"])
    harsher = checklist_json("2027-03-02").replace(`"C"`, `"F"`)
    expect here.sue.client.post("/checklists", harsher).status() == 201

    skip_days(30)
    expect result_of(post_decision(here.sue, id, ["pests"])) == "95 C"
  })
}

test "only a supervisor decides, only on what was contested, and only once" {
  with_county(here => {
    id = here.inspect(here.ida, "2027-03-01", ["pests", "floor"]).int_at("id")
    expect post_decision(here.sue, id, []).status() == 404

    _ = post_appeal(here.olga, id, ["pests"])
    for other in [here.olga, here.ida] {
      expect post_decision(other, id, ["pests"]).status() == 403
    }

    expect refusal(post_decision(here.sue, id, ["floor"])) == "400 not_contested"
    expect appealed_ids(here.sue, "pending") == [id]
      and appealed_ids(here.sue, "decided").is_empty()

    expect result_of(post_decision(here.sue, id, [])) == "82 C"
    expect refusal(post_decision(here.sue, id, ["pests"])) == "409 already_decided"
    expect appealed_ids(here.sue, "pending").is_empty()
      and appealed_ids(here.sue, "decided") == [id]
  })
}

test "a decision that lists an item twice is refused, and leaves the appeal pending" {
  with_county(here => {
    id = saved_id(here.inspect(here.ida, "2026-02-01", ["raw-meat", "floor"]))
    expect result_of(post_appeal(here.olga, id, ["raw-meat", "floor"])) == "80 C"

    twice = post_decision(here.sue, id, ["floor", "floor"])
    expect refusal(twice) == "400 repeated_item" and twice.text_at("field") == "floor"
    expect appealed_ids(here.sue, "pending") == [id]
    expect result_of(post_decision(here.sue, id, ["floor"])) == "95 C"
  })
}

test "when two supervisors decide at once, the grade is the one whose decision was accepted" {
  set_time_limit(5m)
  with_county(here => {
    sam = new_person("Sam", "supervisor")
    id = here.inspect(here.ida, "2027-03-01", ["pests"]).int_at("id")
    _ = post_appeal(here.olga, id, ["pests"])

    (sues, sams) = race(
      here.sue,
      () => post_decision(here.sue, id, ["pests"]),
      sam,
      () => post_decision(sam, id, []),
    )
    expect [sues.status(), sams.status()].sorted() == [201, 409]
    expect result_of(shown(here, id)) == if sues.status() == 201 { "100 A" } else { "97 C" }
  })
}
