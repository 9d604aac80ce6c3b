// An inspector files a void report again.
import keys
import tasks
import server/scenarios
import ./county {
  County, new_kitchen, post_appeal, post_decision, refusal, report_json, result_of, skip_days,
  test_keys,
}
import ./kitchen { due, history, items, replacement, report, saved_id, shown, void, with_kitchen }

with scenarios
with Keys, keys.KeyChecks = test_keys()

test "only a void report is replaced, by its own inspector at its own kitchen, and only once" {
  with_kitchen(here => {
    first = saved_id(report(here, here.ida, "04-01", []))
    expect refusal(replacement(here, here.ida, first, "04-01", [])) == "409 not_replaceable"

    void(here, first)
    next_door = County { ..here, kitchen: new_kitchen(here.sue, "Next door", here.olga) }
    expect refusal(replacement(here, here.jon, first, "04-01", [])) == "409 not_replaceable"
    expect refusal(replacement(next_door, here.ida, first, "04-01", [])) == "409 not_replaceable"

    replies = tasks.map_index(6, _ => replacement(here, here.ida, first, "04-01", [], "after"))
    refusals = replies.filter(reply => reply.status() != 201).map(reply => refusal(reply))
    expect refusals.size == 5 and refusals.all(text => text == "409 not_replaceable")

    second = shown(here, first).int_at("replaced_by")
    void(here, second)
    expect refusal(replacement(here, here.ida, first, "04-01", [])) == "409 not_replaceable"
    third = saved_id(replacement(here, here.ida, second, "04-01", [], "after"))
    expect history(here) == [third, second, first]

    listed = here.olga.client.get("/premises/{here.kitchen}/inspections")
    expect List.filled_by(3, at => listed.json_at("items.{at}.replaces"))
      == ["{second}", "{first}", "null"]
    expect List.filled_by(3, at => listed.json_at("items.{at}.replaced_by"))
      == ["null", "{third}", "{second}"]
  })
}

test "not_replaceable comes after a report's own faults, and before those of its place" {
  with_kitchen(here => {
    poor = saved_id(report(here, here.ida, "02-01", ["raw-meat"]))
    for id in [poor, 99, 0, -1, Int.max_value()] {
      for day in ["02-01", "02-02"] {
        expect refusal(replacement(here, here.ida, id, day, [])) == "409 not_replaceable"
      }
    }

    for (day, answered, expected) in [
      ("2026-02-02", ["floor"], "400 missing_item"),
      ("2028-01-01", copy items, "400 future_visit"),
      ("2025-01-01", copy items, "409 no_checklist"),
    ] {
      expect refusal(here.inspect(here.ida, day, [], answered, replaces: 99)) == expected
    }
  })
}

test "a null replaces is left out, and anything else has to be an id" {
  with_kitchen(here => {
    for (value, status) in [(`"1"`, 400), ("1.5", 400), ("true", 400), ("null", 201)] {
      body = report_json("2026-03-01", [], items, replaces: 999).replace("999", value)
      expect here.ida.client.post("/premises/{here.kitchen}/inspections", body).status() == status
    }
  })
}

test "a replacement with another date is graded by that day's version" {
  with_kitchen(here => {
    june = kitchen.checklist.replace("01-01", "06-01").replace(`"C"`, `"B"`)
    june_id = saved_id(here.sue.client.post("/checklists", june))
    submitted = report(here, here.ida, "05-01", ["raw-meat"])
    mistaken = saved_id(submitted)
    void(here, mistaken)

    new = replacement(here, here.ida, mistaken, "06-05", ["raw-meat"])
    expect result_of(new) == "95 B" and new.int_at("checklist_id") == june_id
    expect due(here.sue) == [saved_id(new)]
    expect result_of(shown(here, mistaken)) == "95 C"
    expect shown(here, mistaken).int_at("checklist_id") == submitted.int_at("checklist_id")
  })
}

test "a replacement inherits no appeal or decision, and has its own 14 days" {
  with_kitchen(here => {
    first = saved_id(report(here, here.ida, "02-01", ["raw-meat"]))
    expect post_appeal(here.olga, first, ["raw-meat"]).status() == 201
    void(here, first)

    skip_days(20)
    new = replacement(here, here.ida, first, "02-01", ["raw-meat"], "after")
    second = saved_id(new)
    expect not new.body.contains(`"appeal":`) and new.text_at("appeal_by") == "2027-04-04"
    expect post_appeal(here.olga, second, ["raw-meat"]).status() == 201
    expect result_of(post_decision(here.sue, second, ["raw-meat"])) == "100 A"

    void(here, second)
    expect result_of(shown(here, second)) == "100 A"
    third = replacement(here, here.ida, second, "02-01", ["raw-meat"], "after")
    expect result_of(third) == "95 C" and not third.body.contains(`"decision":`)
  })
}
