// An inspector files a void report again.
import keys
import tasks
import server/scenarios
import ./county {
  County, new_kitchen, new_person, post_appeal, post_decision, post_void, refusal, report_json,
  result_of, skip_days, test_keys,
}
import ./kitchen {
  due, grade, history, items, repeats, replacement, report, saved_id, shown, void, with_kitchen,
}

with scenarios
with Keys, keys.KeyChecks = test_keys()

test "only a void report is replaced, by its own inspector at its own kitchen, and only once" {
  with_kitchen(here => {
    first = saved_id(report(here, here.ida, "04-01", []))
    expect refusal(replacement(here, here.ida, first, "04-01", [])) == "409 not_replaceable"

    void(here, first)
    next_door = County { ..here, kitchen: new_kitchen(here.sue, "Next door", here.olga) }
    expect refusal(replacement(here, here.jon, first, "04-01", [])) == "409 not_replaceable"
    expect refusal(replacement(next_door, here.ida, first, "04-01", [])) == "409 not_replaceable"

    replies = tasks.map_index(6, _ => replacement(here, here.ida, first, "04-01", []))
    refusals = replies.filter(reply => reply.status() != 201).map(reply => refusal(reply))
    expect refusals.size == 5 and refusals.all(text => text == "409 not_replaceable")

    second = shown(here, first).int_at("replaced_by")
    void(here, second)
    expect refusal(replacement(here, here.ida, first, "04-01", [])) == "409 not_replaceable"
    third = saved_id(replacement(here, here.ida, second, "04-01", []))
    expect history(here) == [third, second, first]

    listed = here.olga.client.get("/premises/{here.kitchen}/inspections")
    expect List.filled_by(3, at => listed.json_at("items.{at}.replaces"))
      == ["{second}", "{first}", "null"]
    expect List.filled_by(3, at => listed.json_at("items.{at}.replaced_by"))
      == ["null", "{third}", "{second}"]
  })
}

test "not_replaceable comes after a report's own faults, and before those of its place" {
  with_kitchen(here => {
    poor = saved_id(report(here, here.ida, "02-01", ["raw-meat"]))
    for id in [poor, 99, 0, -1, Int.max_value()] {
      for day in ["02-01", "02-02"] {
        expect refusal(replacement(here, here.ida, id, day, [])) == "409 not_replaceable"
      }
    }

    for (day, answered, expected) in [
      ("2026-02-02", ["floor"], "400 missing_item"),
      ("2028-01-01", copy items, "400 future_visit"),
      ("2025-01-01", copy items, "409 no_checklist"),
    ] {
      expect refusal(here.inspect(here.ida, day, [], answered, replaces: 99)) == expected
    }
  })
}

test "a null replaces is left out, and anything else has to be an id" {
  with_kitchen(here => {
    for (value, status) in [(`"1"`, 400), ("1.5", 400), ("true", 400), ("null", 201)] {
      body = report_json("2026-03-01", [], items, replaces: 999).replace("999", value)
      expect here.ida.client.post("/premises/{here.kitchen}/inspections", body).status() == status
    }
  })
}

test "a replacement with another date is graded by that day's version" {
  with_kitchen(here => {
    june = kitchen.checklist.replace("01-01", "06-01").replace(`"C"`, `"B"`)
    june_id = saved_id(here.sue.client.post("/checklists", june))
    submitted = report(here, here.ida, "05-01", ["raw-meat"])
    mistaken = saved_id(submitted)
    void(here, mistaken)

    new = replacement(here, here.ida, mistaken, "06-05", ["raw-meat"])
    expect result_of(new) == "95 B" and new.int_at("checklist_id") == june_id
    expect due(here.sue) == [saved_id(new)]
    expect result_of(shown(here, mistaken)) == "95 C"
    expect shown(here, mistaken).int_at("checklist_id") == submitted.int_at("checklist_id")
  })
}

test "a replacement inherits no appeal or decision, and has its own 14 days" {
  with_kitchen(here => {
    first = saved_id(report(here, here.ida, "02-01", ["raw-meat"]))
    expect post_appeal(here.olga, first, ["raw-meat"]).status() == 201
    void(here, first)

    skip_days(20)
    new = replacement(here, here.ida, first, "02-01", ["raw-meat"])
    second = saved_id(new)
    expect not new.body.contains(`"appeal":`) and new.text_at("appeal_by") == "2027-04-04"
    expect post_appeal(here.olga, second, ["raw-meat"]).status() == 201
    expect result_of(post_decision(here.sue, second, ["raw-meat"])) == "100 A"

    void(here, second)
    expect result_of(shown(here, second)) == "100 A"
    third = replacement(here, here.ida, second, "02-01", ["raw-meat"])
    expect result_of(third) == "100 A" and not third.body.contains(`"decision":`)
  })
}

// ## Its place

test "a replacement with the same date takes the void report's place, even between two visits" {
  with_kitchen(here => {
    idas = saved_id(report(here, here.ida, "03-01", ["raw-meat"]))
    jons = saved_id(report(here, here.jon, "03-01", [], "after"))
    kims = saved_id(report(here, new_person("Kim", "inspector"), "03-01", ["floor"], "after"))
    void(here, jons)
    expect shown(here, kims).int_at("reinspection_of") == idas

    new = saved_id(replacement(here, here.jon, jons, "03-01", ["raw-meat"]))
    expect shown(here, new).int_at("replaces") == jons
    expect shown(here, jons).int_at("replaced_by") == new
    expect history(here) == [kims, new, jons, idas]
    expect shown(here, new).int_at("reinspection_of") == idas
    expect shown(here, kims).int_at("reinspection_of") == new
    expect repeats(here) == ["raw-meat Ida Jon"] and grade(here) == "B"

    void(here, new)
    for word in ["before", "after"] {
      expect refusal(replacement(here, here.jon, new, "03-01", [], word)) == "409 same_day_conflict"
    }

    newest = saved_id(replacement(here, here.jon, new, "03-01", []))
    expect history(here) == [kims, newest, new, jons, idas]
  })
}

test "a void report holds its day, and only its replacement for that day is let past the checks" {
  with_kitchen(here => {
    later = saved_id(report(here, here.ida, "02-10", ["raw-meat"]))
    earlier = saved_id(report(here, here.ida, "02-01", ["raw-meat"]))
    void(here, later)
    expect refusal(report(here, here.jon, "02-10", [])) == "409 same_day_visit"
    expect refusal(replacement(here, here.ida, later, "02-11", [])) == "409 same_inspector"
    expect refusal(replacement(here, here.ida, later, "02-01", [])) == "409 same_day_visit"

    new = replacement(here, here.ida, later, "02-10", ["raw-meat", "rest"])
    expect result_of(new) == "15 F" and new.json_at("reinspection_of") == "null"
    expect due(here.sue) == [earlier, saved_id(new)] and grade(here) == "F"
  })
}

test "replacing the morning's report doesn't settle the afternoon's breach" {
  with_kitchen(here => {
    morning = saved_id(report(here, here.jon, "03-01", ["floor"]))
    breach = saved_id(report(here, here.ida, "03-01", ["raw-meat"], "after"))
    void(here, morning)
    expect refusal(replacement(here, here.jon, morning, "03-01", [], "after"))
      == "409 same_day_conflict"

    new = replacement(here, here.jon, morning, "03-01", [], each(none, some("before")))
    expect new.json_at("reinspection_of") == "null"
    expect due(here.sue) == [breach] and grade(here) == "C"
    expect refusal(report(here, here.ida, "03-02", [])) == "409 same_inspector"
  })
}

test "a replacement keeps its place among other kitchens' visits too" {
  with_kitchen(here => {
    next_door = County { ..here, kitchen: new_kitchen(here.sue, "Next door", here.olga) }
    _ = saved_id(report(here, here.ida, "02-01", ["raw-meat"]))
    _ = saved_id(report(next_door, here.jon, "02-01", ["raw-meat"]))
    first = saved_id(report(here, here.jon, "03-01", ["raw-meat"]))
    second = saved_id(report(next_door, here.ida, "03-01", ["raw-meat"]))

    void(here, first)
    new = saved_id(replacement(here, here.jon, first, "03-01", ["raw-meat"]))
    expect due(here.sue) == [new, second]
    expect repeats(here) == ["raw-meat Jon Ida", "raw-meat Ida Jon"]
    next = here.sue.client.get("/reports/repeat-critical-failures?limit=1").text_at("next")
    expect repeats(here, "?after={next}") == ["raw-meat Ida Jon"]
  })
}

test "a replacement keeps its place among other kitchens' visits when it went before another" {
  with_kitchen(here => {
    next_door = County { ..here, kitchen: new_kitchen(here.sue, "Next door", here.olga) }
    for there in [copy here, copy next_door] {
      _ = saved_id(report(there, here.jon, "02-01", ["raw-meat"]))
    }

    x = saved_id(report(here, here.ida, "03-01", ["raw-meat"]))
    y = saved_id(report(next_door, here.ida, "03-01", ["raw-meat"]))
    z = saved_id(report(next_door, here.ida, "03-01", ["raw-meat"], "before"))
    path = "/reports/repeat-critical-failures"
    expect due(here.sue) == [z, x, y]
    expect county.listed_ids(here.sue, path, "later_inspection_id") == [y, x, z]

    void(here, z)
    new = saved_id(replacement(next_door, here.ida, z, "03-01", ["raw-meat"]))
    expect due(here.sue) == [new, x, y]
    expect county.listed_ids(here.sue, path, "later_inspection_id") == [y, x, new]
  })
}

// ## Its same_day

test "a replacement can't say that it came before a breach, and then count as its re-inspection" {
  with_kitchen(here => {
    breach = saved_id(report(here, here.ida, "02-01", ["raw-meat"]))
    slip = saved_id(report(here, here.jon, "02-01", [], "after"))
    expect post_void(here.jon, slip).status() == 201

    refused = replacement(here, here.jon, slip, "02-01", [], "before")
    expect refusal(refused) == "409 same_day_conflict" and history(here) == [slip, breach]
    expect refused.text_at("error")
      .contains("Leave out same_day to keep that place, or leave out replaces to go elsewhere.")

    if each("morning", "evening") == "morning" {
      _ = saved_id(report(here, here.jon, "02-01", [], "before"))
      expect grade(here) == "C" and due(here.sue) == [breach]
    } else {
      new = replacement(here, here.jon, slip, "02-01", [], "after")
      expect new.int_at("reinspection_of") == breach and grade(here) == "A"
    }
  })
}

test "a replacement's same_day has to be true of the day's visits that aren't void" {
  with_kitchen(here => {
    _ = saved_id(report(here, here.ida, "03-01", ["raw-meat"]))
    jons = saved_id(report(here, here.jon, "03-01", [], "after"))
    kims = saved_id(report(here, new_person("Kim", "inspector"), "03-01", ["floor"], "after"))
    void(here, jons)
    for word in ["before", "after"] {
      expect refusal(replacement(here, here.jon, jons, "03-01", [], word))
        == "409 same_day_conflict"
    }

    expect refusal(replacement(here, here.ida, jons, "03-01", [], "before"))
      == "409 not_replaceable"

    void(here, kims)
    expect refusal(replacement(here, here.jon, jons, "03-01", [], "before"))
      == "409 same_day_conflict"
    expect replacement(here, here.jon, jons, "03-01", [], "after").status() == 201
  })
}

test "where a kitchen's only report is void, its replacement may say either" {
  with_kitchen(here => {
    only = saved_id(report(here, here.jon, "03-01", []))
    void(here, only)
    expect replacement(here, here.jon, only, "03-01", [], each("before", "after")).status() == 201
  })
}
