// An inspector files a void report again.
import keys
import tasks
import server/scenarios
import ./county {
  checklist_json, due, grade, history, listed_ids, new_person, post_appeal, post_decision,
  post_void, refusal, repeats, repeats_path, report_json, result_of, saved_id, shown, skip_days,
  test_keys, usual_items, void, with_county,
}

with scenarios
with Keys, keys.KeyChecks = test_keys()

test "only a void report is replaced, by its own inspector at its own kitchen, and only once" {
  with_county(here => {
    first = saved_id(here.inspect(here.ida, "2026-04-01", []))
    expect refusal(here.inspect(here.ida, "2026-04-01", [], replaces: first))
      == "409 not_replaceable"

    void(here, first)
    next_door = here.next_door()
    expect refusal(here.inspect(here.jon, "2026-04-01", [], replaces: first))
      == "409 not_replaceable"
    expect refusal(next_door.inspect(here.ida, "2026-04-01", [], replaces: first))
      == "409 not_replaceable"

    replies = tasks.map_index(6, _ => here.inspect(here.ida, "2026-04-01", [], replaces: first))
    refusals = replies.filter(reply => reply.status() != 201).map(reply => refusal(reply))
    expect refusals.size == 5 and refusals.all(text => text == "409 not_replaceable")

    second = shown(here, first).int_at("replaced_by")
    void(here, second)
    expect refusal(here.inspect(here.ida, "2026-04-01", [], replaces: first))
      == "409 not_replaceable"
    third = saved_id(here.inspect(here.ida, "2026-04-01", [], replaces: second))
    expect history(here) == [third, second, first]

    listed = here.olga.client.get("/premises/{here.kitchen}/inspections")
    expect List.filled_by(3, at => listed.json_at("items.{at}.replaces"))
      == ["{second}", "{first}", "null"]
    expect List.filled_by(3, at => listed.json_at("items.{at}.replaced_by"))
      == ["null", "{third}", "{second}"]
  })
}

test "not_replaceable comes after a report's own faults, and before those of its place" {
  with_county(here => {
    poor = saved_id(here.inspect(here.ida, "2026-02-01", ["raw-meat"]))
    for id in [poor, 99, 0, -1, Int.max_value()] {
      for day in ["2026-02-01", "2026-02-02"] {
        expect refusal(here.inspect(here.ida, day, [], replaces: id)) == "409 not_replaceable"
      }
    }

    for (day, answered, expected) in [
      ("2026-02-02", ["floor"], "400 missing_item"),
      ("2028-01-01", copy usual_items, "400 future_visit"),
      ("2025-01-01", copy usual_items, "409 no_checklist"),
    ] {
      expect refusal(here.inspect(here.ida, day, [], answered, replaces: 99)) == expected
    }
  })
}

test "a null replaces is left out, and anything else has to be an id" {
  with_county(here => {
    for (value, status) in [(`"1"`, 400), ("1.5", 400), ("true", 400), ("null", 201)] {
      body = report_json("2026-03-01", [], replaces: 999).replace("999", value)
      expect here.post_report(here.ida, body).status() == status
    }
  })
}

test "a replacement with another date is graded by that day's version" {
  with_county(here => {
    june = checklist_json("2026-06-01").replace(`"C"`, `"B"`)
    june_id = saved_id(here.sue.client.post("/checklists", june))
    submitted = here.inspect(here.ida, "2026-05-01", ["raw-meat"])
    mistaken = saved_id(submitted)
    void(here, mistaken)

    new = here.inspect(here.ida, "2026-06-05", ["raw-meat"], replaces: mistaken)
    expect result_of(new) == "95 B" and new.int_at("checklist_id") == june_id
    expect due(here.sue) == [saved_id(new)]
    expect result_of(shown(here, mistaken)) == "95 C"
    expect shown(here, mistaken).int_at("checklist_id") == submitted.int_at("checklist_id")
  })
}

test "a replacement doesn't inherit a pending appeal, and has 14 days for one of its own" {
  with_county(here => {
    first = saved_id(here.inspect(here.ida, "2026-02-01", ["raw-meat"]))
    expect post_appeal(here.olga, first, ["raw-meat"]).status() == 201
    void(here, first)

    skip_days(20)
    new = here.inspect(here.ida, "2026-02-01", ["raw-meat"], replaces: first)
    second = saved_id(new)
    expect not new.body.contains(`"appeal":`) and new.text_at("appeal_by") == "2027-04-04"
    expect post_appeal(here.olga, second, ["raw-meat"]).status() == 201
    expect result_of(post_decision(here.sue, second, ["raw-meat"])) == "100 A"
  })
}

// ## Its place

test "a replacement with the same date takes the void report's place, even between two visits" {
  with_county(here => {
    idas = saved_id(here.inspect(here.ida, "2026-03-01", ["raw-meat"]))
    jons = saved_id(here.inspect(here.jon, "2026-03-01", [], same_day: "after"))
    kims = saved_id(
      here.inspect(new_person("Kim", "inspector"), "2026-03-01", ["floor"], same_day: "after")
    )
    void(here, jons)
    expect shown(here, kims).int_at("reinspection_of") == idas

    new = saved_id(here.inspect(here.jon, "2026-03-01", ["raw-meat"], replaces: jons))
    expect shown(here, new).int_at("replaces") == jons
    expect shown(here, jons).int_at("replaced_by") == new
    expect history(here) == [kims, new, jons, idas]
    expect shown(here, new).int_at("reinspection_of") == idas
    expect shown(here, kims).int_at("reinspection_of") == new
    expect repeats(here) == ["Olga's raw-meat: Ida 2026-03-01, Jon 2026-03-01"]
    expect grade(here) == "B"

    void(here, new)
    for word in ["before", "after"] {
      expect refusal(here.inspect(here.jon, "2026-03-01", [], same_day: word, replaces: new))
        == "409 same_day_conflict"
    }

    newest = saved_id(here.inspect(here.jon, "2026-03-01", [], replaces: new))
    expect history(here) == [kims, newest, new, jons, idas]
  })
}

test "a void report holds its day, and only its replacement for that day is let past the checks" {
  with_county(here => {
    later = saved_id(here.inspect(here.ida, "2026-02-10", ["raw-meat"]))
    earlier = saved_id(here.inspect(here.ida, "2026-02-01", ["raw-meat"]))
    void(here, later)
    expect refusal(here.inspect(here.jon, "2026-02-10", [])) == "409 same_day_visit"
    expect refusal(here.inspect(here.ida, "2026-02-11", [], replaces: later))
      == "409 same_inspector"
    expect refusal(here.inspect(here.ida, "2026-02-01", [], replaces: later))
      == "409 same_day_visit"

    new = here.inspect(here.ida, "2026-02-10", ["raw-meat", "rest"], replaces: later)
    expect result_of(new) == "18 F" and new.json_at("reinspection_of") == "null"
    expect due(here.sue) == [earlier, saved_id(new)] and grade(here) == "F"
  })
}

test "replacing the morning's report doesn't settle the afternoon's breach" {
  with_county(here => {
    morning = saved_id(here.inspect(here.jon, "2026-03-01", ["floor"]))
    breach = saved_id(here.inspect(here.ida, "2026-03-01", ["raw-meat"], same_day: "after"))
    void(here, morning)
    expect refusal(here.inspect(here.jon, "2026-03-01", [], same_day: "after", replaces: morning))
      == "409 same_day_conflict"

    new = here.inspect(
      here.jon,
      "2026-03-01",
      [],
      same_day: each(none, some("before")),
      replaces: morning,
    )
    expect new.json_at("reinspection_of") == "null"
    expect due(here.sue) == [breach] and grade(here) == "C"
    expect refusal(here.inspect(here.ida, "2026-03-02", [])) == "409 same_inspector"
  })
}

test "a replacement keeps its place among other kitchens' visits too" {
  with_county(here => {
    next_door = here.next_door()
    _ = saved_id(here.inspect(here.ida, "2026-02-01", ["raw-meat"]))
    _ = saved_id(next_door.inspect(here.jon, "2026-02-01", ["raw-meat"]))
    first = saved_id(here.inspect(here.jon, "2026-03-01", ["raw-meat"]))
    second = saved_id(next_door.inspect(here.ida, "2026-03-01", ["raw-meat"]))

    void(here, first)
    new = saved_id(here.inspect(here.jon, "2026-03-01", ["raw-meat"], replaces: first))
    expect due(here.sue) == [new, second]
    expect repeats(here) == [
      "Next door raw-meat: Jon 2026-02-01, Ida 2026-03-01",
      "Olga's raw-meat: Ida 2026-02-01, Jon 2026-03-01",
    ]
  })
}

test "a replacement keeps its place among other kitchens' visits when it went before another" {
  with_county(here => {
    next_door = here.next_door()
    for there in [copy here, copy next_door] {
      _ = saved_id(there.inspect(here.jon, "2026-02-01", ["raw-meat"]))
    }

    x = saved_id(here.inspect(here.ida, "2026-03-01", ["raw-meat"]))
    y = saved_id(next_door.inspect(here.ida, "2026-03-01", ["raw-meat"]))
    z = saved_id(next_door.inspect(here.ida, "2026-03-01", ["raw-meat"], same_day: "before"))
    expect due(here.sue) == [z, x, y]
    expect listed_ids(here.sue, repeats_path, "later_inspection_id") == [y, x, z]

    void(here, z)
    new = saved_id(next_door.inspect(here.ida, "2026-03-01", ["raw-meat"], replaces: z))
    expect due(here.sue) == [new, x, y]
    expect listed_ids(here.sue, repeats_path, "later_inspection_id") == [y, x, new]
  })
}

// ## Its same_day

test "a replacement can't say that it came before a breach, and then count as its re-inspection" {
  with_county(here => {
    breach = saved_id(here.inspect(here.ida, "2026-02-01", ["raw-meat"]))
    slip = saved_id(here.inspect(here.jon, "2026-02-01", [], same_day: "after"))
    expect post_void(here.jon, slip).status() == 201

    refused = here.inspect(here.jon, "2026-02-01", [], same_day: "before", replaces: slip)
    expect refusal(refused) == "409 same_day_conflict" and history(here) == [slip, breach]
    expect refused.text_at("error")
      .contains("Leave out same_day to keep that place, or leave out replaces to go elsewhere.")

    if each("morning", "evening") == "morning" {
      _ = saved_id(here.inspect(here.jon, "2026-02-01", [], same_day: "before"))
      expect grade(here) == "C" and due(here.sue) == [breach]
    } else {
      new = here.inspect(here.jon, "2026-02-01", [], same_day: "after", replaces: slip)
      expect new.int_at("reinspection_of") == breach and grade(here) == "A"
    }
  })
}

test "a replacement's same_day has to be true of the day's visits that aren't void" {
  with_county(here => {
    _ = saved_id(here.inspect(here.ida, "2026-03-01", ["raw-meat"]))
    jons = saved_id(here.inspect(here.jon, "2026-03-01", [], same_day: "after"))
    kims = saved_id(
      here.inspect(new_person("Kim", "inspector"), "2026-03-01", ["floor"], same_day: "after")
    )
    void(here, jons)
    for word in ["before", "after"] {
      expect refusal(here.inspect(here.jon, "2026-03-01", [], same_day: word, replaces: jons))
        == "409 same_day_conflict"
    }

    expect refusal(here.inspect(here.ida, "2026-03-01", [], same_day: "before", replaces: jons))
      == "409 not_replaceable"

    void(here, kims)
    expect refusal(here.inspect(here.jon, "2026-03-01", [], same_day: "before", replaces: jons))
      == "409 same_day_conflict"
    expect here.inspect(here.jon, "2026-03-01", [], same_day: "after", replaces: jons).status()
      == 201
  })
}

test "where a kitchen's only report is void, its replacement may say either" {
  with_county(here => {
    only = saved_id(here.inspect(here.jon, "2026-03-01", []))
    void(here, only)
    expect here.inspect(
      here.jon,
      "2026-03-01",
      [],
      same_day: each("before", "after"),
      replaces: only,
    ).status() == 201
  })
}
