// The order in which reports are filed mustn't hide a breach.
import keys
import tasks
import server/scenarios { Reply }
import ./county {
  County, due, grade, history, new_person, post_appeal, post_decision, post_void, refusal, repeats,
  report_json, result_of, saved_id, shown, test_keys, with_county, with_key,
}

with scenarios
with Keys, keys.KeyChecks = test_keys()

// ## Late reports

test "a late breach is saved, and its inspector's later visit neither settles nor hides it" {
  with_county(here => {
    clean = saved_id(here.inspect(here.ida, "2026-02-10", []))
    breach = saved_id(here.inspect(here.ida, "2026-02-01", ["raw-meat"]))
    expect result_of(shown(here, breach)) == "95 C"
    expect shown(here, breach).json_at("needs_reinspection") == "true"
    expect due(here.jon) == [breach] and due(here.ida).is_empty()
    expect result_of(shown(here, clean)) == "100 A"
    expect shown(here, clean).json_at("reinspection_of") == "null"
    expect grade(here) == "C"
    expect refusal(here.inspect(here.ida, "2026-02-12", [])) == "409 same_inspector"

    follow_up = here.inspect(here.jon, "2026-02-15", ["floor"])
    expect result_of(follow_up) == "85 B" and follow_up.int_at("reinspection_of") == breach
    expect grade(here) == "B" and due(here.sue).is_empty()
    expect here.inspect(here.ida, "2026-02-20", []).status() == 201
  })
}

test "one visit settles several poor results, and names the latest" {
  with_county(here => {
    later = saved_id(here.inspect(here.ida, "2026-02-10", ["raw-meat"]))
    earlier = saved_id(here.inspect(here.ida, "2026-02-01", ["raw-meat", "rest"]))
    expect result_of(shown(here, later)) == "95 C" and result_of(shown(here, earlier)) == "18 F"
    expect due(here.sue) == [earlier, later] and grade(here) == "F"
    expect repeats(here) == ["Olga's raw-meat: Ida 2026-02-01, Ida 2026-02-10"]

    expect here.inspect(here.jon, "2026-02-15", []).int_at("reinspection_of") == later
    expect grade(here) == "A" and due(here.sue).is_empty()
  })
}

test "a due result counts toward the kitchen's grade as it stands after an appeal" {
  with_county(here => {
    expect result_of(here.inspect(here.ida, "2026-02-10", ["floor"])) == "85 B"
    breach = saved_id(here.inspect(here.ida, "2026-02-01", ["raw-meat"]))
    expect grade(here) == "C"

    expect post_appeal(here.olga, breach, ["raw-meat"]).status() == 201
    expect result_of(post_decision(here.sue, breach, ["raw-meat"])) == "100 A"
    expect due(here.sue) == [breach] and grade(here) == "B"

    expect here.inspect(here.jon, "2026-02-05", []).int_at("reinspection_of") == breach
    expect due(here.sue).is_empty() and grade(here) == "B"
  })
}

// ## A poor report that's recorded anyway

test "a second breach can be recorded while a colleague's visit in between is unfiled" {
  with_county(here => {
    first = saved_id(here.inspect(here.ida, "2026-02-01", ["raw-meat"]))
    refused = here.inspect(here.ida, "2026-02-10", ["raw-meat"])
    expect refusal(refused) == "409 same_inspector"

    recorded = here.inspect(here.ida, "2026-02-10", ["raw-meat"], record_anyway: "true")
    second = saved_id(recorded)
    expect refused.text_at("error").contains("record_anyway")
    expect recorded.json_at("reinspection_of") == "null"
    expect due(here.sue) == [first, second] and grade(here) == "C"
    expect repeats(here) == ["Olga's raw-meat: Ida 2026-02-01, Ida 2026-02-10"]

    expect here.inspect(here.jon, "2026-02-05", []).int_at("reinspection_of") == first
    expect due(here.sue) == [second] and repeats(here).is_empty() and grade(here) == "C"
  })
}

test "record_anyway lets in only a poor report, and changes nothing else" {
  with_county(here => {
    _ = saved_id(here.inspect(here.ida, "2026-02-01", ["raw-meat"]))
    fair: List<List<Str>> = [[], ["floor"]]
    for failed in fair {
      for refused in [
        here.inspect(here.ida, "2026-02-10", failed),
        here.inspect(here.ida, "2026-02-10", failed, record_anyway: "true"),
      ] {
        expect refusal(refused) == "409 same_inspector" and not refused.contains("record_anyway")
      }
    }

    for value in ["false", "null"] {
      expect refusal(here.inspect(here.ida, "2026-02-10", ["rest"], record_anyway: value))
        == "409 same_inspector"
    }

    for value in [`"yes"`, `"true"`, `""`, "1", "0", "[true]", `{}`] {
      expect here.inspect(here.ida, "2026-02-10", ["rest"], record_anyway: value).status() == 400
    }

    recorded = here.inspect(here.ida, "2026-02-10", ["rest"], record_anyway: "true")
    id = saved_id(recorded)
    expect result_of(recorded) == "23 F" and grade(here) == "F"
    expect refusal(here.inspect(here.ida, "2026-02-10", ["rest"], record_anyway: "true"))
      == "409 same_day_visit"
    expect refusal(post_void(here.ida, id)) == "409 poor_result"

    expect here.inspect(new_person("Kim", "inspector"), "2026-02-15", []).int_at("reinspection_of")
      == id
    expect due(here.sue).is_empty() and grade(here) == "A"
  })
}

// ## Visits on one day

test "a morning's clean visit that's filed second doesn't hide the afternoon's breach" {
  with_county(here => {
    breach = saved_id(here.inspect(here.ida, "2026-03-01", ["raw-meat"]))
    expect refusal(here.inspect(here.jon, "2026-03-01", [])) == "409 same_day_visit"
    expect here.inspect(here.jon, "2026-03-01", [], same_day: "noon").status() == 400
    expect history(here) == [breach]

    morning = here.inspect(here.jon, "2026-03-01", [], same_day: "before")
    expect morning.json_at("reinspection_of") == "null"
    expect grade(here) == "C" and due(here.sue) == [breach]
    expect history(here) == [breach, saved_id(morning)]
  })
}

test "a visit later that day is the re-inspection" {
  with_county(here => {
    breach = saved_id(here.inspect(here.ida, "2026-03-01", ["raw-meat"]))
    evening = here.inspect(here.jon, "2026-03-01", [], same_day: "after")
    expect evening.int_at("reinspection_of") == breach
    expect grade(here) == "A" and due(here.sue).is_empty()
    expect history(here) == [saved_id(evening), breach]
  })
}

test "an inspector's visit may go before their own breach that day, but not after it" {
  with_county(here => {
    breach = saved_id(here.inspect(here.ida, "2026-03-01", ["raw-meat"], same_day: "before"))
    expect refusal(here.inspect(here.ida, "2026-03-01", [])) == "409 same_day_visit"
    expect refusal(here.inspect(here.ida, "2026-03-01", [], same_day: "after"))
      == "409 same_inspector"
    earlier = saved_id(here.inspect(here.ida, "2026-03-01", [], same_day: "before"))
    expect grade(here) == "C"

    earliest = saved_id(here.inspect(here.jon, "2026-03-01", [], same_day: "before"))
    expect history(here) == [breach, earlier, earliest]
    expect refusal(here.inspect(here.ida, "2026-03-02", [])) == "409 same_inspector"
  })
}

test "re-inspections and repeat failures follow the day's order" {
  with_county(here => {
    idas = saved_id(here.inspect(here.ida, "2026-03-01", ["raw-meat"]))
    kims = saved_id(here.inspect(new_person("Kim", "inspector"), "2026-03-05", []))
    word = each("before", "after")
    jons = saved_id(here.inspect(here.jon, "2026-03-05", ["raw-meat"], same_day: word))
    if word == "before" {
      expect repeats(here) == ["Olga's raw-meat: Ida 2026-03-01, Jon 2026-03-05"]
      expect shown(here, jons).int_at("reinspection_of") == idas
      expect shown(here, kims).int_at("reinspection_of") == jons
      expect grade(here) == "A" and due(here.sue).is_empty()
    } else {
      expect repeats(here).is_empty()
      expect grade(here) == "C" and due(here.sue) == [jons]
    }
  })
}

test "with nothing due, a kitchen shows the grade of the day's last visit" {
  with_county(here => {
    _ = saved_id(here.inspect(here.ida, "2026-03-01", ["floor"]))
    _ = saved_id(here.inspect(here.jon, "2026-03-01", [], same_day: "before"))
    expect grade(here) == "B"
  })
}

test "the due list and the repeat failures are listed in the day's order" {
  with_county(here => {
    evening = saved_id(here.inspect(here.ida, "2026-03-01", ["raw-meat"]))
    noon = saved_id(here.inspect(here.ida, "2026-03-01", ["raw-meat"], same_day: "before"))
    _ = saved_id(here.inspect(here.jon, "2026-03-01", ["raw-meat"], same_day: "before"))
    expect due(here.sue) == [noon, evening]

    expect repeats(here) == [
      "Olga's raw-meat: Ida 2026-03-01, Ida 2026-03-01",
      "Olga's raw-meat: Jon 2026-03-01, Ida 2026-03-01",
    ]
    expect here.inspect(here.jon, "2026-03-02", []).int_at("reinspection_of") == evening
  })
}

test "on a kitchen's first visit of a day, same_day changes nothing" {
  with_county(here => {
    words: List<Str?> = ["after", none, "before"]
    ids = words.map(word => {
      another = here.next_door()
      saved_id(another.inspect(here.ida, "2026-03-01", ["raw-meat"], same_day: word))
    })

    expect due(here.sue) == ids
  })
}

// `same_day` is any JSON.
fn send_same_day(here: County, same_day: Str) -> Reply {
  body = report_json("2026-03-01", [], same_day: "WORD").replace(`"WORD"`, same_day)
  here.post_report(here.ida, body)
}

test "a null same_day is left out, and any other value or fault is refused first" {
  with_county(here => {
    for has_visit in [false, true] {
      for wrong in [
        `""`,
        `"Before"`,
        "0",
        "true",
        `["before"]`,
        `{"before":[]}`,
        `{"after":null}`,
      ] {
        expect send_same_day(here, wrong).status() == 400
      }

      expect refusal(here.inspect(here.ida, "2026-03-01", [], ["floor"])) == "400 missing_item"
      reply = send_same_day(here, "null")
      expect if has_visit { refusal(reply) == "409 same_day_visit" } else { reply.status() == 201 }
    }
  })
}

test "of a day's reports that arrive at once with no order, one is saved" {
  with_county(here => {
    inspectors = [here.ida, here.jon, new_person("Kim", "inspector")]
    failed: List<Str> = each([], ["raw-meat"])
    replies = tasks.map_index(12, i => here.inspect(inspectors[i % 3], "2026-04-01", failed))
    refusals = replies.filter(reply => reply.status() != 201).map(reply => refusal(reply))
    expect refusals.size == 11 and refusals.all(text => text == "409 same_day_visit")
    expect history(here).size == 1
  })
}

test "a retry under its key isn't a second visit that day" {
  with_county(here => {
    ida = with_key(here.ida)
    at_once = tasks.map_index(2, _ => saved_id(here.inspect(ida, "2026-04-02", [])))
    later = saved_id(here.inspect(ida, "2026-04-02", []))
    expect at_once == [later, later] and history(here) == [later]
  })
}
