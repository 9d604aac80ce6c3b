// A kitchen's visits on one day count in the order that their reports give, however they're filed.
import keys
import tasks
import server/scenarios { Reply }
import ./county {
  County, due, grade, history, new_person, refusal, repeats, report_json, saved_id, shown,
  test_keys, with_county, with_key,
}

with scenarios
with Keys, keys.KeyChecks = test_keys()

test "a morning's clean visit that's filed second doesn't hide the afternoon's breach" {
  with_county(here => {
    breach = saved_id(here.inspect(here.ida, "2026-03-01", ["raw-meat"]))
    expect refusal(here.inspect(here.jon, "2026-03-01", [])) == "409 same_day_visit"
    expect here.inspect(here.jon, "2026-03-01", [], same_day: "noon").status() == 400
    expect history(here) == [breach]

    morning = here.inspect(here.jon, "2026-03-01", [], same_day: "before")
    expect morning.json_at("reinspection_of") == "null"
    expect grade(here) == "C" and due(here.sue) == [breach]
    expect history(here) == [breach, saved_id(morning)]
  })
}

test "a visit later that day is the re-inspection" {
  with_county(here => {
    breach = saved_id(here.inspect(here.ida, "2026-03-01", ["raw-meat"]))
    evening = here.inspect(here.jon, "2026-03-01", [], same_day: "after")
    expect evening.int_at("reinspection_of") == breach
    expect grade(here) == "A" and due(here.sue).is_empty()
    expect history(here) == [saved_id(evening), breach]
  })
}

test "an inspector's visit may go before their own breach that day, but not after it" {
  with_county(here => {
    breach = saved_id(here.inspect(here.ida, "2026-03-01", ["raw-meat"], same_day: "before"))
    expect refusal(here.inspect(here.ida, "2026-03-01", [])) == "409 same_day_visit"
    expect refusal(here.inspect(here.ida, "2026-03-01", [], same_day: "after"))
      == "409 same_inspector"
    earlier = saved_id(here.inspect(here.ida, "2026-03-01", [], same_day: "before"))
    expect grade(here) == "C"

    earliest = saved_id(here.inspect(here.jon, "2026-03-01", [], same_day: "before"))
    expect history(here) == [breach, earlier, earliest]
    expect refusal(here.inspect(here.ida, "2026-03-02", [])) == "409 same_inspector"
  })
}

test "re-inspections and repeat failures follow the day's order" {
  with_county(here => {
    idas = saved_id(here.inspect(here.ida, "2026-03-01", ["raw-meat"]))
    kims = saved_id(here.inspect(new_person("Kim", "inspector"), "2026-03-05", []))
    word = each("before", "after")
    jons = saved_id(here.inspect(here.jon, "2026-03-05", ["raw-meat"], same_day: word))
    if word == "before" {
      expect repeats(here) == ["Olga's raw-meat: Ida 2026-03-01, Jon 2026-03-05"]
      expect shown(here, jons).int_at("reinspection_of") == idas
      expect shown(here, kims).int_at("reinspection_of") == jons
      expect grade(here) == "A" and due(here.sue).is_empty()
    } else {
      expect repeats(here).is_empty()
      expect grade(here) == "C" and due(here.sue) == [jons]
    }
  })
}

test "with nothing due, a kitchen shows the grade of the day's last visit" {
  with_county(here => {
    _ = saved_id(here.inspect(here.ida, "2026-03-01", ["floor"]))
    _ = saved_id(here.inspect(here.jon, "2026-03-01", [], same_day: "before"))
    expect grade(here) == "B"
  })
}

test "the due list and the repeat failures are listed in the day's order" {
  with_county(here => {
    evening = saved_id(here.inspect(here.ida, "2026-03-01", ["raw-meat"]))
    noon = saved_id(here.inspect(here.ida, "2026-03-01", ["raw-meat"], same_day: "before"))
    _ = saved_id(here.inspect(here.jon, "2026-03-01", ["raw-meat"], same_day: "before"))
    expect due(here.sue) == [noon, evening]

    expect repeats(here) == [
      "Olga's raw-meat: Ida 2026-03-01, Ida 2026-03-01",
      "Olga's raw-meat: Jon 2026-03-01, Ida 2026-03-01",
    ]
    expect here.inspect(here.jon, "2026-03-02", []).int_at("reinspection_of") == evening
  })
}

test "on a kitchen's first visit of a day, same_day changes nothing" {
  with_county(here => {
    words: List<Str?> = ["after", none, "before"]
    ids = words.map(word => {
      another = here.next_door()
      saved_id(another.inspect(here.ida, "2026-03-01", ["raw-meat"], same_day: word))
    })

    expect due(here.sue) == ids
  })
}

// `same_day` is any JSON.
fn send_same_day(here: County, same_day: Str) -> Reply {
  body = report_json("2026-03-01", [], same_day: "WORD").replace(`"WORD"`, same_day)
  here.post_report(here.ida, body)
}

test "a null same_day is left out, and any other value or fault is refused first" {
  with_county(here => {
    for has_visit in [false, true] {
      for wrong in [
        `""`,
        `"Before"`,
        "0",
        "true",
        `["before"]`,
        `{"before":[]}`,
        `{"after":null}`,
      ] {
        expect send_same_day(here, wrong).status() == 400
      }

      expect refusal(here.inspect(here.ida, "2026-03-01", [], ["floor"])) == "400 missing_item"
      reply = send_same_day(here, "null")
      expect if has_visit { refusal(reply) == "409 same_day_visit" } else { reply.status() == 201 }
    }
  })
}

test "of a day's reports that arrive at once with no order, one is saved" {
  with_county(here => {
    inspectors = [here.ida, here.jon, new_person("Kim", "inspector")]
    failed: List<Str> = each([], ["raw-meat"])
    replies = tasks.map_index(12, i => here.inspect(inspectors[i % 3], "2026-04-01", failed))
    refusals = replies.filter(reply => reply.status() != 201).map(reply => refusal(reply))
    expect refusals.size == 11 and refusals.all(text => text == "409 same_day_visit")
    expect history(here).size == 1
  })
}

test "a retry under its key isn't a second visit that day" {
  with_county(here => {
    ida = with_key(here.ida)
    at_once = tasks.map_index(2, _ => saved_id(here.inspect(ida, "2026-04-02", [])))
    later = saved_id(here.inspect(ida, "2026-04-02", []))
    expect at_once == [later, later] and history(here) == [later]
  })
}
