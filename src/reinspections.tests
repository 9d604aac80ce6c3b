// Who may follow a poor result, and which visit settles it.
import keys
import tasks
import server/scenarios
import ./county {
  checklist_json, due, grade, new_person, post_appeal, post_decision, post_void, refusal, repeats,
  result_of, saved_id, shown, skip_days, test_keys, with_county,
}

with scenarios
with Keys, keys.KeyChecks = test_keys()

test "the visit after a poor result goes to a different inspector" {
  with_county(here => {
    poor = here.inspect(here.ida, "2027-02-01", [each("pests", "rest")]).int_at("id")
    for later in ["2027-02-01", "2027-03-01"] {
      refused = here.inspect(here.ida, later, [], same_day: "after")
      expect refusal(refused) == "409 same_inspector" and refused.contains("another inspector")
    }

    expect here.inspect(here.jon, "2027-02-08", []).int_at("reinspection_of") == poor
    expect here.inspect(here.ida, "2027-02-15", []).json_at("reinspection_of") == "null"
  })
}

test "a C is poor, and so is a critical breach that's capped at B" {
  with_county(here => {
    lenient = checklist_json("2027-03-02").replace(`"b":80`, `"b":86`).replace(`"C"`, `"B"`)
    expect here.sue.client.post("/checklists", lenient).status() == 201
    skip_days(1)

    (item, result) = each(("floor", "85 C"), ("pests", "97 B"))
    expect result_of(here.inspect(here.ida, "2027-03-02", [item])) == result
    expect refusal(here.inspect(here.ida, "2027-03-02", [], same_day: "after"))
      == "409 same_inspector"
  })
}

// ## Late reports
// The order in which reports are filed mustn't hide a breach.

test "a late report is refused for the visits before it, and not for those after" {
  with_county(here => {
    _ = here.inspect(here.ida, "2027-02-01", ["pests"])
    _ = here.inspect(here.jon, "2027-02-20", [])
    expect refusal(here.inspect(here.ida, "2027-02-10", [])) == "409 same_inspector"
    expect here.inspect(here.jon, "2027-02-10", []).status() == 201
    expect here.inspect(here.jon, "2027-02-11", ["pests"]).status() == 201
  })
}

test "of two poor reports that an inspector sends at once, the earlier visit's is always saved" {
  with_county(here => {
    [earlier, later] = simulate(only: [], () => {
      tasks.map_index(2, i => here.inspect(here.ida, "2027-02-0{i + 1}", ["pests"]))
    }) else panic("there are two")

    expect earlier.status() == 201
    if later.status() == 201 {
      expect later.int_at("id") < earlier.int_at("id")
    } else {
      expect refusal(later) == "409 same_inspector"
    }
  })
}

test "a late breach is saved, and its inspector's later visit neither settles nor hides it" {
  with_county(here => {
    clean = saved_id(here.inspect(here.ida, "2026-02-10", []))
    breach = saved_id(here.inspect(here.ida, "2026-02-01", ["raw-meat"]))
    expect result_of(shown(here, breach)) == "95 C"
    expect shown(here, breach).json_at("needs_reinspection") == "true"
    expect due(here.jon) == [breach] and due(here.ida).is_empty()
    expect result_of(shown(here, clean)) == "100 A"
    expect shown(here, clean).json_at("reinspection_of") == "null"
    expect grade(here) == "C"
    expect refusal(here.inspect(here.ida, "2026-02-12", [])) == "409 same_inspector"

    follow_up = here.inspect(here.jon, "2026-02-15", ["floor"])
    expect result_of(follow_up) == "85 B" and follow_up.int_at("reinspection_of") == breach
    expect grade(here) == "B" and due(here.sue).is_empty()
    expect here.inspect(here.ida, "2026-02-20", []).status() == 201
  })
}

test "one visit settles several poor results, and names the latest" {
  with_county(here => {
    later = saved_id(here.inspect(here.ida, "2026-02-10", ["raw-meat"]))
    earlier = saved_id(here.inspect(here.ida, "2026-02-01", ["raw-meat", "rest"]))
    expect result_of(shown(here, later)) == "95 C" and result_of(shown(here, earlier)) == "18 F"
    expect due(here.sue) == [earlier, later] and grade(here) == "F"
    expect repeats(here) == ["Olga's raw-meat: Ida 2026-02-01, Ida 2026-02-10"]

    expect here.inspect(here.jon, "2026-02-15", []).int_at("reinspection_of") == later
    expect grade(here) == "A" and due(here.sue).is_empty()
  })
}

test "a due result counts toward the kitchen's grade as it stands after an appeal" {
  with_county(here => {
    expect result_of(here.inspect(here.ida, "2026-02-10", ["floor"])) == "85 B"
    breach = saved_id(here.inspect(here.ida, "2026-02-01", ["raw-meat"]))
    expect grade(here) == "C"

    expect post_appeal(here.olga, breach, ["raw-meat"]).status() == 201
    expect result_of(post_decision(here.sue, breach, ["raw-meat"])) == "100 A"
    expect due(here.sue) == [breach] and grade(here) == "B"

    expect here.inspect(here.jon, "2026-02-05", []).int_at("reinspection_of") == breach
    expect due(here.sue).is_empty() and grade(here) == "B"
  })
}

// ## A poor report that's recorded anyway

test "a second breach can be recorded while a colleague's visit in between is unfiled" {
  with_county(here => {
    first = saved_id(here.inspect(here.ida, "2026-02-01", ["raw-meat"]))
    refused = here.inspect(here.ida, "2026-02-10", ["raw-meat"])
    expect refusal(refused) == "409 same_inspector"

    recorded = here.inspect(here.ida, "2026-02-10", ["raw-meat"], record_anyway: "true")
    second = saved_id(recorded)
    expect refused.text_at("error").contains("record_anyway")
    expect recorded.json_at("reinspection_of") == "null"
    expect due(here.sue) == [first, second] and grade(here) == "C"
    expect repeats(here) == ["Olga's raw-meat: Ida 2026-02-01, Ida 2026-02-10"]

    expect here.inspect(here.jon, "2026-02-05", []).int_at("reinspection_of") == first
    expect due(here.sue) == [second] and repeats(here).is_empty() and grade(here) == "C"
  })
}

test "record_anyway lets in only a poor report, and changes nothing else" {
  with_county(here => {
    _ = saved_id(here.inspect(here.ida, "2026-02-01", ["raw-meat"]))
    fair: List<List<Str>> = [[], ["floor"]]
    for failed in fair {
      for refused in [
        here.inspect(here.ida, "2026-02-10", failed),
        here.inspect(here.ida, "2026-02-10", failed, record_anyway: "true"),
      ] {
        expect refusal(refused) == "409 same_inspector" and not refused.contains("record_anyway")
      }
    }

    for value in ["false", "null"] {
      expect refusal(here.inspect(here.ida, "2026-02-10", ["rest"], record_anyway: value))
        == "409 same_inspector"
    }

    for value in [`"yes"`, `"true"`, `""`, "1", "0", "[true]", `{}`] {
      expect here.inspect(here.ida, "2026-02-10", ["rest"], record_anyway: value).status() == 400
    }

    recorded = here.inspect(here.ida, "2026-02-10", ["rest"], record_anyway: "true")
    id = saved_id(recorded)
    expect result_of(recorded) == "23 F" and grade(here) == "F"
    expect refusal(here.inspect(here.ida, "2026-02-10", ["rest"], record_anyway: "true"))
      == "409 same_day_visit"
    expect refusal(post_void(here.ida, id)) == "409 poor_result"

    expect here.inspect(new_person("Kim", "inspector"), "2026-02-15", []).int_at("reinspection_of")
      == id
    expect due(here.sue).is_empty() and grade(here) == "A"
  })
}
