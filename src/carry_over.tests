// What an owner has had overturned stays so in a replacement with the same date.
import keys
import server/scenarios
import ./county {
  County, due, grade, new_person, post_appeal, post_decision, post_void, race, refusal, repeats,
  result_of, saved_id, shown, test_keys, void, with_county,
}

with scenarios
with Keys, keys.KeyChecks = test_keys()

// Returns Ida's report for February 1, which is void, and on which Olga had the raw meat
// overturned.
fn void_after_won_appeal(here: County) -> Int {
  id = saved_id(here.inspect(here.ida, "2026-02-01", ["raw-meat", "floor"]))
  expect result_of(post_appeal(here.olga, id, ["raw-meat"])) == "80 C"
  expect result_of(post_decision(here.sue, id, ["raw-meat"])) == "85 B"
  void(here, id)
  id
}

test "a replacement doesn't undo a won appeal, and its findings are still as submitted" {
  with_county(here => {
    first = void_after_won_appeal(here)
    new = here.inspect(here.ida, "2026-02-01", ["raw-meat"], replaces: first)
    id = saved_id(new)
    expect result_of(new) == "100 A" and new.json_at("has_critical_breach") == "false"
    expect new.int_at("original_score") == 95 and new.text_at("original_grade") == "C"
    expect new.json_at("findings.0") == `{"item":"raw-meat","passed":false}`
    expect new.json_at("carried_over") == `["raw-meat"]` and shown(here, id).body == new.body
    expect not new.body.contains(`"appeal":`) and not new.body.contains(`"decision":`)
    expect shown(here, first).json_at("carried_over") == "[]"

    listed = here.olga.client.get("/premises/{here.kitchen}/inspections")
    expect listed.text_at("items.0.grade") == "A" and not listed.contains("carried")

    expect due(here.sue) == [id] and grade(here) == "A"
    expect refusal(post_void(here.ida, id)) == "409 poor_result"
    expect refusal(here.inspect(here.ida, "2026-02-03", [])) == "409 same_inspector"

    jons = here.inspect(here.jon, "2026-02-05", ["raw-meat"])
    expect result_of(jons) == "95 C" and jons.json_at("carried_over") == "[]"
    expect repeats(here).is_empty()

    _ = saved_id(here.inspect(here.jon, "2026-01-20", ["raw-meat"]))
    expect repeats(here).is_empty()
  })
}

test "what's won on a replacement carries to the next, though the decision stays where it was" {
  with_county(here => {
    first = saved_id(here.inspect(here.ida, "2026-02-01", ["raw-meat"]))
    expect post_appeal(here.olga, first, ["raw-meat"]).status() == 201
    void(here, first)
    second = saved_id(here.inspect(here.ida, "2026-02-01", ["raw-meat"], replaces: first))
    expect post_appeal(here.olga, second, ["raw-meat"]).status() == 201
    expect result_of(post_decision(here.sue, second, ["raw-meat"])) == "100 A"

    void(here, second)
    expect result_of(shown(here, second)) == "100 A"
    third = here.inspect(here.ida, "2026-02-01", ["raw-meat"], replaces: second)
    expect result_of(third) == "100 A" and not third.body.contains(`"decision":`)
  })
}

test "a win carries down a chain with one date, past a rejected appeal, and not to another date" {
  with_county(here => {
    clean = here.inspect(here.ida, "2026-02-01", [], replaces: void_after_won_appeal(here))
    expect clean.json_at("carried_over") == "[]"
    expect post_void(here.ida, saved_id(clean)).status() == 201

    third = here.inspect(here.ida, "2026-02-01", ["raw-meat", "floor"], replaces: saved_id(clean))
    id = saved_id(third)
    expect result_of(third) == "85 B" and third.json_at("carried_over") == `["raw-meat"]`
    expect third.int_at("original_score") == 80 and third.text_at("original_grade") == "C"

    expect post_appeal(here.olga, id, ["floor"]).status() == 201
    expect result_of(post_decision(here.sue, id, [])) == "85 B"

    void(here, id)
    moved = here.inspect(here.ida, "2026-02-02", ["raw-meat"], replaces: id)
    expect result_of(moved) == "95 C" and moved.json_at("carried_over") == "[]"

    void(here, saved_id(moved))
    back = here.inspect(
      here.ida,
      "2026-02-01",
      ["raw-meat"],
      same_day: "after",
      replaces: saved_id(moved),
    )
    expect result_of(back) == "95 C" and back.json_at("carried_over") == "[]"
  })
}

test "contesting an item that was carried over can't bring it back, and wins add up" {
  with_county(here => {
    both: List<Str> = ["raw-meat", "floor"]
    id = saved_id(here.inspect(here.ida, "2026-02-01", both, replaces: void_after_won_appeal(here)))
    expect post_appeal(here.olga, id, ["raw-meat", "floor"]).status() == 201
    decided = post_decision(here.sue, id, ["floor"])
    expect result_of(decided) == "100 A" and decided.json_at("decision.overturned") == `["floor"]`
    expect decided.json_at("carried_over") == `["raw-meat"]`

    void(here, id)
    third = here.inspect(here.ida, "2026-02-01", both + ["rest"], replaces: id)
    expect result_of(third) == "23 F" and third.json_at("carried_over") == `["raw-meat","floor"]`
  })
}

test "if a decision races with the void, it's carried over exactly when it was saved" {
  set_time_limit(5m)
  with_county(here => {
    id = saved_id(here.inspect(here.ida, "2026-02-01", ["raw-meat"]))
    expect post_appeal(here.olga, id, ["raw-meat"]).status() == 201
    sam = new_person("Sam", "supervisor")
    (decided, new) = race(here.sue, () => post_decision(here.sue, id, ["raw-meat"]), sam, () => {
      _ = saved_id(post_void(sam, id))
      here.inspect(here.ida, "2026-02-01", ["raw-meat"], replaces: id)
    })

    if decided.status() == 201 {
      expect result_of(new) == "100 A"
    } else {
      expect refusal(decided) == "409 report_void" and result_of(new) == "95 C"
    }
  })
}
