import keys
import server/scenarios
import server/test_db
import ./county {
  checklist_json, history, new_person, refusal, report_json, result_of, skip_days, test_keys,
  with_county, with_key,
}

with scenarios
with Keys, keys.KeyChecks = test_keys()

test "an inspection is graded, and a critical breach holds it to the cap" {
  with_county(here => {
    expect result_of(here.inspect(here.ida, "2027-02-01", [])) == "100 A"
    expect result_of(here.inspect(here.ida, "2027-02-02", ["floor"])) == "85 B"
    expect result_of(here.inspect(here.ida, "2027-02-03", ["raw-meat"])) == "95 C"
    expect result_of(here.inspect(here.jon, "2027-02-04", ["raw-meat", "rest"])) == "18 F"
  })
}

test "a late report is graded by the version of its day, and a later one changes no grade" {
  with_county(here => {
    earlier = here.inspect(here.ida, "2027-02-01", ["floor"]).int_at("id")
    stricter = checklist_json("2027-03-02").replace(`"a":90,"b":80`, `"a":95,"b":90`)
    new_version = here.sue.client.post("/checklists", stricter).int_at("id")

    skip_days(3)
    expect result_of(here.inspect(here.ida, "2027-03-01", ["floor"])) == "85 B"
    on_first_day = here.inspect(here.ida, "2027-03-02", ["floor"])
    expect result_of(on_first_day) == "85 C" and on_first_day.int_at("checklist_id") == new_version
    expect result_of(here.olga.client.get("/inspections/{earlier}")) == "85 B"
  })
}

test "findings read back in the inspector's own order and words" {
  with_county(here => {
    written = `[{"item":"rest","passed":true},{"item":"pests","passed":true,"note":"Traps set"},`
      + `{"item":"raw-meat","passed":false,"note":"  Über the \"salad\";\n 🥗 "},`
      + `{"item":"floor","passed":true}]`
    body = `{"visited_on":"2027-03-01","findings":` + written + "}"
    id = here.post_report(here.ida, body).int_at("id")

    expect here.olga.client.get("/inspections/{id}").json_at("findings") == written
    expect new_person("Omar", "owner").client.get("/inspections/{id}").status() == 404
  })
}

test "a report needs an inspector, a kitchen, a day with a checklist, and that checklist's items" {
  with_county(here => {
    for other in [here.sue, here.olga] {
      expect here.inspect(other, "2027-03-01", []).status() == 403
    }

    expect refusal(here.inspect(here.ida, "2027-03-02", [])) == "400 future_visit"
    expect refusal(here.inspect(here.ida, "2025-12-31", [])) == "409 no_checklist"

    complete = report_json("2027-03-01", [])
    expect here.ida.client.post("/premises/99/inspections", complete).status() == 404
    for (instead, code) in [
      ("", "missing_item"),
      (`{"item":"rats","passed":true},`, "unknown_item"),
      (`{"item":"pests","passed":true},{"item":"pests","passed":false},`, "repeated_item"),
    ] {
      body = complete.replace(`{"item":"pests","passed":true},`, instead)
      expect refusal(here.post_report(here.ida, body)) == "400 {code}"
    }
  })
}

test "a report can't choose its grade, its version, its inspector or what's carried over" {
  with_county(here => {
    valid = report_json("2026-02-01", ["raw-meat"])
    for extra in [
      `"grade":"A"`,
      `"checklist_id":1`,
      "\"inspector_id\":{here.jon.id}",
      `"carried_over":["raw-meat"]`,
    ] {
      body = valid.replace(`"findings"`, extra + `,"findings"`)
      expect here.post_report(here.ida, body).status() == 400
    }

    expect history(here).is_empty()
    expect here.post_report(here.ida, valid).status() == 201
  })
}

test "a retry doesn't record a visit twice, whatever fails" {
  set_time_limit(5m)
  with_county(here => {
    ida = with_key(here.ida)
    _ = simulate(() => here.inspect(ida, "2027-03-01", ["floor"]))
    expect result_of(here.inspect(ida, "2027-03-01", ["floor"])) == "85 B"
    expect test_db.rows("select id from inspection").size == 1
    expect test_db.rows("select item from finding").size == 4
  })
}

test "input that the database can't hold is refused as the caller's mistake" {
  with_county(here => {
    with_nul = report_json("2027-03-01", []).replace(`true}`, `true,"note":"a\u0000b"}`)
    expect here.post_report(here.ida, with_nul).status() == 400
    expect here.inspect(here.ida, "0000-01-01", []).status() == 400
    expect here.ida.client.get("/checklists/in-force?on=0000-01-01").status() == 400
    expect here.ida.client.get("/premises/{here.kitchen}/inspections").int_at("items.size") == 0
  })
}
