// An inspector takes back a slip, by voiding their own report on the day that they filed it.
import keys
import tasks
import server/scenarios
import ./county {
  admin, checklist_json, due, grade, post_appeal, post_decision, post_void, race, refusal,
  result_of, saved_id, shown, test_keys, void, with_county, with_key,
}

with scenarios
with Keys, keys.KeyChecks = test_keys()

const voided_list: Str = "/reports/voided-inspections"

test "an inspector voids their own report, and the owner and supervisors see who did and why" {
  with_county(here => {
    void(here, saved_id(here.inspect(here.jon, "2026-01-20", [])))
    submitted = here.inspect(here.ida, "2026-02-01", [])
    id = saved_id(submitted)
    voided = post_void(here.ida, id, "Wrong kitchen")
    expect voided.status() == 201 and voided.body == shown(here, id).body
    expect here.olga.client.get("/premises/{here.kitchen}").json_at("grade") == "null"
    expect voided.json_at("findings") == submitted.json_at("findings")
    expect result_of(voided) == "100 A" and voided.json_at("is_void") == "true"
    expect voided.text_at("void.reason") == "Wrong kitchen"
    expect voided.int_at("void.voided_by") == here.ida.id

    listed = here.sue.client.get(voided_list)
    expect listed.int_at("items.size") == 2 and listed.int_at("items.0.inspection_id") == id
    expect ["inspector_name", "voided_by_name", "reason"].map(
      field => listed.text_at("items.0.{field}")
    ) == ["Ida", "Ida", "Wrong kitchen"]
    expect listed.text_at("items.1.voided_by_name") == "Sue"
    expect here.ida.client.get(voided_list).status() == 403
  })
}

test "a breach is due again when its re-inspector voids their report, until they replace it" {
  with_county(here => {
    breach = saved_id(here.inspect(here.ida, "2026-02-01", ["raw-meat"]))
    jons = saved_id(here.inspect(here.jon, "2026-02-05", []))
    expect result_of(shown(here, breach)) == "95 C" and grade(here) == "A"

    expect post_void(here.jon, jons).status() == 201
    expect grade(here) == "C" and due(here.jon) == [breach]

    new = here.inspect(here.jon, "2026-02-05", ["floor"], replaces: jons)
    expect result_of(new) == "85 B" and new.int_at("reinspection_of") == breach
    expect grade(here) == "B"
  })
}

test "an inspector voids only their own report, with a reason, and only once" {
  with_county(here => {
    id = saved_id(here.inspect(here.ida, "2026-02-01", []))
    expect refusal(post_void(here.jon, id)) == "403 not_your_report"
    for other in [here.olga, admin()] { expect refusal(post_void(other, id)) == "403 wrong_role" }

    expect post_void(here.ida, id, "").status() == 400
    expect post_void(here.ida, 99).status() == 404
    expect grade(here) == "A"

    (first, retry) = (post_void(with_key(here.ida), id), post_void(with_key(here.ida), id))
    expect first.status() == 201 and retry.status() == 201 and retry.body == first.body
    expect refusal(post_void(here.ida, id)) == "409 report_void"
    for jon in [here.jon, with_key(here.jon)] { expect post_void(jon, id).status() == 403 }
  })
}

test "only a supervisor voids a report that has been appealed, even once that's decided" {
  with_county(here => {
    id = saved_id(here.inspect(here.ida, "2026-02-01", ["floor"]))
    expect result_of(post_appeal(here.olga, id, ["floor"])) == "85 B"
    expect refusal(post_void(here.ida, id)) == "409 already_appealed"
    expect here.sue.client.get("/appeals?status=pending").int_at("items.0.inspection_id") == id

    expect post_decision(here.sue, id, ["floor"]).status() == 201
    expect refusal(post_void(here.ida, id)) == "409 already_appealed"

    void(here, id)
    expect refusal(post_void(here.ida, id)) == "409 report_void"
  })
}

// ## Poor results

test "an inspector can't clear their own poor result" {
  with_county(here => {
    (failed, letter) = each(("raw-meat", "C"), ("rest", "F"))
    id = saved_id(here.inspect(here.ida, "2026-02-01", [failed]))
    expect refusal(post_void(here.ida, id)) == "409 poor_result"
    expect grade(here) == letter and due(here.jon) == [id]

    // Any other refusal that applies comes before `poor_result`.
    expect post_void(here.jon, id).status() == 403
    expect post_appeal(here.olga, id, [failed]).status() == 201
    expect refusal(post_void(here.ida, id)) == "409 already_appealed"
    void(here, id)
    expect refusal(post_void(here.ida, id)) == "409 report_void"
  })
}

test "an inspector can't void their re-inspected poor result, since that visit may be voided too" {
  with_county(here => {
    breach = saved_id(here.inspect(here.ida, "2026-02-01", ["raw-meat"]))
    jons = saved_id(here.inspect(here.jon, "2026-02-05", []))
    expect refusal(post_void(here.ida, breach)) == "409 poor_result"
    expect post_void(here.jon, jons).status() == 201
    expect grade(here) == "C" and due(here.sue) == [breach]
  })
}

test "a critical breach is a poor result even where the cap lets it keep a B" {
  with_county(here => {
    lenient = checklist_json("2026-02-01").replace(`"C"`, `"B"`)
    expect here.sue.client.post("/checklists", lenient).status() == 201
    breach = here.inspect(here.ida, "2026-02-01", ["raw-meat"])
    expect result_of(breach) == "95 B"
    expect refusal(post_void(here.ida, saved_id(breach))) == "409 poor_result"
  })
}

// ## Races

test "if an inspector and a supervisor void a report at once, one is saved and named" {
  set_time_limit(5m)
  with_county(here => {
    id = saved_id(here.inspect(here.ida, "2026-02-01", []))
    (idas, sues) =
      race(here.ida, () => post_void(here.ida, id), here.sue, () => post_void(here.sue, id))
    (winner, won, lost) = if idas.status() == 201 {
      (here.ida, idas, sues)
    } else {
      (here.sue, sues, idas)
    }

    expect won.status() == 201 and won.body == shown(here, id).body
    expect won.int_at("void.voided_by") == winner.id and refusal(lost) == "409 report_void"
  })
}

test "if an inspector voids a report just as its owner appeals, only one of them is saved" {
  set_time_limit(5m)
  with_county(here => {
    id = saved_id(here.inspect(here.ida, "2026-02-01", ["floor"]))
    (voided, appealed) = race(
      here.ida,
      () => post_void(here.ida, id),
      here.olga,
      () => post_appeal(here.olga, id, ["floor"]),
    )

    if voided.status() == 201 {
      expect refusal(appealed) == "409 report_void" and voided.body == shown(here, id).body
    } else {
      expect refusal(voided) == "409 already_appealed"
      expect appealed.status() == 201 and appealed.body == shown(here, id).body
    }
  })
}

test "an inspector's void that's sent twice at once under its key gets one reply" {
  with_county(here => {
    id = saved_id(here.inspect(here.ida, "2026-02-01", []))
    for reply in tasks.map_index(2, _ => post_void(with_key(here.ida), id)) {
      expect reply.status() == 201 and reply.body == shown(here, id).body
    }
  })
}
