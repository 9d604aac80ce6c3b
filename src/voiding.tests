import keys
import tasks
import server/scenarios
import ./county {
  admin, appealed_ids, checklist_json, due, grade, history, new_person, post_appeal, post_decision,
  post_void, race, refusal, repeats, result_of, saved_id, shown, skip_days, test_keys, void,
  with_county, with_key,
}

with scenarios
with Keys, keys.KeyChecks = test_keys()

test "a void report stays readable, but gives no grade, settles nothing and bars nobody" {
  with_county(here => {
    breach = saved_id(here.inspect(here.ida, "2026-02-01", ["raw-meat"]))
    submitted = here.inspect(here.jon, "2026-02-05", [])
    mistaken = saved_id(submitted)
    expect grade(here) == "A" and submitted.json_at("is_void") == "false"

    voided = post_void(here.sue, mistaken, "Wrong kitchen")
    expect voided.status() == 201 and voided.body == shown(here, mistaken).body
    expect grade(here) == "C" and due(here.jon) == [breach] and history(here) == [mistaken, breach]
    expect voided.json_at("findings") == submitted.json_at("findings")
    expect result_of(voided) == "100 A"
    expect voided.json_at("is_void") == "true" and voided.json_at("reinspection_of") == "null"
    expect voided.text_at("void.reason") == "Wrong kitchen"
    expect voided.int_at("void.voided_by") == here.sue.id

    listed = here.olga.client.get("/premises/{here.kitchen}/inspections")
    expect listed.json_at("items.0.is_void") == "true"
    expect listed.json_at("items.1.is_void") == "false"
    expect refusal(here.inspect(here.ida, "2026-02-08", [])) == "409 same_inspector"

    void(here, breach)
    expect here.olga.client.get("/premises/{here.kitchen}").json_at("grade") == "null"
    expect due(here.sue).is_empty() and shown(here, breach).json_at("needs_reinspection") == "false"
    expect here.inspect(here.ida, "2026-02-08", []).status() == 201
  })
}

test "re-inspections and repeat failures close up around a void report" {
  with_county(here => {
    first = saved_id(here.inspect(here.ida, "2026-02-01", ["raw-meat"]))
    jons = saved_id(here.inspect(here.jon, "2026-02-05", []))
    second = saved_id(here.inspect(here.ida, "2026-02-10", ["raw-meat", "floor"]))
    kims = saved_id(here.inspect(new_person("Kim", "inspector"), "2026-02-15", ["floor"]))
    expect result_of(shown(here, second)) == "80 C" and result_of(shown(here, kims)) == "85 B"
    expect repeats(here).is_empty()

    void(here, jons)
    expect repeats(here) == ["Olga's raw-meat: Ida 2026-02-01, Ida 2026-02-10"]
    expect due(here.sue).is_empty()
    expect shown(here, kims).int_at("reinspection_of") == second and grade(here) == "B"

    void(here, kims)
    expect due(here.sue) == [first, second] and grade(here) == "C"

    void(here, second)
    expect repeats(here).is_empty() and due(here.sue) == [first]
  })
}

test "a supervisor voids a report, with a reason, however old it is, and only once" {
  with_county(here => {
    id = saved_id(here.inspect(here.ida, "2026-04-01", []))
    for other in [here.jon, here.olga, admin()] { expect post_void(other, id).status() == 403 }

    for reason in ["", " ", "x".repeat(2001)] {
      expect post_void(here.sue, id, reason).status() == 400
    }

    expect post_void(here.sue, 99).status() == 404

    skip_days(30)
    expect post_void(here.sue, id, "First").text_at("void.voided_at").starts_with("2027-03-31")
    expect refusal(post_void(here.sue, id, "Second")) == "409 report_void"
    expect shown(here, id).text_at("void.reason") == "First"
  })
}

test "a void report still counts as the county's first" {
  with_county(here => {
    sue = here.sue.client
    june = sue.post("/checklists", checklist_json("2026-06-01")).int_at("id")
    only = here.inspect(here.ida, "2026-05-01", ["raw-meat"])
    void(here, saved_id(only))
    for version in [only.int_at("checklist_id"), june] {
      expect refusal(sue.delete("/checklists/{version}")) == "409 already_started"
    }

    march = checklist_json("2026-03-01")
    expect refusal(sue.post("/checklists", march)) == "409 starts_too_soon"
  })
}

// ## Appeals

test "voiding makes a pending appeal moot, and leaves others pending" {
  with_county(here => {
    id = saved_id(here.inspect(here.ida, "2026-02-01", ["raw-meat"]))
    other = saved_id(here.inspect(here.jon, "2026-02-05", ["raw-meat"]))
    for appealed in [id, other] { _ = saved_id(post_appeal(here.olga, appealed, ["raw-meat"])) }

    void(here, id)
    expect here.sue.client.get("/appeals").int_at("items.0.inspection_id") == id
    expect appealed_ids(here.olga, "moot") == [id] and appealed_ids(here.olga, "pending") == [other]
    expect appealed_ids(here.olga, "decided").is_empty()
    expect shown(here, id).json_at("appeal.items") == `["raw-meat"]`
    expect refusal(post_decision(here.sue, id, ["raw-meat"])) == "409 report_void"
    expect refusal(post_appeal(here.olga, id, ["raw-meat"])) == "409 report_void"
  })
}

test "a void report keeps its decision, and its appeal stays decided" {
  with_county(here => {
    id = saved_id(here.inspect(here.ida, "2026-02-01", ["raw-meat"]))
    expect post_appeal(here.olga, id, ["raw-meat"]).status() == 201
    decided = post_decision(here.sue, id, ["raw-meat"])

    void(here, id)
    voided = shown(here, id)
    expect result_of(voided) == "100 A"
    expect voided.int_at("original_score") == 95 and voided.text_at("original_grade") == "C"
    expect voided.json_at("decision") == decided.json_at("decision")
    expect appealed_ids(here.olga, "decided") == [id]
    for other in ["pending", "moot"] { expect appealed_ids(here.olga, other).is_empty() }
    expect refusal(post_decision(here.sue, id, [])) == "409 already_decided"
  })
}

test "a void report can't be appealed, and stays hidden from other owners" {
  with_county(here => {
    id = saved_id(here.inspect(here.jon, "2026-02-05", ["floor"]))
    void(here, id)
    expect refusal(post_appeal(here.olga, id, ["floor"])) == "409 report_void"
    expect post_decision(here.sue, id, []).status() == 404

    omar = new_person("Omar", "owner")
    expect omar.client.get("/inspections/{id}").status() == 404
    expect post_appeal(omar, id, ["floor"]).status() == 404
  })
}

test "appeals are listed in the order that they were filed, each under one status" {
  with_county(here => {
    [first, second, third, fourth] = [1, 2, 3, 4].map(
      day => saved_id(here.inspect(here.ida, "2026-02-0{day}", ["floor"]))
    ) else panic("there are four")

    for id in [fourth, second, third, first] { _ = saved_id(post_appeal(here.olga, id, ["floor"])) }
    _ = saved_id(post_decision(here.sue, second, []))
    for id in [second, third] { void(here, id) }

    expect appealed_ids(here.olga) == [fourth, second, third, first]
    expect appealed_ids(here.olga, "pending") == [fourth, first]
    expect appealed_ids(here.olga, "decided") == [second]
    expect appealed_ids(here.olga, "moot") == [third]
    expect here.olga.client.get("/appeals?status=void").status() == 400
  })
}

test "a late appeal of a void report is refused for the void" {
  with_county(here => {
    first = saved_id(here.inspect(here.ida, "2026-02-01", ["floor"]))
    second = saved_id(here.inspect(here.ida, "2026-02-02", ["floor"]))
    void(here, first)

    skip_days(15)
    expect refusal(post_appeal(here.olga, first, ["floor"])) == "409 report_void"
    expect refusal(post_appeal(here.olga, second, ["floor"])) == "409 too_late"
  })
}

// ## Oversight

test "supervisors see each void report, with the latest voided first" {
  with_county(here => {
    next_door = here.next_door()
    jons = saved_id(here.inspect(here.jon, "2026-02-01", []))
    idas = saved_id(next_door.inspect(here.ida, "2026-02-10", ["raw-meat"]))
    if each(false, true) {  // A won appeal doesn't change the grade that's listed.
      _ = saved_id(post_appeal(here.olga, idas, ["raw-meat"]))
      _ = saved_id(post_decision(here.sue, idas, ["raw-meat"]))
    }

    voided_at = post_void(here.sue, idas, "Wrong item").text_at("void.voided_at")
    void(here, jons)
    new = saved_id(next_door.inspect(here.ida, "2026-02-10", ["floor"], replaces: idas))

    (sue, path) = (here.sue.client, "/reports/voided-inspections")
    all = sue.get(path)
    rows = json.decode<List<Voided>>(all.json_at("items"))
    expect rows.map(row => (row.inspection_id, row.premises_id, row.original_grade))
      == [(jons, here.kitchen, Grade.a), (idas, next_door.kitchen, Grade.c)]
    expect rows.map(row => "{row.inspector_name} at {row.premises_name} on {row.visited_on}")
      == ["Jon at Olga's on 2026-02-01", "Ida at Next door on 2026-02-10"]
    expect rows.map(row => "{row.voided_by_name}: {row.reason}")
      == ["Sue: Wrong kitchen", "Sue: Wrong item"]
    expect all.json_at("items.0.replaced_by") == "null" and all.int_at("items.1.replaced_by") == new
    expect all.text_at("items.1.voided_at") == voided_at

    first = sue.get("{path}?limit=1")
    second = sue.get("{path}?limit=1&after={first.text_at("next")}")
    for at, page in [first, second] {
      expect page.json_at("items") == "[{all.json_at("items.{at}")}]"
    }

    for other in [here.ida, here.olga] { expect other.client.get(path).status() == 403 }
  })
}

// ## Races and retries

test "an appeal or a decision that races with a void is either in the void's reply or refused" {
  set_time_limit(5m)
  with_county(here => {
    (sam, kind) = (new_person("Sam", "supervisor"), each("appeal", "decision"))
    id = saved_id(here.inspect(here.ida, "2026-02-01", ["raw-meat"]))
    if kind == "decision" { _ = saved_id(post_appeal(here.olga, id, ["raw-meat"])) }

    sender = if kind == "appeal" { here.olga } else { sam }
    (voided, other) = race(here.sue, () => post_void(here.sue, id), sender, () => {
      if kind == "appeal" {
        post_appeal(here.olga, id, ["raw-meat"])
      } else {
        post_decision(sam, id, ["raw-meat"])
      }
    })

    expect voided.status() == 201 and voided.body == shown(here, id).body
    if voided.body.contains("\"{kind}\":") {
      expect other.status() == 201 and other.json_at("is_void") == "false"
    } else {
      expect refusal(other) == "409 report_void"
    }
  })
}

test "of two voids at once, one is saved" {
  set_time_limit(5m)
  with_county(here => {
    sam = new_person("Sam", "supervisor")
    id = saved_id(here.inspect(here.ida, "2026-02-01", []))
    (sues, sams) =
      race(here.sue, () => post_void(here.sue, id), sam, () => post_void(sam, id, "Wrong day"))
    (won, lost) = if sues.status() == 201 { (sues, sams) } else { (sams, sues) }
    expect won.body == shown(here, id).body and refusal(lost) == "409 report_void"
  })
}

test "a breach is due again if its re-inspection is voided just as its inspector returns" {
  set_time_limit(5m)
  with_county(here => {
    breach = saved_id(here.inspect(here.ida, "2026-02-01", ["raw-meat"]))
    jons = saved_id(here.inspect(here.jon, "2026-02-05", []))
    (voided, idas) = race(
      here.sue,
      () => post_void(here.sue, jons),
      here.ida,
      () => here.inspect(here.ida, "2026-02-08", []),
    )
    expect voided.status() == 201
    expect idas.status() == 201 or refusal(idas) == "409 same_inspector"
    expect due(here.sue) == [breach] and grade(here) == "C"
  })
}

test "a void or a replacement that's retried under its key gets its first reply" {
  with_county(here => {
    (sue, ida) = (with_key(here.sue), with_key(here.ida))
    id = saved_id(here.inspect(here.ida, "2026-02-01", []))
    voids = tasks.map_index(2, _ => post_void(sue, id))
    new = tasks.map_index(2, _ => saved_id(here.inspect(ida, "2026-02-01", [], replaces: id)))
    later = post_void(sue, id)
    expect later.status() == 201 and voids.all(reply => reply.body == later.body)
    expect new[0] == new[1] and history(here) == [new[0], id]
  })
}
