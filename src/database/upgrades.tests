// Rows that an older build saved still work once the server has migrated them.
import keys
import sql { Sql }
import server/scenarios
import server/test_db
import ../county {
  Person, listed_ids, post_appeal, post_decision, post_void, report_json, result_of, test_keys,
  with_token,
}
import ../database { Migrations }
import ../main

with scenarios
with Keys, keys.KeyChecks = test_keys()

// The first release had this many migrations, and its appeals have no `filed_on`.
const first_release = 27

// Starts the server on a database that has some of the migrations, and some rows. Running the rest
// takes more simulated time than `start` waits for.
fn after_upgrade(step_count: Int, inserts: [Sql], scene: fn()) {
  steps = Migrations.steps[..step_count]
  test_db.run(main.main, steps, autostart: false, settings: ["PORT=8090"], inserts: inserts, () => {
    _ = scenarios.start_command("")
    expect scenarios.becomes_true(
      1m,
      () => scenarios.anonymous().get("/healthz").end is :status(200),
    )
    scene()
  })
}

const old_rows: [Sql] = [
  """
    insert into account (name, role, token_hash)
    values ('Sue', 'supervisor', sha256('sue')), ('Ida', 'inspector', null), ('Olga', 'owner', null)
    """,
  "insert into premises (name, address, owner_id) values ('The Ladle', '1 Main St', 4)",
  """
    with added as (
      insert into checklist
        (effective_from, least_for_a, least_for_b, least_for_c, critical_cap, item_count, published_by)
      values ('2026-01-01', 3, 2, 1, 'C', 1, 2))
    insert into checklist_item values (1, 'pests', 0, 'Pests', 3, true)
    """,
  """
    with added as (
      insert into inspection
        (premises_id, inspector_id, visited_on, appeal_by, checklist_id,
          score, grade, has_critical_breach)
      values (1, 3, '2026-06-01', '2026-06-15', 1, 0, 'F', true))
    insert into finding values (1, 1, 'pests', 0, false)
    """,
  "insert into appeal values (1, array['pests'], 'Unfair', 4, '2026-06-10')",
]

test "an appeal from the first release, whose last day is long past, can still be decided" {
  after_upgrade(first_release, old_rows, () => {
    sue = Person { id: 2, client: with_token("Sue", "sue") }
    expect result_of(post_decision(sue, 1, ["pests"])) == "3 A"
    expect test_db.rows("select filed_on from appeal") == [[none]]
  })
}

const old_same_day_visit: [Sql] = [
  "insert into account (name, role, token_hash) values ('Jon', 'inspector', sha256('jon'))",
  """
    with added as (
      insert into inspection
        (premises_id, inspector_id, visited_on, appeal_by, checklist_id,
          score, grade, has_critical_breach)
      values (1, 5, '2026-06-01', '2026-06-15', 1, 3, 'A', false))
    insert into finding values (2, 1, 'pests', 0, true)
    """,
]

test "one day's visits from the first release keep their order, and new ones go around them" {
  after_upgrade(first_release, old_rows + old_same_day_visit, () => {
    jon = Person { id: 5, client: with_token("Jon", "jon") }
    for word in ["before", "after"] {
      report = report_json("2026-06-01", [], ["pests"], word)
      expect jon.client.post("/premises/1/inspections", report).status() == 201
    }

    expect listed_ids(jon, "/premises/1/inspections") == [4, 2, 1, 3]
    expect jon.client.get("/inspections/2").int_at("reinspection_of") == 1
  })
}

test "a report from the first release can be voided and replaced" {
  after_upgrade(first_release, old_rows + old_same_day_visit, () => {
    sue = Person { id: 2, client: with_token("Sue", "sue") }
    expect post_void(sue, 2).status() == 201
    expect sue.client.get("/premises/1").text_at("grade") == "F"

    report = report_json("2026-06-01", [], ["pests"], replaces: 2)
    new = with_token("Jon", "jon").post("/premises/1/inspections", report)
    expect new.int_at("reinspection_of") == 1
    expect listed_ids(sue, "/premises/1/inspections") == [3, 2, 1]
  })
}

// The last release whose replacements kept nothing had this many migrations.
const before_carry_over = 79

// Olga had the pests overturned on Ida's report, and its replacement failed them again.
const undone_appeal: [Sql] = [
  "update account set token_hash = sha256(lower(name)::bytea) where id > 1",
  """
    with added as (
      insert into inspection
        (premises_id, inspector_id, visited_on, appeal_by, checklist_id,
          score, grade, has_critical_breach)
      values (1, 3, '2026-06-01', '2027-03-15', 1, 0, 'F', true))
    insert into finding values (1, 1, 'pests', 0, false)
    """,
  "insert into appeal values (1, array['pests'], 'Unfair', 4)",
  "insert into decision values (1, array['pests'], 'Agreed', 3, 'A', false, 2)",
  "insert into voiding (inspection_id, reason, voided_by) values (1, 'Mistaken', 2)",
  """
    with added as (
      insert into inspection
        (premises_id, inspector_id, visited_on, appeal_by, checklist_id,
          score, grade, has_critical_breach, replaces, inherited_turn)
      values (1, 3, '2026-06-01', '2027-03-15', 1, 0, 'F', true, 1, 1))
    insert into finding values (2, 1, 'pests', 0, false)
    """,
]

test "a replacement that's already saved keeps its grade, and the next one keeps the earlier win" {
  after_upgrade(before_carry_over, old_rows[..3] + undone_appeal, () => {
    sue = Person { id: 2, client: with_token("Sue", "sue") }
    olga = Person { id: 4, client: with_token("Olga", "olga") }
    saved = olga.client.get("/inspections/2")
    expect result_of(saved) == "0 F" and saved.json_at("carried_over") == "[]"
    expect post_appeal(olga, 2, ["pests"]).status() == 201
    expect result_of(post_decision(sue, 2, [])) == "0 F"

    expect post_void(sue, 2).status() == 201
    report = report_json("2026-06-01", ["pests"], ["pests"], replaces: 2)
    new = with_token("Ida", "ida").post("/premises/1/inspections", report)
    expect result_of(new) == "3 A" and new.json_at("carried_over") == `["pests"]`
  })
}
