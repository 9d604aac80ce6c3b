// No route should break the database's rules, so these tests send it statements of their own.
import keys
import sql
import server/db { Db }
import server/scenarios
import server/test_db
import ./county { new_county, test_keys, with_server }

with scenarios
with Keys, keys.KeyChecks = test_keys()

fn expect_refused(by_rule: Str, statement: sql.Statement) {
  with db.Pool = db.new_pool(), Db = test_db.of_scene() {
    _ = db.execute(statement) catch e {
      expect e.operator_message().contains(by_rule)
      return
    }
  }

  panic("the database accepted a statement that breaks {by_rule}")
}

test "the database keeps findings as they were submitted" {
  with_server(() => {
    here = new_county()
    _ = here.inspect(here.ida, "2027-02-01", ["pests"])
    expect_refused("finding_is_final", "update finding set passed = true")
    expect_refused("finding_is_kept", "delete from finding where not passed")
    expect_refused("inspection_is_final", "update inspection set grade = 'A'")
    expect_refused("_is_kept", "with gone as (delete from finding) delete from inspection")
    expect_refused(
      "every_item_has_a_finding",
      """
        insert into inspection
          (premises_id, inspector_id, visited_on, appeal_by, checklist_id,
            score, grade, has_critical_breach)
        values ({here.kitchen}, {here.jon.id}, '2027-02-02', now(), 1, 100, 'A', false)
        """,
    )
  })
}

test "the database keeps a checklist as it was published" {
  with_server(() => {
    _ = new_county()
    expect_refused("checklist_is_final", "update checklist set critical_cap = 'B'")
    expect_refused("checklist_item_is_final", "update checklist_item set is_critical = false")
    expect_refused(
      "checklist_gains_no_items",
      """
        insert into checklist_item (checklist_id, code, position, title, points, is_critical)
        values (1, 'extra', 4, 'Extra', 1, false)
        """,
    )
    expect_refused(
      "item_stays_with_its_checklist",
      """
        with gone as (delete from checklist_item where code = 'pests')
        insert into checklist_item (checklist_id, code, position, title, points, is_critical)
        values (1, 'instead', 1, 'Instead', 3, false)
        """,
    )
  })
}

test "the database keeps each visit under the version of its day" {
  with_server(() => {
    here = new_county()
    _ = here.inspect(here.ida, "2027-02-01", [])
    expect_refused(
      "A visit has been recorded",
      """
        insert into checklist
          (effective_from, least_for_a, least_for_b, least_for_c, critical_cap, item_count, published_by)
        values ('2027-02-01', 3, 2, 1, 'C', 0, {here.sue.id})
        """,
    )

    expect county.post_checklist(here.sue, "2027-04-01").status() == 201
    expect_refused(
      "graded_by_version_in_force",
      """
        with added as (
          insert into inspection
            (premises_id, inspector_id, visited_on, appeal_by, checklist_id,
              score, grade, has_critical_breach)
          values ({here.kitchen}, {here.jon.id}, '2027-04-01', now(), 1, 100, 'A', false) returning id)
        insert into finding (inspection_id, checklist_id, item, position, passed)
        select added.id, 1, code, position, true from added, checklist_item where checklist_id = 1
        """,
    )
  })
}

test "the database keeps an appeal and its decision" {
  with_server(() => {
    here = new_county()
    id = here.inspect(here.ida, "2027-02-01", ["pests"]).int_at("id")
    _ = county.post_appeal(here.olga, id, ["pests"])
    expect_refused("appeal_is_final", "update appeal set reason = 'Another'")
    expect_refused("appeal_is_kept", "delete from appeal")

    _ = county.post_decision(here.sue, id, [])
    expect_refused("decision_is_final", "update decision set grade = 'A'")
    expect_refused("decision_is_kept", "delete from decision")
  })
}
