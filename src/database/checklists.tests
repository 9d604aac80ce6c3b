// The database's rules on versions of the checklist.
import keys
import server/scenarios
import ../county {
  new_county, new_person, post_checklist, skip_days, test_keys, with_county, with_server,
}
import ./statements { Visit, clean_visit, expect_accepted, expect_refused, one_item_version }

with scenarios
with Keys, keys.KeyChecks = test_keys()

test "the database keeps a checklist as it was published" {
  with_server(() => {
    _ = new_county()
    expect_refused("checklist_is_final", "update checklist set critical_cap = 'B'")
    expect_refused("checklist_item_is_final", "update checklist_item set is_critical = false")
    expect_refused(
      "checklist_gains_no_items",
      """
        insert into checklist_item (checklist_id, code, position, title, points, is_critical)
        values (1, 'extra', 4, 'Extra', 1, false)
        """,
    )
    expect_refused(
      "item_stays_with_its_checklist",
      """
        with gone as (delete from checklist_item where code = 'pests')
        insert into checklist_item (checklist_id, code, position, title, points, is_critical)
        values (1, 'instead', 1, 'Instead', 3, false)
        """,
    )
  })
}

test "the database keeps each visit under the version of its day" {
  with_county(here => {
    _ = here.inspect(here.ida, "2027-02-01", [])
    expect_refused(
      "A visit has been recorded",
      """
        insert into checklist
          (effective_from, least_for_a, least_for_b, least_for_c, critical_cap, item_count, published_by)
        values ('2027-02-01', 3, 2, 1, 'C', 0, {here.sue.id})
        """,
    )

    expect_refused("checklist_id", "delete from checklist")

    april = post_checklist(here.sue, "2027-04-01").int_at("id")
    skip_days(31)
    visit = Visit { ..clean_visit(here), visited_on: "2027-04-01", appeal_by: "2027-04-15" }
    expect_refused("graded_by_version_in_force", visit.insert())
    expect_accepted(Visit { ..visit, checklist: april }.insert())
  })
}

test "the database refuses a version that would grade a worse kitchen better" {
  with_server(() => {
    sue = new_person("Sue", "supervisor").id
    expect_refused("cap_is_below_a", one_item_version(sue, 3, 2, 1, :a, 3))
    for (a, b, c) in [(2, 2, 1), (3, 1, 1), (3, 2, 0)] {
      expect_refused("thresholds_descend", one_item_version(sue, a, b, c, :c, 3))
    }

    expect_refused("points_are_not_negative", one_item_version(sue, 3, 2, 1, :c, -1))
    expect_accepted(one_item_version(sue, 3, 2, 1, :c, 3))
  })
}
