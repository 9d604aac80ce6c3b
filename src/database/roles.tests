// The database's rules on whom each record may name.
import keys
import server/scenarios
import ../county { test_keys, with_county }
import ./statements {
  Ruling, Visit, clean_visit, expect_accepted, expect_refused, new_owner, one_item_version,
  rejection,
}

with scenarios
with Keys, keys.KeyChecks = test_keys()

test "the database saves each record only in the name of someone whose job it is" {
  with_county(here => {
    (ruling, visit) = (rejection(here), Visit { ..clean_visit(here), inspector: here.jon.id })
    (admin, sue, jon, olga) = (1, here.sue.id, here.jon.id, here.olga.id)
    for by in [admin, jon, olga] {
      expect_refused("decided_by_a_supervisor", Ruling { ..ruling, by }.insert())
      expect_refused("published_by_a_supervisor", one_item_version(by, 3, 2, 1, :c, 3))
    }

    for inspector in [admin, sue, olga] {
      expect_refused("inspected_by_an_inspector", Visit { ..visit, inspector }.insert())
    }

    next_door = here.next_door().kitchen
    for owner in [admin, sue, jon] {
      expect_refused("still_owned_by_an_owner", new_owner(next_door, owner))
      expect_refused(
        "owned_by_an_owner",
        "insert into premises (name, address, owner_id) values ('Annex', '2 Main St', {owner})",
      )
    }

    expect_refused("role_is_final", "update account set role = 'supervisor' where id = {olga}")
    expect_accepted(ruling.insert())
    expect_accepted(visit.insert())
  })
}
