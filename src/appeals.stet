// An owner appeals against some of an inspection's findings, and a supervisor decides. Both add a
// row beside the inspection, which stays as it was.
import error
import json { Json }
import server/db { Page, Tx }
import server/http { Created }
import server/row_ids { Id }
import server/verbs { Verbs }
import ./access { Inspections, Owner, Viewer }
import ./appeal_rules
import ./calendar
import ./findings
import ./grading { Code }
import ./inputs { ItemList, Paging, Prose }
import ./results { Appeal, Inspection }

pub fn add_routes(edit router: http.Router<Text>) {
  router.change("POST /inspections/:id/appeal", file_appeal)
  router.read("GET /appeals", list_appeals)
}

data NewAppeal is Json { items: ItemList<Code>, reason: Prose }

fn file_appeal(
  owner: Owner,
  edit tx: Tx,
  id: Id<Inspections>,
  new: NewAppeal,
) -> Created<Inspection> {
  inspection = results.load(edit tx, owner.user, id)
  if inspection.appeal is not none {
    fail error.conflict("That inspection has already been appealed.", code: "already_appealed")
  }

  inputs.check_distinct(new.items)
  breaches = findings.breaches(inspection.findings)
  last_day = inspection.summary.value.appeal_by
  appeal_rules.check_appeal(new.items, breaches, calendar.today(), last_day) catch e {
    fail match e {
      :too_late => error.conflict("The time to appeal is over.", code: "too_late")
      :not_a_breach(item) => inputs.wrong_item(item, "wasn't failed", code: "not_a_breach")
    }
  }

  tx.execute("""
    insert into {access.appeals_to_file(owner)} (inspection_id, items, reason, filed_by)
    values ({id}, {new.items}::text[], {new.reason}, {owner.user.id})
    """)
  Created(results.load(edit tx, owner.user, id))
}

fn list_appeals(viewer: Viewer, paging: Paging) -> Page<Appeal> {
  db.page<Appeal>(access.appeals(viewer.user), "filed_at, inspection_id", paging.page())
}
