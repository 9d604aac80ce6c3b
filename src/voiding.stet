// A supervisor voids a mistaken report. That adds a row beside the inspection, which stays as it
// was, but no longer counts.
import error
import json { Json }
import server/db { Tx }
import server/http { Created }
import server/row_ids { Id }
import server/verbs { Verbs }
import ./access { Inspections, Supervisor }
import ./inputs { Prose }
import ./results { Inspection }

pub fn add_routes(edit router: http.Router<access.Login>) {
  router.change("POST /inspections/:id/void", void_report)
}

data NewVoiding is Json { reason: Prose }

fn void_report(
  supervisor: Supervisor,
  edit tx: Tx,
  id: Id<Inspections>,
  new: NewVoiding,
) -> Created<Inspection> {
  check_not_void(results.load(edit tx, supervisor.user, id))
  tx.execute("""
    insert into {access.voidings_to_make(supervisor)} (inspection_id, reason, voided_by)
    values ({id}, {new.reason}, {supervisor.user.id})
    """)
  Created(results.load(edit tx, supervisor.user, id))
}

pub fn check_not_void(inspection: Inspection) {
  if inspection.void is not none {
    fail error.conflict("That report is void.", code: "report_void")
  }
}
