// A supervisor voids a mistaken report, or its inspector does on the day that they filed it. That
// adds a row beside the inspection, which stays as it was, but no longer counts.
import error
import json { Json }
import sql { Row }
import time { Date }
import server/db { Page, Tx }
import server/http { Created }
import server/row_ids { Id }
import server/verbs { Verbs }
import ./access { Inspections, Supervisor, Voider }
import ./calendar
import ./grading { Grade }
import ./inputs { Paging, Prose }
import ./replacements
import ./results { Inspection }
import ./void_rules { Refusal }

pub fn add_routes(edit router: http.Router<access.Login>) {
  router.change("POST /inspections/:id/void", void_report)
  router.read("GET /reports/voided-inspections", list_voided)
}

data NewVoiding is Json { reason: Prose }

fn void_report(
  voider: Voider,
  edit tx: Tx,
  id: Id<Inspections>,
  new: NewVoiding,
) -> Created<Inspection> {
  inspection = results.load(edit tx, voider.user, id)
  if voider.may_void_any() {
    check_not_void(inspection)
  } else {
    check_own_slip(voider, inspection)
  }

  tx.execute("""
    insert into {access.voidings_to_make(voider)} (inspection_id, reason, voided_by)
    values ({id}, {new.reason}, {voider.user.id})
    """)
  Created(results.load(edit tx, voider.user, id))
}

pub fn check_not_void(inspection: Inspection) {
  if inspection.void is not none { fail refusal_error(:already_void) }
}

fn check_own_slip(voider: Voider, inspection: Inspection) {
  summary = inspection.summary.value
  report = void_rules.Report {
    inspector_id: summary.inspector_id,
    appeal_by: summary.appeal_by,
    is_void: summary.is_void,
    is_appealed: inspection.appeal is not none,
    is_poor: summary.is_poor,
  }

  if void_rules.refusal(report, voider.user.id, calendar.today()) is some(refusal) {
    fail refusal_error(refusal)
  }
}

fn refusal_error(refusal: Refusal) -> error.Error {
  match refusal {
    :not_theirs => error.forbidden("That's another inspector's report.", code: "not_your_report")
    :already_void => error.conflict("That report is void.", code: "report_void")
    :too_late => error.conflict(
      "Only a supervisor can void a report after its day of filing.",
      code: "too_late",
    )
    :already_appealed =>
      error.conflict("Only a supervisor can void an appealed report.", code: "already_appealed")
    :poor_result => error.conflict("Only a supervisor can void a poor result.", code: "poor_result")
  }
}

// ## Oversight

data Voided is Row {
  inspection_id: Int,
  premises_id: Int,
  premises_name: Text,
  visited_on: Date,
  inspector_name: Text,
  original_grade: Grade,
  reason: Text,
  voided_by_name: Text,
  voided_at: Moment,
  position: Int = 0,  // This orders those that were voided at one moment.
  replaced_by: Int?,
}

Voided is Json {
  writes_null = true
  skip position
}

// The latest to be voided comes first.
fn list_voided(supervisor: Supervisor, paging: Paging) -> Page<Voided> {
  me = supervisor.user
  rows: sql.Rows<Voided> = """
    select inspection_id, premises_id, premises.name as premises_name, visited_on,
      inspector.name as inspector_name, report.grade as original_grade,
      reason, voider.name as voided_by_name, voided_at, position,
      (select replaced_by from {replacements.links(me)} link where replaced_id = report.id)
        as replaced_by
    from {access.voidings(me)}
    join {access.inspections(me)} report on report.id = voiding.inspection_id
    join {access.premises(me)} on premises.id = report.premises_id
    join {access.inspectors(supervisor)} inspector on inspector.id = report.inspector_id
    join {access.voiders(supervisor)} voider on voider.id = voiding.voided_by
    """
  db.page<Voided>(rows, "voided_at desc, position desc", paging.page())
}
