// Shows inspections to the department, and to the owners of the kitchens.
import error
import format
import json { Json }
import sql { Row }
import time { Date }
import server/db { Page, Tx }
import server/http
import server/row_ids { Id }
import server/verbs { Verbs }
import ./access { Checklists, Inspections, Premises, User, Viewer }
import ./day_order { Place }
import ./findings { Finding }
import ./grading { Code, Grade }
import ./inputs { Paging }
import ./reinspections
import ./visits

pub fn add_routes(edit router: http.Router<access.Login>) {
  router.query("GET /inspections/:id", show_inspection)
  router.query("GET /premises/:id/inspections", list_history)
  router.read("GET /reinspections-due", list_due)
}

pub data Summary is Row {
  id: Id<Inspections>,
  premises_id: Int,
  inspector_id: Int,
  visited_on: Date,
  place_in_day: Place = 0,
  turn: Int = 0,
  recorded_at: Moment,
  appeal_by: Date,
  checklist_id: Id<Checklists>,

  // As they stand, after what was carried over and any decision on an appeal.
  score: Int,
  grade: Grade,
  has_critical_breach: Bool,

  // As the inspector's findings gave them.
  original_score: Int,
  original_grade: Grade,
  is_poor: Bool = false,

  needs_reinspection: Bool,  // It was poor, and no other inspector has visited since.
  reinspection_of: Int?,     // The latest of the poor results that this visit settled.

  is_void: Bool,
  replaces: Int?,
  replaced_by: Int?,
}

pub Summary is Json {
  writes_null = true
  skip place_in_day
  skip turn
  skip is_poor
}

pub Summary is row_ids.Searchable

pub data Appeal is Json, Row {
  inspection_id: Id<Inspections>,
  items: List<Code>,
  reason: Text,
  filed_by: Int,
  filed_at: Moment,
}

pub data Decision is Json, Row {
  overturned: List<Code>,
  reason: Text,
  decided_by: Int,
  decided_at: Moment,
}

pub data Voiding is Json, Row { reason: Text, voided_by: Int, voided_at: Moment }

pub data Inspection is Json {
  summary: format.Flat<Summary>,
  findings: List<Finding>,
  carried_over: List<Code>,  // Its failed items that were overturned on a report that it replaces.
  appeal: Appeal?,
  decision: Decision?,
  void: Voiding?,
}

// An inspection's parts are never deleted without it.
pub Inspection is row_ids.Searchable {
  skip findings
  skip carried_over
  skip decision
  skip void
}

fn show_inspection(viewer: Viewer, edit tx: Tx, id: Id<Inspections>) -> Inspection {
  load(edit tx, viewer.user, id)
}

// The latest visit comes first.
fn list_history(viewer: Viewer, edit tx: Tx, id: Id<Premises>, paging: Paging) -> Page<Summary> {
  access.check_sees_premises(edit tx, viewer.user, id)
  history = reinspections.with_both_ends(viewer.user).where("premises_id = {id}")
  tx.page<Summary>(history, visits.history_order<Summary>(), paging.page())
}

// Lists the poor results that await a re-inspection, oldest first. An inspector isn't shown their
// own, which they may not follow up.
fn list_due(viewer: Viewer, paging: Paging) -> Page<Summary> {
  due = reinspections.with_both_ends(viewer.user)
    .where("needs_reinspection and inspector_id <> {viewer.user.id}")
  db.page<Summary>(due, visits.due_order<Summary>(), paging.page())
}

// A report that's read alone says what was carried over, and one in a list doesn't.
data Found is Row { summary: Summary, carried_over: List<Code> }

// Fails with 404 if it's another owner's.
pub fn load(edit tx: Tx, user: User, id: Id<Inspections>) -> Inspection {
  Found { summary, carried_over } =
    error.found(tx.find<Found>(reinspections.with_both_ends(user), id))
  findings = tx.all<Finding>(
    "select * from {access.findings(user)} where inspection_id = {id} order by position"
  )
  appeal = tx.one<Appeal>("select * from {access.appeals(user)} where inspection_id = {id}")
  decision = tx.one<Decision>("select * from {access.decisions(user)} where inspection_id = {id}")
  void = if summary.is_void {
    tx.one<Voiding>("select * from {access.voidings(user)} where inspection_id = {id}")
  } else {
    none
  }

  Inspection { summary: format.Flat(summary), findings, carried_over, appeal, decision, void }
}
