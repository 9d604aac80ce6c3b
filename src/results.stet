// Shows inspections to the department, and to the owners of the kitchens.
import error
import format
import json { Json }
import sql { Row }
import time { Date }
import server/db { Page, Tx }
import server/http
import server/row_ids { Id }
import server/verbs { Verbs }
import ./access { Inspections, Premises, User, Viewer }
import ./findings { Finding }
import ./grading { Grade }
import ./inputs { Paging }
import ./premises

pub fn add_routes(edit router: http.Router<Text>) {
  router.query("GET /inspections/:id", show_inspection)
  router.query("GET /premises/:id/inspections", list_history)
}

pub data Summary is Json, Row {
  id: Id<Inspections>,
  premises_id: Int,
  inspector_id: Int,
  visited_on: Date,
  recorded_at: Moment,
  checklist_id: Int,
  score: Int,
  grade: Grade,
  has_critical_breach: Bool,
}

pub data Inspection is Json { summary: format.Flat<Summary>, findings: List<Finding> }

// An inspection's parts are never deleted without it.
pub Inspection is row_ids.Searchable { skip findings }

fn show_inspection(viewer: Viewer, edit tx: Tx, id: Id<Inspections>) -> Inspection {
  load(edit tx, viewer.user, id)
}

// The latest visit comes first. Visits on one day count in the order that they were recorded.
fn list_history(viewer: Viewer, edit tx: Tx, id: Id<Premises>, paging: Paging) -> Page<Summary> {
  premises.check_visible(edit tx, viewer.user, id)
  visits = access.inspections(viewer.user).where("premises_id = {id}")
  tx.page<Summary>(visits, "visited_on desc, id desc", paging.page())
}

// Fails with 404 if it's another owner's.
pub fn load(edit tx: Tx, user: User, id: Id<Inspections>) -> Inspection {
  summary = error.found(tx.find<Summary>(access.inspections(user), id))
  findings = tx.all<Finding>(
    "select * from {access.findings(user)} where inspection_id = {id} order by position"
  )
  Inspection { summary: format.Flat(summary), findings }
}
