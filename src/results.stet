// Shows inspections to the department, and to the owners of the kitchens.
import error
import format
import json { Json }
import sql { Row }
import time { Date }
import server/db { Page, Tx }
import server/http
import server/row_ids { Id }
import server/verbs { Verbs }
import ./access { Checklists, Inspections, Premises, User, Viewer }
import ./day_order { Place }
import ./findings { Finding }
import ./grading { Code, Grade, Outcome }
import ./inputs { Paging }

pub fn add_routes(edit router: http.Router<access.Login>) {
  router.query("GET /inspections/:id", show_inspection)
  router.query("GET /premises/:id/inspections", list_history)
  router.read("GET /reinspections-due", list_due)
}

pub data Summary is Row {
  id: Id<Inspections>,
  premises_id: Int,
  inspector_id: Int,
  visited_on: Date,
  place_in_day: Place = 0,
  turn: Int = 0,
  recorded_at: Moment,
  appeal_by: Date,
  checklist_id: Id<Checklists>,

  // As they stand, after what was carried over and any decision on an appeal.
  score: Int,
  grade: Grade,
  has_critical_breach: Bool,
  carried_over: List<Code> = [],

  // As the inspector's findings gave them.
  original_score: Int,
  original_grade: Grade,
  is_poor: Bool = false,

  needs_reinspection: Bool,  // It was poor, and no other inspector has visited since.
  reinspection_of: Int?,     // The latest of the poor results that this visit settled.

  is_void: Bool,
  replaces: Int?,
  replaced_by: Int?,
}

pub Summary is Json {
  writes_null = true
  skip place_in_day
  skip turn
  skip is_poor
  skip carried_over
}

pub Summary is row_ids.Searchable

// A poor result's re-inspection is the first later visit by another inspector. A visit that settles
// any result settles the last poor one before it, so `reinspection_of` only has to try that one.
pub fn summaries(user: User) -> sql.Rows<Summary> {
  (reports, visits) = (access.inspections(user), access.counted_visits(user))
  """
    select id, premises_id, inspector_id, visited_on, place_in_day, turn,
      recorded_at, appeal_by, checklist_id,
      coalesce(decision.score, carried_score, visit.score) as score,
      coalesce(decision.grade, carried_grade, visit.grade) as grade,
      coalesce(decision.has_critical_breach, carried_has_critical_breach, visit.has_critical_breach)
        as has_critical_breach, carried_over,
      visit.score as original_score, visit.grade as original_grade, is_poor,
      voiding.inspection_id is not null as is_void, replaces,
      (select newer.id from {reports} newer where newer.replaces = visit.id) as replaced_by,
      is_poor and voiding.inspection_id is null and not exists (
        select 1 from {visits} later
        where later.premises_id = visit.premises_id and later.inspector_id <> visit.inspector_id
          and (later.visited_on, later.place_in_day, later.turn)
            > (visit.visited_on, visit.place_in_day, visit.turn)) as needs_reinspection,
      (select poor.id from (
          select * from {visits} previous
          where previous.premises_id = visit.premises_id and previous.is_poor
            and (previous.visited_on, previous.place_in_day, previous.turn)
              < (visit.visited_on, visit.place_in_day, visit.turn)
          order by previous.visited_on desc, previous.place_in_day desc, previous.turn desc
          limit 1) poor
        where visit.id = (
          select later.id from {visits} later
          where later.premises_id = poor.premises_id and later.inspector_id <> poor.inspector_id
            and (later.visited_on, later.place_in_day, later.turn)
              > (poor.visited_on, poor.place_in_day, poor.turn)
          order by later.visited_on, later.place_in_day, later.turn limit 1)) as reinspection_of
    from (select *, coalesce(inherited_turn, id) as turn from {reports}) visit
    left join {access.decisions(user)} on decision.inspection_id = visit.id
    left join {access.voidings(user)} on voiding.inspection_id = visit.id
    """
}

pub data Appeal is Json, Row {
  inspection_id: Id<Inspections>,
  items: List<Code>,
  reason: Text,
  filed_by: Int,
  filed_at: Moment,
}

pub data Decision is Json, Row {
  overturned: List<Code>,
  reason: Text,
  decided_by: Int,
  decided_at: Moment,
}

pub data Voiding is Json, Row { reason: Text, voided_by: Int, voided_at: Moment }

pub data Inspection is Json {
  summary: format.Flat<Summary>,
  findings: List<Finding>,
  carried_over: List<Code>,  // Its failed items that were overturned on a report that it replaces.
  appeal: Appeal?,
  decision: Decision?,
  void: Voiding?,
}

// An inspection's parts are never deleted without it.
pub Inspection is row_ids.Searchable {
  skip findings
  skip carried_over
  skip decision
  skip void
}

fn show_inspection(viewer: Viewer, edit tx: Tx, id: Id<Inspections>) -> Inspection {
  load(edit tx, viewer.user, id)
}

// The latest visit comes first, and a replacement is just ahead of the report whose turn it has.
fn list_history(viewer: Viewer, edit tx: Tx, id: Id<Premises>, paging: Paging) -> Page<Summary> {
  access.check_sees_premises(edit tx, viewer.user, id)
  visits = summaries(viewer.user).where("premises_id = {id}")
  tx.page<Summary>(visits, "visited_on desc, place_in_day desc, turn desc, id desc", paging.page())
}

// Lists the poor results that await a re-inspection, oldest first. An inspector isn't shown their
// own, which they may not follow up.
fn list_due(viewer: Viewer, paging: Paging) -> Page<Summary> {
  due = summaries(viewer.user).where("needs_reinspection and inspector_id <> {viewer.user.id}")
  db.page<Summary>(due, "visited_on, place_in_day, turn", paging.page())
}

// Fails with 404 if it's another owner's.
pub fn load(edit tx: Tx, user: User, id: Id<Inspections>) -> Inspection {
  summary = error.found(tx.find<Summary>(summaries(user), id))
  findings = tx.all<Finding>(
    "select * from {access.findings(user)} where inspection_id = {id} order by position"
  )
  appeal = tx.one<Appeal>("select * from {access.appeals(user)} where inspection_id = {id}")
  decision = tx.one<Decision>("select * from {access.decisions(user)} where inspection_id = {id}")
  void = tx.one<Voiding>("select * from {access.voidings(user)} where inspection_id = {id}")
  carried_over = summary.carried_over
  Inspection { summary: format.Flat(summary), findings, carried_over, appeal, decision, void }
}
