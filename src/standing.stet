// A report as it stands today: its result once the items that its owner has won are taken as
// passed, and any replacement.
import sql { Row, Rows }
import time { Date }
import server/row_ids { Id }
import ./access { Checklists, User }
import ./grading { Code, Grade, Outcome }
import ./replacements
import ./visits { Visit }

data Filing is Row {
  visit: Visit,
  replaces: Int?,
  recorded_at: Moment,
  appeal_by: Date,
  checklist_id: Id<Checklists>,
  carried_over: List<Code>,
}

data Saved is Row {
  filing: Filing,
  submitted: Outcome,

  // The result with what was carried over taken as passed. An older build's reports have none.
  carried_score: Int?,
  carried_grade: Grade?,
  carried_has_critical_breach: Bool?,
}

pub data Standing is Row {
  filing: Filing,
  outcome: Outcome,
  original_score: Int,
  original_grade: Grade,
  replaced_by: Int?,
}

// A decision's result already allows for what was carried over, so it comes first.
pub fn reports(user: User) -> Rows<Standing> {
  """
    select id, premises_id, inspector_id, visited_on, place_in_day, turn, is_void, is_poor,
      replaces, recorded_at, appeal_by, checklist_id, carried_over,
      coalesce(decision.score, carried_score, report.score) as score,
      coalesce(decision.grade, carried_grade, report.grade) as grade,
      coalesce(decision.has_critical_breach, carried_has_critical_breach, report.has_critical_breach)
        as has_critical_breach,
      report.score as original_score, report.grade as original_grade,
      (select replaced_by from {replacements.links(user)} link where replaced_id = report.id)
        as replaced_by
    from {visits.reports<Saved>(user)} report
    left join {access.decisions(user)} on decision.inspection_id = report.id
    """
}

pub data Wins is Row { inspection_id: Int, items: List<Code> }

// Each report's failed items that no longer stand, whether they were carried over to it or
// overturned by its own decision.
pub fn wins(user: User) -> Rows<Wins> {
  """
    select id as inspection_id, carried_over || overturned as items from {access.inspections(user)}
    left join {access.decisions(user)} on decision.inspection_id = inspection.id
    """
}
