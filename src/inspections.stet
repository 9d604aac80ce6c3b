// Inspectors report their visits. results.stet reads them back.
import json { Json }
import sql { Row }
import time { Date }
import server/db { Tx }
import server/http { Created }
import server/row
import server/row_ids { Id }
import server/verbs { Verbs }
import ./access { Inspections, Inspector, Premises }
import ./appeal_rules { CarryOver }
import ./calendar
import ./checklists
import ./day_order { Placing, SameDay }
import ./findings { Finding }
import ./grading { Code, Outcome, Rubric }
import ./inputs { ItemList }
import ./placement { NewVisit }
import ./replacements
import ./report_errors
import ./results { Inspection }

pub fn add_routes(edit router: http.Router<access.Login>) {
  router.with(inputs.large_body, group => group.change("POST /premises/:id/inspections", record))
}

// The inspector chooses neither the version nor the grade.
data Report is Json {
  visited_on: Date,
  same_day: SameDay? = none,
  replaces: Int? = none,
  record_anyway: Bool? = none,
  findings: ItemList<Finding>,
}

fn record(
  inspector: Inspector,
  edit tx: Tx,
  id: Id<Premises>,
  report: Report,
) -> Created<Inspection> {
  me = inspector.user
  access.check_sees_premises(edit tx, me, id)
  today = calendar.today()
  graded = check_and_grade(edit tx, report, today)
  placing = placement.place(edit tx, me, NewVisit {
    kitchen: id,
    visited_on: report.visited_on,
    same_day: report.same_day,
    replaces: report.replaces,
    is_poor: graded.outcome.is_poor(),
    record_anyway: report.record_anyway is some(true),
  })

  overturned = replacements.overturned_before(edit tx, me, id, placing.inherited_turn)
  carried = appeal_rules.carry_over(graded.rubric, graded.breaches, overturned)
  appeal_by = appeal_rules.last_day_to_appeal(today)
  saved =
    save(edit tx, inspector, report, Accepted { kitchen: id, graded, placing, carried, appeal_by })
  Created(results.load(edit tx, me, saved))
}

// ## Grading

// A report's result as it was submitted, under the version of its day.
data Graded { checklist_id: Int, rubric: Rubric, breaches: List<Code>, outcome: Outcome }

fn check_and_grade(edit tx: Tx, report: Report, today: Date) -> Graded {
  if report.visited_on > today { fail report_errors.future_visit() }
  checklist = checklists.in_force(edit tx, report.visited_on) else fail report_errors.no_checklist()
  findings.check_complete(report.findings, checklist.items) catch e {
    fail report_errors.mismatch(e)
  }

  (rubric, breaches) = (checklist.rubric(), findings.breaches(report.findings))
  outcome = rubric.assess(breaches)
  Graded { checklist_id: checklist.id(), rubric, breaches, outcome }
}

// ## Saving

// What's saved beside the inspector's own words.
data Accepted {
  kitchen: Id<Premises>,
  graded: Graded,
  placing: Placing,
  carried: CarryOver,
  appeal_by: Date,
}

data FindingRow is Row {
  inspection_id: Id<Inspections>,
  checklist_id: Int,
  position: Int,
  finding: Finding,
}

fn save(edit tx: Tx, inspector: Inspector, report: Report, accepted: Accepted) -> Id<Inspections> {
  Accepted { kitchen, graded, placing, carried, appeal_by } = accepted
  (checklist_id, outcome) = (graded.checklist_id, graded.outcome)
  inspection_id = row.required(tx.execute_one<Id<Inspections>>("""
    insert into {access.inspections_to_record(inspector)}
      (premises_id, inspector_id, visited_on, place_in_day, appeal_by, checklist_id,
        score, grade, has_critical_breach, replaces, inherited_turn,
        carried_over, carried_score, carried_grade, carried_has_critical_breach)
    values ({kitchen}, {inspector.user.id}, {report.visited_on}, {placing.place}, {appeal_by},
      {checklist_id}, {outcome.score}, {outcome.grade}, {outcome.has_critical_breach},
      {report.replaces}, {placing.inherited_turn}, {carried.items}::text[],
      {carried.outcome.score}, {carried.outcome.grade}, {carried.outcome.has_critical_breach})
    returning id
    """))

  rows = List.filled_by(report.findings.size, position => {
    FindingRow { inspection_id, checklist_id, position, finding: report.findings[position] }
  })

  _ = tx.insert_all(access.findings_to_record(inspector), rows)
  inspection_id
}
