// Inspectors report their visits. results.stet reads them back.
import error
import json { Json }
import sql { Row }
import time { Date }
import server/db { Tx }
import server/http { Created }
import server/row
import server/row_ids { Id }
import server/verbs { Verbs }
import ./access { Inspections, Inspector, Premises }
import ./appeal_rules
import ./calendar
import ./checklists
import ./day_order { Place, Placing, SameDay, Slot }
import ./findings { Finding, Mismatch }
import ./grading { Code }
import ./inputs { ItemList }
import ./reinspections
import ./replacements
import ./results { Inspection }
import ./visits { Visit }

pub fn add_routes(edit router: http.Router<access.Login>) {
  router.with(inputs.large_body, group => group.change("POST /premises/:id/inspections", record))
}

// The inspector chooses neither the version nor the grade.
data Report is Json {
  visited_on: Date,
  same_day: SameDay? = none,
  replaces: Int? = none,
  record_anyway: Bool? = none,
  findings: ItemList<Finding>,
}

data FindingRow is Row {
  inspection_id: Id<Inspections>,
  checklist_id: Int,
  position: Int,
  finding: Finding,
}

fn record(
  inspector: Inspector,
  edit tx: Tx,
  id: Id<Premises>,
  report: Report,
) -> Created<Inspection> {
  access.check_sees_premises(edit tx, inspector.user, id)
  today = calendar.today()
  if report.visited_on > today {
    fail error.bad_request("That day hasn't come yet.", code: "future_visit")
  }

  checklist = checklists.in_force(edit tx, report.visited_on)
    else fail error.conflict("No checklist was in force on that day.", code: "no_checklist")
  findings.check_complete(report.findings, checklist.items) catch e { fail mismatch_error(e) }
  (rubric, breaches) = (checklist.rubric(), findings.breaches(report.findings))
  outcome = rubric.assess(breaches)
  appeal_by = appeal_rules.last_day_to_appeal(today)

  Placing { place, inherited_turn } =
    place_report(edit tx, inspector, id, report, outcome.is_poor())
  overturned = overturned_before(edit tx, inspector, id, inherited_turn)
  carried = appeal_rules.carry_over(rubric, breaches, overturned)
  inspection_id = row.required(tx.execute_one<Id<Inspections>>("""
    insert into {access.inspections_to_record(inspector)}
      (premises_id, inspector_id, visited_on, place_in_day, appeal_by, checklist_id,
        score, grade, has_critical_breach, replaces, inherited_turn,
        carried_over, carried_score, carried_grade, carried_has_critical_breach)
    values ({id}, {inspector.user.id}, {report.visited_on}, {place}, {appeal_by}, {checklist.id()},
      {outcome.score}, {outcome.grade}, {outcome.has_critical_breach},
      {report.replaces}, {inherited_turn}, {carried.items}::text[],
      {carried.outcome.score}, {carried.outcome.grade}, {carried.outcome.has_critical_breach})
    returning id
    """))

  rows = List.filled_by(report.findings.size, position => FindingRow {
    inspection_id,
    checklist_id: checklist.id(),
    position,
    finding: report.findings[position],
  })

  _ = tx.insert_all(access.findings_to_record(inspector), rows)
  Created(results.load(edit tx, inspector.user, inspection_id))
}

fn place_report(
  edit tx: Tx,
  inspector: Inspector,
  kitchen: Id<Premises>,
  report: Report,
  is_poor: Bool,
) -> Placing {
  var inherited: Slot? = none
  if report.replaces is some(id) {
    replaced = replacements.find_replaceable(edit tx, inspector.user, kitchen, id)
      else fail error.conflict(
        "You can only replace a void report of your own at that kitchen, and only once.",
        code: "not_replaceable",
      )
    if replaced.visited_on == report.visited_on {
      inherited = Slot { place_in_day: replaced.place_in_day, turn: replaced.turn, is_void: true }
    }
  }

  day = tx.all<Slot>("""
    select place_in_day, turn, is_void from {visits.reports<Visit>(inspector.user)} report
    where premises_id = {kitchen} and visited_on = {report.visited_on}
    """)
  placing = day_order.place(day, inherited, report.same_day) catch e { fail order_error(e) }

  // An inherited place was already accepted, whatever has been filed or voided around it since.
  is_exempt = inherited is not none or (is_poor and report.record_anyway is some(true))
  if not is_exempt
      and reinspections.follows_own_poor_result(
        edit tx,
        inspector.user,
        kitchen,
        report.visited_on,
        placing.place,
      ) {
    fail same_inspector_error(is_poor)
  }

  placing
}

fn order_error(refusal: day_order.Refusal) -> error.Error {
  match refusal {
    :same_day_needed => error.conflict(
      "That kitchen already has a visit on that day, so set same_day to before or after.",
      code: "same_day_visit",
    )
    :same_day_conflict => error.conflict(
      "That same_day doesn't fit the void report's place in its day. Leave out same_day to keep that place, or leave out replaces to go elsewhere.",
      code: "same_day_conflict",
    )
  }
}

fn same_inspector_error(is_poor: Bool) -> error.Error {
  rule: error.Sentence = "You gave the last poor result, so another inspector has to re-inspect."
  reason: error.Sentence = if is_poor {
    "{rule} To record this poor result too, set record_anyway to true."
  } else {
    rule
  }

  error.conflict(reason, code: "same_inspector")
}

// The reports that share a turn are an unbroken chain of replacements with one date. This reads all
// of their decisions, since a report in between may have passed an item or kept none.
fn overturned_before(
  edit tx: Tx,
  inspector: Inspector,
  kitchen: Id<Premises>,
  inherited_turn: Int?,
) -> List<Code> {
  turn = inherited_turn else return []
  tx.all<Code>("""
    select distinct unnest(overturned) from {visits.reports<Visit>(inspector.user)} report
    join {access.decisions(inspector.user)} on decision.inspection_id = report.id
    where premises_id = {kitchen} and turn = {turn}
    """)
}

fn mismatch_error(mismatch: Mismatch) -> error.Error {
  match mismatch {
    :unknown_item(item) =>
      inputs.wrong_item(item, "isn't on that day's checklist", code: "unknown_item")
    :missing_item(item) => inputs.wrong_item(item, "needs a finding", code: "missing_item")
    :repeated_item(item) => inputs.wrong_item(item, "has several findings", code: "repeated_item")
  }
}
