// An owner appeals against some of an inspection's findings, and a supervisor decides. Both add a
// row beside the inspection, which stays as it was.
import error
import json { Json }
import sql { Where }
import server/db { Page, Tx }
import server/http { Created }
import server/row_ids { Id }
import server/verbs { Verbs }
import ./access { Appeals, Inspections, Owner, Supervisor, User, Viewer }
import ./appeal_rules
import ./calendar
import ./checklists
import ./findings
import ./grading { Code }
import ./inputs { ItemList, Paging, Prose }
import ./results { Appeal, Inspection }
import ./voiding

pub fn add_routes(edit router: http.Router<access.Login>) {
  router.change("POST /inspections/:id/appeal", file_appeal)
  router.change("POST /inspections/:id/appeal/decision", decide_appeal)
  router.read("GET /appeals", list_appeals)
}

data NewAppeal is Json { items: ItemList<Code>, reason: Prose }

fn file_appeal(
  owner: Owner,
  edit tx: Tx,
  id: Id<Inspections>,
  new: NewAppeal,
) -> Created<Inspection> {
  inspection = results.load(edit tx, owner.user, id)
  voiding.check_not_void(inspection)
  if inspection.appeal is not none {
    fail error.conflict("That inspection has already been appealed.", code: "already_appealed")
  }

  inputs.check_distinct(new.items)
  breaches = findings.breaches(inspection.findings)
  (today, last_day) = (calendar.today(), inspection.summary.value.appeal_by)
  appeal_rules.check_appeal(new.items, breaches, today, last_day) catch e {
    fail match e {
      :too_late => error.conflict("The time to appeal is over.", code: "too_late")
      :not_a_breach(item) => inputs.wrong_item(item, "wasn't failed", code: "not_a_breach")
    }
  }

  tx.execute("""
    insert into {access.appeals_to_file(owner)} (inspection_id, items, reason, filed_by, filed_on)
    values ({id}, {new.items}::text[], {new.reason}, {owner.user.id}, {today})
    """)
  Created(results.load(edit tx, owner.user, id))
}

// To reject the appeal, overturn nothing.
data NewDecision is Json { overturned: List<Code>, reason: Prose }

fn decide_appeal(
  supervisor: Supervisor,
  edit tx: Tx,
  id: Id<Inspections>,
  new: NewDecision,
) -> Created<Inspection> {
  inspection = results.load(edit tx, supervisor.user, id)
  appeal = inspection.appeal else fail error.not_found("That inspection hasn't been appealed.")
  if inspection.decision is not none {
    fail error.conflict("That appeal has already been decided.", code: "already_decided")
  }

  voiding.check_not_void(inspection)
  inputs.check_distinct(new.overturned)
  rubric = checklists.load(edit tx, inspection.summary.value.checklist_id).rubric()
  case = appeal_rules.Case {
    breaches: findings.breaches(inspection.findings),
    carried_over: inspection.carried_over,
    contested: appeal.items,
  }

  outcome = appeal_rules.decide(rubric, case, new.overturned) catch e {
    fail inputs.wrong_item(e.item, "isn't part of the appeal", code: "not_contested")
  }

  tx.execute("""
    insert into {access.decisions_to_make(supervisor)}
      (inspection_id, overturned, reason, score, grade, has_critical_breach, decided_by)
    values ({id}, {new.overturned}::text[], {new.reason},
      {outcome.score}, {outcome.grade}, {outcome.has_critical_breach}, {supervisor.user.id})
    """)
  Created(results.load(edit tx, supervisor.user, id))
}

// An appeal is moot if its report was voided before it was decided.
type Status = pending | decided | moot
data Filter is http.Query { status: Status? = none }

// The oldest comes first.
fn list_appeals(viewer: Viewer, filter: Filter, paging: Paging) -> Page<Appeal> {
  var appeals = access.appeals(viewer.user)
  if filter.status is some(status) { appeals = appeals.where(has_status(viewer.user, status)) }
  db.page<Appeal>(appeals, "filed_at, inspection_id", paging.page())
}

fn has_status(user: User, status: Status) -> Where<Appeals> {
  match status {
    :pending => "not ({is_decided(user)}) and not ({is_of_void_report(user)})"
    :decided => is_decided(user)
    :moot => "not ({is_decided(user)}) and {is_of_void_report(user)}"
  }
}

fn is_decided(user: User) -> Where<Appeals> {
  "exists (select 1 from {access.decisions(user)} where inspection_id = appeal.inspection_id)"
}

fn is_of_void_report(user: User) -> Where<Appeals> {
  "exists (select 1 from {access.voidings(user)} where inspection_id = appeal.inspection_id)"
}
