// The rules that the database keeps today, table by table. Keys, `not null` and the checks on one
// column are with their tables in ../database.stet, which also says when each rule is added.
//
// A rule that has shipped can't be edited. To change one, move it to retired.stet, write its
// successor here under a new name, and end the migrations by adding that and dropping the old one.
//
// Many of these repeat the program's code on purpose, so that a slip in either place is refused.
// - A worse grade is a later letter.
// - Each rule that reads `finding` adds work for every finding that's saved, so keep those few.
// - The database doesn't know the county's zone, so it takes the writer's word for which day it is,
//   as long as it's that day somewhere. Zones run from 12 hours behind UTC to 14 ahead, and one
//   more hour each way allows for clocks that differ.
import server/db
import server/db_rules

// ## account

// Each record names someone whose job it is, as the other tables' rules check, and that stays so.
pub const role_is_final = db_rules.on_update("role_is_final", "account", "new.role = old.role")

// ## checklist and checklist_item

// A version stays as it was published, with the same items, unless it's withdrawn whole.
pub const checklist_is_final = db_rules.on_update("checklist_is_final", "checklist", "false")

pub const checklist_item_is_final =
  db_rules.on_update("checklist_item_is_final", "checklist_item", "false")

pub const item_stays_with_its_checklist = db_rules.on_delete(
  "item_stays_with_its_checklist",
  "checklist_item",
  "not exists (select 1 from checklist where id = old.checklist_id)",
)

pub const checklist_gains_no_items = db_rules.always(
  "checklist_gains_no_items",
  "checklist",
  "item_count = (select count(*) from checklist_item where checklist_id = checklist.id)",
)

// Without these, a critical breach could still get an A, or a failure could raise a score.
pub const check_rubrics = db.step(
  "check_rubrics",
  """
    alter table checklist
      add constraint cap_is_below_a check (critical_cap <> 'A'),
      add constraint thresholds_descend
        check (least_for_a > least_for_b and least_for_b > least_for_c and least_for_c > 0)
    """,
)

pub const check_points = db.step(
  "check_points",
  "alter table checklist_item add constraint points_are_not_negative check (points >= 0)",
)

// A new version never takes over a day that has a visit. The route sees to that by the clock, and
// this still holds if two servers disagree about which day it is.
pub const version_starts_after_every_visit = db_rules.on_insert(
  "version_starts_after_every_visit",
  "checklist",
  "not exists (select 1 from inspection where visited_on >= new.effective_from)",
  message: "A visit has been recorded on or after that day.",
)

pub const published_by_a_supervisor = db_rules.on_insert(
  "published_by_a_supervisor",
  "checklist",
  "(select role from account where id = new.published_by) = 'supervisor'",
)

// ## premises

// A kitchen is registered to an owner, and can only be corrected to one.
pub const owned_by_an_owner = db_rules.on_insert(
  "owned_by_an_owner",
  "premises",
  "(select role from account where id = new.owner_id) = 'owner'",
)

pub const still_owned_by_an_owner = db_rules.on_update(
  "still_owned_by_an_owner",
  "premises",
  "(select role from account where id = new.owner_id) = 'owner'",
)

// A kitchen's owner can be corrected until its first appeal, so every appeal stays its owner's.
pub const appealed_premises_keep_their_owner = db_rules.on_update(
  "appealed_premises_keep_their_owner",
  "premises",
  """
    new.owner_id = old.owner_id or not exists (
      select 1 from inspection join appeal on appeal.inspection_id = inspection.id
      where inspection.premises_id = new.id)
    """,
)

// ## inspection and finding

// What was submitted never changes. No finding can be added either, since every item has one.
pub const inspection_is_final = db_rules.on_update("inspection_is_final", "inspection", "false")
pub const inspection_is_kept = db_rules.on_delete("inspection_is_kept", "inspection", "false")
pub const finding_is_final = db_rules.on_update("finding_is_final", "finding", "false")
pub const finding_is_kept = db_rules.on_delete("finding_is_kept", "finding", "false")

pub const every_item_has_a_finding = db_rules.on_insert(
  "every_item_has_a_finding",
  "inspection",
  """
    (select count(*) from finding where inspection_id = new.id)
      = (select item_count from checklist where id = new.checklist_id)
    """,
)

// The report of repeat failures relies on this, since it would leave out anyone else's visit.
pub const inspected_by_an_inspector = db_rules.on_insert(
  "inspected_by_an_inspector",
  "inspection",
  "(select role from account where id = new.inspector_id) = 'inspector'",
)

// The last day to appeal is 14 days after today, and the visit isn't dated after today.
pub const appeal_by_is_14_days_on = db_rules.on_insert(
  "appeal_by_is_14_days_on",
  "inspection",
  """
    new.appeal_by - 14 between (now() at time zone 'UTC' - interval '13 hours')::date
      and (now() at time zone 'UTC' + interval '15 hours')::date
    """,
)

pub const visit_is_before_its_report = db_rules.on_insert(
  "visit_is_before_its_report",
  "inspection",
  "new.visited_on <= new.appeal_by - 14",
)

// A visit's version is the one in force on its day.
pub const graded_by_version_in_force = db_rules.on_insert(
  "graded_by_version_in_force",
  "inspection",
  """
    new.checklist_id = (
      select id from checklist where effective_from <= new.visited_on
      order by effective_from desc limit 1)
    """,
)

// This checks three things in one reading of the findings:
// - The score and the critical breach are the ones that the findings and the version give.
// - `carried_over` has just the failed items that were overturned on a report whose turn this one
//   inherits, in the order of the findings.
// - The carried score and critical breach are the ones with those items passed. A report with no
//   carried result has its original one.
pub const inspection_fits_findings_and_wins = db_rules.on_insert(
  "inspection_fits_findings_and_wins",
  "inspection",
  """
    (new.score, new.has_critical_breach, new.carried_over, coalesce(new.carried_score, new.score),
      coalesce(new.carried_has_critical_breach, new.has_critical_breach)) = (
      select coalesce(sum(listed.points) filter (where finding.passed), 0),
        count(*) filter (where listed.is_critical and not finding.passed) > 0,
        coalesce(array_agg(finding.item order by finding.position) filter (
          where not finding.passed and finding.item = any(array(
            select unnest(decision.overturned)
            from inspection earlier join decision on decision.inspection_id = earlier.id
            where earlier.premises_id = new.premises_id
              and coalesce(earlier.inherited_turn, earlier.id) = new.inherited_turn))),
          array[]::text[]),
        coalesce(sum(listed.points) filter (
          where (finding.passed or finding.item = any(new.carried_over))), 0),
        count(*) filter (where listed.is_critical
          and not finding.passed and finding.item <> all(new.carried_over)) > 0
      from finding join checklist_item listed
        on listed.checklist_id = finding.checklist_id and listed.code = finding.item
      where finding.inspection_id = new.id)
    """,
)

// The grade is the best that the score reaches, and a critical breach holds it to the cap. That
// goes for the original result, and for the carried one.
pub const inspection_grade_fits_score = db_rules.on_insert(
  "inspection_grade_fits_score",
  "inspection",
  """
    new.grade = (
      select greatest(
        case when new.score >= least_for_a then 'A' when new.score >= least_for_b then 'B'
          when new.score >= least_for_c then 'C' else 'F' end,
        case when new.has_critical_breach then critical_cap else 'A' end)
      from checklist where id = new.checklist_id)
    """,
)

pub const carried_grade_fits_score = db_rules.on_insert(
  "carried_grade_fits_score",
  "inspection",
  """
    coalesce(new.carried_grade, new.grade) = (
      select greatest(
        case when coalesce(new.carried_score, new.score) >= least_for_a then 'A'
          when coalesce(new.carried_score, new.score) >= least_for_b then 'B'
          when coalesce(new.carried_score, new.score) >= least_for_c then 'C' else 'F' end,
        case when coalesce(new.carried_has_critical_breach, new.has_critical_breach)
          then critical_cap else 'A' end)
      from checklist where id = new.checklist_id)
    """,
)

// A new visit can't follow its inspector's last poor result, unless someone else's is between
// them. Void reports don't count, and nor do later visits, so those never shut a late report out.
// Two kinds of report are exempt. One that inherits its turn is of a visit that was already
// accepted. A poor one can be recorded anyway, and whether it asked for that is left to the route.
pub const same_inspector_unless_poor = db_rules.on_insert(
  "same_inspector_unless_poor",
  "inspection",
  """
    new.is_poor or new.inherited_turn is not null or false is distinct from (
      select previous.inspector_id <> new.inspector_id from inspection previous
      where previous.premises_id = new.premises_id
        and (previous.visited_on, previous.place_in_day,
            coalesce(previous.inherited_turn, previous.id))
          < (new.visited_on, new.place_in_day, new.id)
        and (previous.is_poor or previous.inspector_id <> new.inspector_id)
        and not exists (select 1 from voiding where voiding.inspection_id = previous.id)
      order by previous.visited_on desc, previous.place_in_day desc,
        coalesce(previous.inherited_turn, previous.id) desc
      limit 1)
    """,
  message: "You gave the last poor result, so another inspector has to re-inspect.",
)

// Only a void report is replaced, by its own inspector at the same kitchen, and only once.
pub const replaces_own_void_report = db_rules.on_insert(
  "replaces_own_void_report",
  "inspection",
  """
    new.replaces is null or (
      exists (select 1 from voiding where inspection_id = new.replaces) and exists (
        select 1 from inspection replaced
        where replaced.id = new.replaces and replaced.premises_id = new.premises_id
          and replaced.inspector_id = new.inspector_id))
    """,
)

pub const index_replacements = db.step(
  "index_replacements",
  """
    create unique index concurrently if not exists replaced_once
      on inspection (replaces) where replaces is not null
    """,
)

// A replacement with the same date takes the void report's place and turn (day_order.stet), and no
// other report inherits a turn.
pub const replacement_keeps_its_place = db_rules.on_insert(
  "replacement_keeps_its_place",
  "inspection",
  """
    coalesce(
      (select new.place_in_day = replaced.place_in_day
          and new.inherited_turn is not distinct from coalesce(replaced.inherited_turn, replaced.id)
        from inspection replaced
        where replaced.id = new.replaces and replaced.visited_on = new.visited_on),
      new.inherited_turn is null)
    """,
)

// ## appeal

pub const appeal_is_final = db_rules.on_update("appeal_is_final", "appeal", "false")
pub const appeal_is_kept = db_rules.on_delete("appeal_is_kept", "appeal", "false")

// An appeal is from the kitchen's owner, and contests some of the failed items, each once.
pub const appeal_is_the_owners = db_rules.on_insert(
  "appeal_is_the_owners",
  "appeal",
  """
    new.filed_by = (
      select owner_id from premises
      where id = (select premises_id from inspection where id = new.inspection_id))
    """,
)

pub const appeal_contests_only_breaches = db_rules.on_insert(
  "appeal_contests_only_breaches",
  "appeal",
  """
    cardinality(new.items) > 0 and cardinality(new.items) = (
      select count(*) from finding
      where inspection_id = new.inspection_id and not passed and item = any(new.items))
    """,
)

// It's filed by its report's `appeal_by`. An older build sends no `filed_on`, and `greatest` skips
// a null.
pub const appeal_is_in_time = db_rules.on_insert(
  "appeal_is_in_time",
  "appeal",
  """
    greatest(new.filed_on, (now() at time zone 'UTC' - interval '13 hours')::date)
      <= (select appeal_by from inspection where id = new.inspection_id)
    """,
)

// A void report keeps the appeal that it has, and gains none.
pub const void_report_gains_no_appeal = db_rules.on_insert(
  "void_report_gains_no_appeal",
  "appeal",
  "not exists (select 1 from voiding where inspection_id = new.inspection_id)",
)

// ## decision

pub const decision_is_final = db_rules.on_update("decision_is_final", "decision", "false")
pub const decision_is_kept = db_rules.on_delete("decision_is_kept", "decision", "false")

pub const decided_by_a_supervisor = db_rules.on_insert(
  "decided_by_a_supervisor",
  "decision",
  "(select role from account where id = new.decided_by) = 'supervisor'",
)

pub const decision_overturns_only_contested = db_rules.on_insert(
  "decision_overturns_only_contested",
  "decision",
  "new.overturned <@ (select items from appeal where inspection_id = new.inspection_id)",
)

// A decision grades the visit again by its own version, as if the items that it overturns and any
// that were carried over had passed.
pub const decision_fits_standing_findings = db_rules.on_insert(
  "decision_fits_standing_findings",
  "decision",
  """
    (new.score, new.has_critical_breach) = (
      select
        coalesce(sum(listed.points) filter (where (finding.passed
          or finding.item = any(new.overturned || inspection.carried_over))), 0),
        count(*) filter (where listed.is_critical and not finding.passed
          and finding.item <> all(new.overturned || inspection.carried_over)) > 0
      from inspection
      join finding on finding.inspection_id = inspection.id
      join checklist_item listed
        on listed.checklist_id = finding.checklist_id and listed.code = finding.item
      where inspection.id = new.inspection_id and finding.inspection_id = new.inspection_id)
    """,
)

pub const decision_grade_fits_score = db_rules.on_insert(
  "decision_grade_fits_score",
  "decision",
  """
    new.grade = (
      select greatest(
        case when new.score >= least_for_a then 'A' when new.score >= least_for_b then 'B'
          when new.score >= least_for_c then 'C' else 'F' end,
        case when new.has_critical_breach then critical_cap else 'A' end)
      from checklist
      where id = (select checklist_id from inspection where id = new.inspection_id))
    """,
)

// Its score and its grade are never worse than the report's original ones.
pub const decision_does_no_harm = db_rules.on_insert(
  "decision_does_no_harm",
  "decision",
  """
    exists (
      select 1 from inspection
      where id = new.inspection_id and new.score >= score and new.grade <= grade)
    """,
)

// A void report keeps the decision that it has, and gains none.
pub const void_report_gains_no_decision = db_rules.on_insert(
  "void_report_gains_no_decision",
  "decision",
  "not exists (select 1 from voiding where inspection_id = new.inspection_id)",
)

// ## voiding

pub const voiding_is_final = db_rules.on_update("voiding_is_final", "voiding", "false")
pub const voiding_is_kept = db_rules.on_delete("voiding_is_kept", "voiding", "false")

pub const voided_by_supervisor_or_its_inspector = db_rules.on_insert(
  "voided_by_supervisor_or_its_inspector",
  "voiding",
  """
    (select role from account where id = new.voided_by) = 'supervisor'
      or new.voided_by = (select inspector_id from inspection where id = new.inspection_id)
    """,
)

// An inspector voids a report only on its day of filing, and only if it's neither appealed nor
// poor. The first of these only refuses a void once that day is over everywhere.
pub const inspector_voids_on_day_of_filing = db_rules.on_insert(
  "inspector_voids_on_day_of_filing",
  "voiding",
  """
    not exists (
      select 1 from inspection where id = new.inspection_id and inspector_id = new.voided_by
        and appeal_by - 14 < (now() at time zone 'UTC' - interval '13 hours')::date)
    """,
)

pub const inspector_voids_no_appealed_report = db_rules.on_insert(
  "inspector_voids_no_appealed_report",
  "voiding",
  """
    new.voided_by <> (select inspector_id from inspection where id = new.inspection_id)
      or not exists (select 1 from appeal where inspection_id = new.inspection_id)
    """,
)

pub const inspector_voids_no_poor_result = db_rules.on_insert(
  "inspector_voids_no_poor_result",
  "voiding",
  """
    not exists (
      select 1 from inspection where id = new.inspection_id and inspector_id = new.voided_by
        and is_poor)
    """,
)
