// The tables, and the migrations in the order that they run. Every statement in the program is
// checked against them when the tests run.
//
// To see what holds of a table today, read database/rules.stet. The steps from `retired` add rules
// that a later step drops.
import server/db
import server/db_rules
import server/idempotency_sql
import ./database/retired
import ./database/rules

pub type Migrations {}

// At startup the server runs any of these that it hasn't run before. To change a table, add a step
// at the end, and never edit or move one that has run.
pub Migrations is db.Schema {
  steps = [
    // Another app has another id, so neither starts on the other's database. Only change it if you
    // copy this project to begin a new app.
    db.app_id("9af5679526bc2b89"),
    idempotency_sql.create_table,
    db.step(
      "create_account",
      """
        create table account (
          id bigserial primary key,
          name text not null,
          role text not null check (role in ('owner', 'inspector', 'supervisor', 'admin')),
          token_hash bytea unique);
        insert into account (name, role) values ('admin', 'admin')
        """,
    ),
    db.step(
      "create_checklist",
      """
        create domain grade as text check (value in ('A', 'B', 'C', 'F'));
        create table checklist (
          id bigserial primary key,
          effective_from date not null unique,
          least_for_a bigint not null,
          least_for_b bigint not null,
          least_for_c bigint not null,
          critical_cap grade not null,
          item_count bigint not null,
          published_by bigint not null references account,
          published_at timestamptz not null default now());
        create table checklist_item (
          checklist_id bigint not null references checklist on delete cascade,
          code text not null,
          position bigint not null,
          title text not null,
          points bigint not null,
          is_critical boolean not null,
          primary key (checklist_id, code))
        """,
    ),
    rules.checklist_is_final,
    rules.checklist_item_is_final,
    rules.item_stays_with_its_checklist,
    rules.checklist_gains_no_items,
    db.step(
      "create_premises",
      """
        create table premises (
          id bigserial primary key,
          name text not null,
          address text not null,
          owner_id bigint not null references account);
        create index premises_by_owner on premises (owner_id, id)
        """,
    ),
    db.step(
      "create_inspection",
      """
        create table inspection (
          id bigserial primary key,
          premises_id bigint not null references premises,
          inspector_id bigint not null references account,
          visited_on date not null,
          recorded_at timestamptz not null default now(),
          appeal_by date not null,
          checklist_id bigint not null references checklist,
          score bigint not null,
          grade grade not null,
          has_critical_breach boolean not null,
          unique (checklist_id, id));
        create index inspection_by_premises on inspection (premises_id, visited_on, id);
        create index inspection_by_day on inspection (visited_on, id);
        create table finding (
          inspection_id bigint not null,
          checklist_id bigint not null,
          item text not null,
          position bigint not null,
          passed boolean not null,
          note text,
          primary key (inspection_id, item),
          foreign key (checklist_id, inspection_id) references inspection (checklist_id, id),
          foreign key (checklist_id, item) references checklist_item);
        create index finding_by_item on finding (checklist_id, item)
        """,
    ),
    rules.inspection_is_final,
    rules.inspection_is_kept,
    rules.finding_is_final,
    rules.finding_is_kept,
    rules.every_item_has_a_finding,
    rules.graded_by_version_in_force,
    rules.version_starts_after_every_visit,

    // A poor result needs a re-inspection.
    db.step(
      "mark_poor_results",
      """
        alter table inspection add is_poor boolean not null
          generated always as (has_critical_breach or grade in ('C', 'F')) stored
        """,
    ),
    retired.reinspector_differs_from_previous,
    retired.reinspector_differs_from_next,
    db.step(
      "create_appeal",
      """
        create table appeal (
          inspection_id bigint primary key references inspection,
          items text[] not null,
          reason text not null,
          filed_by bigint not null references account,
          filed_at timestamptz not null default now());
        create index appeal_by_time on appeal (filed_at, inspection_id)
        """,
    ),
    rules.appeal_is_final,
    rules.appeal_is_kept,
    db.step(
      "create_decision",
      """
        create table decision (
          inspection_id bigint primary key references appeal,
          overturned text[] not null,
          reason text not null,
          score bigint not null,
          grade grade not null,
          has_critical_breach boolean not null,
          decided_by bigint not null references account,
          decided_at timestamptz not null default now())
        """,
    ),
    rules.decision_is_final,
    rules.decision_is_kept,
    db.step(
      "index_breaches",
      "create index breach_by_inspection on finding (inspection_id) where not passed",
    ),
    retired.inspection_fits_findings,
    rules.inspection_grade_fits_score,
    rules.check_rubrics,
    rules.check_points,
    rules.decision_does_no_harm,
    rules.decision_overturns_only_contested,
    retired.decision_fits_findings,
    rules.decision_grade_fits_score,
    rules.appeal_is_the_owners,
    retired.premises_keep_their_owner,
    rules.appeal_contests_only_breaches,
    rules.appeal_by_is_14_days_on,
    rules.visit_is_before_its_report,

    // This is the county's day. It's null in an older build's appeals.
    db.step("add_appeal_filed_on", "alter table appeal add filed_on date"),
    rules.appeal_is_in_time,
    rules.role_is_final,
    rules.published_by_a_supervisor,
    rules.owned_by_an_owner,
    rules.inspected_by_an_inspector,
    rules.decided_by_a_supervisor,
    retired.same_inspector,
    db_rules.drop("reinspector_differs_from_previous"),
    db_rules.drop("reinspector_differs_from_next"),

    // day_order.stet explains the places. Saved visits get 0, and so keep their order.
    db.step(
      "add_place_in_day",
      "alter table inspection add place_in_day bigint not null default 0 check (place_in_day <= 0)",
    ),
    db.step(
      "index_visits_in_order",
      """
        create index concurrently if not exists visit_by_premises
          on inspection (premises_id, visited_on, place_in_day, id)
        """,
    ),
    db.step(
      "index_days_in_order",
      "create index concurrently if not exists visit_by_day on inspection (visited_on, place_in_day, id)",
    ),
    db.step("drop_index_by_premises", "drop index concurrently if exists inspection_by_premises"),
    db.step("drop_index_by_day", "drop index concurrently if exists inspection_by_day"),
    retired.same_inspector_in_day_order,
    db_rules.drop("same_inspector"),

    // A report is void if it has a row here. An older build would count it, so that mustn't start.
    db.step(
      "create_voiding",
      """
        create table voiding (
          inspection_id bigint primary key references inspection,
          position bigserial,
          reason text not null,
          voided_by bigint not null references account,
          voided_at timestamptz not null default now(),
          unique (voided_at, position))
        """,
    ).block_rollback(),
    rules.voiding_is_final,
    rules.voiding_is_kept,
    retired.voided_by_a_supervisor,
    rules.void_report_gains_no_appeal,
    rules.void_report_gains_no_decision,

    // A replacement names the void report. With the same date, it also inherits that one's turn.
    db.step("add_replaces", "alter table inspection add replaces bigint references inspection"),
    rules.index_replacements,
    rules.replaces_own_void_report,
    db.step("add_inherited_turn", "alter table inspection add inherited_turn bigint"),
    rules.replacement_keeps_its_place,
    db.step(
      "index_visits_by_turn",
      """
        create index concurrently if not exists turn_by_premises
          on inspection (premises_id, visited_on, place_in_day, coalesce(inherited_turn, id), id)
        """,
    ),
    db.step(
      "index_days_by_turn",
      """
        create index concurrently if not exists turn_by_day
          on inspection (visited_on, place_in_day, coalesce(inherited_turn, id))
        """,
    ),
    db.step("drop_visit_by_premises", "drop index concurrently if exists visit_by_premises"),
    db.step("drop_visit_by_day", "drop index concurrently if exists visit_by_day"),
    retired.same_inspector_unless_void,
    db_rules.drop("same_inspector_in_day_order"),

    // An older build would leave an inspector's void out of the supervisors' list, so that mustn't
    // start.
    rules.voided_by_supervisor_or_its_inspector,
    db_rules.drop("voided_by_a_supervisor").block_rollback(),
    rules.inspector_voids_on_day_of_filing,
    rules.inspector_voids_no_appealed_report,
    rules.inspector_voids_no_poor_result,
    rules.same_inspector_unless_poor,
    db_rules.drop("same_inspector_unless_void"),
    rules.appealed_premises_keep_their_owner,
    rules.still_owned_by_an_owner,
    db_rules.drop("premises_keep_their_owner"),

    // A report's failed items that were overturned on a report whose turn it inherits, and its
    // result with those passed. An older build's reports keep none, and have no such result. That
    // build would count the items again, so it mustn't start.
    db.step(
      "add_carried_over",
      """
        alter table inspection
          add carried_over text[] not null default array[]::text[],
          add carried_score bigint,
          add carried_grade grade,
          add carried_has_critical_breach boolean
        """,
    ).block_rollback(),
    rules.decision_fits_standing_findings,
    db_rules.drop("decision_fits_findings"),
    rules.inspection_fits_findings_and_wins,
    db_rules.drop("inspection_fits_findings"),
    rules.carried_grade_fits_score,
  ]
}
