// The tables. Every statement in the program is checked against them when the tests run.
import server/db
import server/db_rules
import server/idempotency_sql

pub type Migrations {}

// At startup the server runs any of these that it hasn't run before. To change a table, add a step
// at the end, and never edit one that has run. For a rule that spans rows, such as a total, add a
// step from server/db_rules.
pub Migrations is db.Schema {
  steps = [
    // Another app has another id, so neither starts on the other's database. Only change it if you
    // copy this project to begin a new app.
    db.app_id("9af5679526bc2b89"),
    idempotency_sql.create_table,
    db.step(
      "create_account",
      """
        create table account (
          id bigserial primary key,
          name text not null,
          role text not null check (role in ('owner', 'inspector', 'supervisor', 'admin')),
          token_hash bytea unique);
        insert into account (name, role) values ('admin', 'admin')
        """,
    ),
    db.step(
      "create_checklist",
      """
        create domain grade as text check (value in ('A', 'B', 'C', 'F'));
        create table checklist (
          id bigserial primary key,
          effective_from date not null unique,
          least_for_a bigint not null,
          least_for_b bigint not null,
          least_for_c bigint not null,
          critical_cap grade not null,
          item_count bigint not null,
          published_by bigint not null references account,
          published_at timestamptz not null default now());
        create table checklist_item (
          checklist_id bigint not null references checklist on delete cascade,
          code text not null,
          position bigint not null,
          title text not null,
          points bigint not null,
          is_critical boolean not null,
          primary key (checklist_id, code))
        """,
    ),
    db_rules.on_update("checklist_is_final", "checklist", "false"),
    db_rules.on_update("checklist_item_is_final", "checklist_item", "false"),
    db_rules.on_delete(
      "item_stays_with_its_checklist",
      "checklist_item",
      "not exists (select 1 from checklist where id = old.checklist_id)",
    ),
    db_rules.always(
      "checklist_gains_no_items",
      "checklist",
      "item_count = (select count(*) from checklist_item where checklist_id = checklist.id)",
    ),
    db.step(
      "create_premises",
      """
        create table premises (
          id bigserial primary key,
          name text not null,
          address text not null,
          owner_id bigint not null references account);
        create index premises_by_owner on premises (owner_id, id)
        """,
    ),
    db.step(
      "create_inspection",
      """
        create table inspection (
          id bigserial primary key,
          premises_id bigint not null references premises,
          inspector_id bigint not null references account,
          visited_on date not null,
          recorded_at timestamptz not null default now(),
          appeal_by date not null,
          checklist_id bigint not null references checklist,
          score bigint not null,
          grade grade not null,
          has_critical_breach boolean not null,
          unique (checklist_id, id));
        create index inspection_by_premises on inspection (premises_id, visited_on, id);
        create index inspection_by_day on inspection (visited_on, id);
        create table finding (
          inspection_id bigint not null,
          checklist_id bigint not null,
          item text not null,
          position bigint not null,
          passed boolean not null,
          note text,
          primary key (inspection_id, item),
          foreign key (checklist_id, inspection_id) references inspection (checklist_id, id),
          foreign key (checklist_id, item) references checklist_item);
        create index finding_by_item on finding (checklist_id, item)
        """,
    ),

    // What was submitted never changes. No finding can be added either, since every item has one.
    db_rules.on_update("inspection_is_final", "inspection", "false"),
    db_rules.on_delete("inspection_is_kept", "inspection", "false"),
    db_rules.on_update("finding_is_final", "finding", "false"),
    db_rules.on_delete("finding_is_kept", "finding", "false"),
    db_rules.on_insert(
      "every_item_has_a_finding",
      "inspection",
      """
        (select count(*) from finding where inspection_id = new.id)
          = (select item_count from checklist where id = new.checklist_id)
        """,
    ),

    // A visit's version is the one in force on its day, and stays so. The routes see to that by the
    // clock, and these rules still hold if two servers disagree about which day it is.
    db_rules.on_insert(
      "graded_by_version_in_force",
      "inspection",
      """
        new.checklist_id = (
          select id from checklist where effective_from <= new.visited_on
          order by effective_from desc limit 1)
        """,
    ),
    db_rules.on_insert(
      "version_starts_after_every_visit",
      "checklist",
      "not exists (select 1 from inspection where visited_on >= new.effective_from)",
      message: "A visit has been recorded on or after that day.",
    ),

    // A poor result needs a re-inspection. `same_inspector`, below, replaces the two rules here.
    db.step(
      "mark_poor_results",
      """
        alter table inspection add is_poor boolean not null
          generated always as (has_critical_breach or grade in ('C', 'F')) stored
        """,
    ),
    db_rules.on_insert(
      "reinspector_differs_from_previous",
      "inspection",
      """
        true is distinct from (
          select previous.is_poor and previous.inspector_id = new.inspector_id
          from inspection previous
          where previous.premises_id = new.premises_id
            and (previous.visited_on, previous.id) < (new.visited_on, new.id)
          order by previous.visited_on desc, previous.id desc limit 1)
        """,
      message: "You gave the last poor result, so another inspector has to re-inspect.",
    ),
    db_rules.on_insert(
      "reinspector_differs_from_next",
      "inspection",
      """
        not new.is_poor or new.inspector_id is distinct from (
          select following.inspector_id from inspection following
          where following.premises_id = new.premises_id
            and (following.visited_on, following.id) > (new.visited_on, new.id)
          order by following.visited_on, following.id limit 1)
        """,
      message: "You made the next visit too, which can't be the re-inspection of your poor result.",
    ),
    db.step(
      "create_appeal",
      """
        create table appeal (
          inspection_id bigint primary key references inspection,
          items text[] not null,
          reason text not null,
          filed_by bigint not null references account,
          filed_at timestamptz not null default now());
        create index appeal_by_time on appeal (filed_at, inspection_id)
        """,
    ),
    db_rules.on_update("appeal_is_final", "appeal", "false"),
    db_rules.on_delete("appeal_is_kept", "appeal", "false"),
    db.step(
      "create_decision",
      """
        create table decision (
          inspection_id bigint primary key references appeal,
          overturned text[] not null,
          reason text not null,
          score bigint not null,
          grade grade not null,
          has_critical_breach boolean not null,
          decided_by bigint not null references account,
          decided_at timestamptz not null default now())
        """,
    ),
    db_rules.on_update("decision_is_final", "decision", "false"),
    db_rules.on_delete("decision_is_kept", "decision", "false"),
    db.step(
      "index_breaches",
      "create index breach_by_inspection on finding (inspection_id) where not passed",
    ),

    // A saved result follows from its findings and its version. These rules repeat grading.stet on
    // purpose, so that a slip in either place is refused. A worse grade is a later letter.
    // Each rule that reads `finding` adds work for every finding that's saved, so keep those few.
    db_rules.on_insert(
      "inspection_fits_findings",
      "inspection",
      """
        (new.score, new.has_critical_breach) = (
          select coalesce(sum(listed.points) filter (where finding.passed), 0),
            count(*) filter (where listed.is_critical and not finding.passed) > 0
          from finding join checklist_item listed
            on listed.checklist_id = finding.checklist_id and listed.code = finding.item
          where finding.inspection_id = new.id)
        """,
    ),
    db_rules.on_insert(
      "inspection_grade_fits_score",
      "inspection",
      """
        new.grade = (
          select greatest(
            case when new.score >= least_for_a then 'A' when new.score >= least_for_b then 'B'
              when new.score >= least_for_c then 'C' else 'F' end,
            case when new.has_critical_breach then critical_cap else 'A' end)
          from checklist where id = new.checklist_id)
        """,
    ),

    // Without these, a critical breach could still get an A, or a failure could raise a score.
    db.step(
      "check_rubrics",
      """
        alter table checklist
          add constraint cap_is_below_a check (critical_cap <> 'A'),
          add constraint thresholds_descend
            check (least_for_a > least_for_b and least_for_b > least_for_c and least_for_c > 0)
        """,
    ),
    db.step(
      "check_points",
      "alter table checklist_item add constraint points_are_not_negative check (points >= 0)",
    ),

    // A decision grades the visit again by its own version, as if the overturned items had passed.
    db_rules.on_insert(
      "decision_does_no_harm",
      "decision",
      """
        exists (
          select 1 from inspection
          where id = new.inspection_id and new.score >= score and new.grade <= grade)
        """,
    ),
    db_rules.on_insert(
      "decision_overturns_only_contested",
      "decision",
      "new.overturned <@ (select items from appeal where inspection_id = new.inspection_id)",
    ),
    db_rules.on_insert(
      "decision_fits_findings",
      "decision",
      """
        (new.score, new.has_critical_breach) = (
          select
            coalesce(sum(listed.points) filter (
              where (finding.passed or finding.item = any(new.overturned))), 0),
            count(*) filter (where listed.is_critical
              and not finding.passed and finding.item <> all(new.overturned)) > 0
          from finding join checklist_item listed
            on listed.checklist_id = finding.checklist_id and listed.code = finding.item
          where finding.inspection_id = new.inspection_id)
        """,
    ),
    db_rules.on_insert(
      "decision_grade_fits_score",
      "decision",
      """
        new.grade = (
          select greatest(
            case when new.score >= least_for_a then 'A' when new.score >= least_for_b then 'B'
              when new.score >= least_for_c then 'C' else 'F' end,
            case when new.has_critical_breach then critical_cap else 'A' end)
          from checklist
          where id = (select checklist_id from inspection where id = new.inspection_id))
        """,
    ),

    // An appeal is from the kitchen's owner, and contests some of the failed items, each once.
    db_rules.on_insert(
      "appeal_is_the_owners",
      "appeal",
      """
        new.filed_by = (
          select owner_id from premises
          where id = (select premises_id from inspection where id = new.inspection_id))
        """,
    ),
    db_rules.on_update("premises_keep_their_owner", "premises", "new.owner_id = old.owner_id"),
    db_rules.on_insert(
      "appeal_contests_only_breaches",
      "appeal",
      """
        cardinality(new.items) > 0 and cardinality(new.items) = (
          select count(*) from finding
          where inspection_id = new.inspection_id and not passed and item = any(new.items))
        """,
    ),

    // The database doesn't know the county's zone, so it takes the writer's word for which day it
    // is, as long as it's that day somewhere. Zones run from 12 hours behind UTC to 14 ahead, and
    // one more hour each way allows for clocks that differ.
    db_rules.on_insert(
      "appeal_by_is_14_days_on",
      "inspection",
      """
        new.appeal_by - 14 between (now() at time zone 'UTC' - interval '13 hours')::date
          and (now() at time zone 'UTC' + interval '15 hours')::date
        """,
    ),
    db_rules.on_insert(
      "visit_is_before_its_report",
      "inspection",
      "new.visited_on <= new.appeal_by - 14",
    ),

    // This is the county's day. It's null in an older build's appeals, and `greatest` skips a null.
    db.step("add_appeal_filed_on", "alter table appeal add filed_on date"),
    db_rules.on_insert(
      "appeal_is_in_time",
      "appeal",
      """
        greatest(new.filed_on, (now() at time zone 'UTC' - interval '13 hours')::date)
          <= (select appeal_by from inspection where id = new.inspection_id)
        """,
    ),

    // Each record names someone whose job it is. The report of repeat failures relies on that too,
    // since it would leave out a visit that wasn't an inspector's.
    db_rules.on_update("role_is_final", "account", "new.role = old.role"),
    db_rules.on_insert(
      "published_by_a_supervisor",
      "checklist",
      "(select role from account where id = new.published_by) = 'supervisor'",
    ),
    db_rules.on_insert(
      "owned_by_an_owner",
      "premises",
      "(select role from account where id = new.owner_id) = 'owner'",
    ),
    db_rules.on_insert(
      "inspected_by_an_inspector",
      "inspection",
      "(select role from account where id = new.inspector_id) = 'inspector'",
    ),
    db_rules.on_insert(
      "decided_by_a_supervisor",
      "decision",
      "(select role from account where id = new.decided_by) = 'supervisor'",
    ),

    // A new visit can't follow its inspector's last poor result, unless someone else's is between
    // them. Later visits aren't looked at, so they never shut a late report out.
    db_rules.on_insert(
      "same_inspector",
      "inspection",
      """
        false is distinct from (
          select previous.inspector_id <> new.inspector_id from inspection previous
          where previous.premises_id = new.premises_id
            and (previous.visited_on, previous.id) < (new.visited_on, new.id)
            and (previous.is_poor or previous.inspector_id <> new.inspector_id)
          order by previous.visited_on desc, previous.id desc limit 1)
        """,
      message: "You gave the last poor result, so another inspector has to re-inspect.",
    ),
    db_rules.drop("reinspector_differs_from_previous"),
    db_rules.drop("reinspector_differs_from_next"),

    // day_order.stet explains the places. Saved visits get 0, and so keep their order.
    db.step(
      "add_place_in_day",
      "alter table inspection add place_in_day bigint not null default 0 check (place_in_day <= 0)",
    ),
    db.step(
      "index_visits_in_order",
      """
        create index concurrently if not exists visit_by_premises
          on inspection (premises_id, visited_on, place_in_day, id)
        """,
    ),
    db.step(
      "index_days_in_order",
      "create index concurrently if not exists visit_by_day on inspection (visited_on, place_in_day, id)",
    ),
    db.step("drop_index_by_premises", "drop index concurrently if exists inspection_by_premises"),
    db.step("drop_index_by_day", "drop index concurrently if exists inspection_by_day"),

    // This is `same_inspector` again, in the new order.
    db_rules.on_insert(
      "same_inspector_in_day_order",
      "inspection",
      """
        false is distinct from (
          select previous.inspector_id <> new.inspector_id from inspection previous
          where previous.premises_id = new.premises_id
            and (previous.visited_on, previous.place_in_day, previous.id)
              < (new.visited_on, new.place_in_day, new.id)
            and (previous.is_poor or previous.inspector_id <> new.inspector_id)
          order by previous.visited_on desc, previous.place_in_day desc, previous.id desc limit 1)
        """,
      message: "You gave the last poor result, so another inspector has to re-inspect.",
    ),
    db_rules.drop("same_inspector"),

    // A report is void if it has a row here. An older build would count it, so that mustn't start.
    db.step(
      "create_voiding",
      """
        create table voiding (
          inspection_id bigint primary key references inspection,
          position bigserial,
          reason text not null,
          voided_by bigint not null references account,
          voided_at timestamptz not null default now(),
          unique (voided_at, position))
        """,
    ).block_rollback(),
    db_rules.on_update("voiding_is_final", "voiding", "false"),
    db_rules.on_delete("voiding_is_kept", "voiding", "false"),
    db_rules.on_insert(
      "voided_by_a_supervisor",
      "voiding",
      "(select role from account where id = new.voided_by) = 'supervisor'",
    ),

    // A void report keeps the appeal and the decision that it has, and gains neither.
    db_rules.on_insert(
      "void_report_gains_no_appeal",
      "appeal",
      "not exists (select 1 from voiding where inspection_id = new.inspection_id)",
    ),
    db_rules.on_insert(
      "void_report_gains_no_decision",
      "decision",
      "not exists (select 1 from voiding where inspection_id = new.inspection_id)",
    ),

    // A void report may be replaced once, by its own inspector at the same kitchen.
    db.step("add_replaces", "alter table inspection add replaces bigint references inspection"),
    db.step(
      "index_replacements",
      """
        create unique index concurrently if not exists replaced_once
          on inspection (replaces) where replaces is not null
        """,
    ),
    db_rules.on_insert(
      "replaces_own_void_report",
      "inspection",
      """
        new.replaces is null or (
          exists (select 1 from voiding where inspection_id = new.replaces) and exists (
            select 1 from inspection replaced
            where replaced.id = new.replaces and replaced.premises_id = new.premises_id
              and replaced.inspector_id = new.inspector_id))
        """,
    ),

    // A replacement with the same date takes the void report's place and turn (day_order.stet), and
    // no other report inherits a turn.
    db.step("add_inherited_turn", "alter table inspection add inherited_turn bigint"),
    db_rules.on_insert(
      "replacement_keeps_its_place",
      "inspection",
      """
        coalesce(
          (select new.place_in_day = replaced.place_in_day
              and new.inherited_turn is not distinct from coalesce(replaced.inherited_turn, replaced.id)
            from inspection replaced
            where replaced.id = new.replaces and replaced.visited_on = new.visited_on),
          new.inherited_turn is null)
        """,
    ),
    db.step(
      "index_visits_by_turn",
      """
        create index concurrently if not exists turn_by_premises
          on inspection (premises_id, visited_on, place_in_day, coalesce(inherited_turn, id), id)
        """,
    ),
    db.step(
      "index_days_by_turn",
      """
        create index concurrently if not exists turn_by_day
          on inspection (visited_on, place_in_day, coalesce(inherited_turn, id))
        """,
    ),
    db.step("drop_visit_by_premises", "drop index concurrently if exists visit_by_premises"),
    db.step("drop_visit_by_day", "drop index concurrently if exists visit_by_day"),

    // This is `same_inspector` again, among the reports that aren't void. A report that inherits
    // its turn is of a visit that was already accepted.
    db_rules.on_insert(
      "same_inspector_unless_void",
      "inspection",
      """
        new.inherited_turn is not null or false is distinct from (
          select previous.inspector_id <> new.inspector_id from inspection previous
          where previous.premises_id = new.premises_id
            and (previous.visited_on, previous.place_in_day,
                coalesce(previous.inherited_turn, previous.id))
              < (new.visited_on, new.place_in_day, new.id)
            and (previous.is_poor or previous.inspector_id <> new.inspector_id)
            and not exists (select 1 from voiding where voiding.inspection_id = previous.id)
          order by previous.visited_on desc, previous.place_in_day desc,
            coalesce(previous.inherited_turn, previous.id) desc
          limit 1)
        """,
      message: "You gave the last poor result, so another inspector has to re-inspect.",
    ),
    db_rules.drop("same_inspector_in_day_order"),

    // A report's own inspector may void it too. An older build would leave such a void out of the
    // supervisors' list, so that mustn't start.
    db_rules.on_insert(
      "voided_by_supervisor_or_its_inspector",
      "voiding",
      """
        (select role from account where id = new.voided_by) = 'supervisor'
          or new.voided_by = (select inspector_id from inspection where id = new.inspection_id)
        """,
    ),
    db_rules.drop("voided_by_a_supervisor").block_rollback(),

    // These repeat void_rules.stet. The database doesn't know the county's zone, so it only refuses
    // a void once the day of filing is over everywhere.
    db_rules.on_insert(
      "inspector_voids_on_day_of_filing",
      "voiding",
      """
        not exists (
          select 1 from inspection where id = new.inspection_id and inspector_id = new.voided_by
            and appeal_by - 14 < (now() at time zone 'UTC' - interval '13 hours')::date)
        """,
    ),
    db_rules.on_insert(
      "inspector_voids_no_appealed_report",
      "voiding",
      """
        new.voided_by <> (select inspector_id from inspection where id = new.inspection_id)
          or not exists (select 1 from appeal where inspection_id = new.inspection_id)
        """,
    ),
    db_rules.on_insert(
      "inspector_voids_no_poor_result",
      "voiding",
      """
        not exists (
          select 1 from inspection where id = new.inspection_id and inspector_id = new.voided_by
            and is_poor)
        """,
    ),

    // This is `same_inspector` again, for reports that aren't poor. A poor one can be recorded
    // anyway, and whether its inspector asked for that is left to the route.
    db_rules.on_insert(
      "same_inspector_unless_poor",
      "inspection",
      """
        new.is_poor or new.inherited_turn is not null or false is distinct from (
          select previous.inspector_id <> new.inspector_id from inspection previous
          where previous.premises_id = new.premises_id
            and (previous.visited_on, previous.place_in_day,
                coalesce(previous.inherited_turn, previous.id))
              < (new.visited_on, new.place_in_day, new.id)
            and (previous.is_poor or previous.inspector_id <> new.inspector_id)
            and not exists (select 1 from voiding where voiding.inspection_id = previous.id)
          order by previous.visited_on desc, previous.place_in_day desc,
            coalesce(previous.inherited_turn, previous.id) desc
          limit 1)
        """,
      message: "You gave the last poor result, so another inspector has to re-inspect.",
    ),
    db_rules.drop("same_inspector_unless_void"),

    // A kitchen's owner can be corrected until its first appeal, so every appeal stays its owner's.
    db_rules.on_update(
      "appealed_premises_keep_their_owner",
      "premises",
      """
        new.owner_id = old.owner_id or not exists (
          select 1 from inspection join appeal on appeal.inspection_id = inspection.id
          where inspection.premises_id = new.id)
        """,
    ),
    db_rules.on_update(
      "still_owned_by_an_owner",
      "premises",
      "(select role from account where id = new.owner_id) = 'owner'",
    ),
    db_rules.drop("premises_keep_their_owner"),

    // A report's failed items that were overturned on a report whose turn it inherits, and its
    // result with those passed. An older build's reports keep none, and have no such result. That
    // build would count the items again, so it mustn't start.
    db.step(
      "add_carried_over",
      """
        alter table inspection
          add carried_over text[] not null default array[]::text[],
          add carried_score bigint,
          add carried_grade grade,
          add carried_has_critical_breach boolean
        """,
    ).block_rollback(),

    // This is `decision_fits_findings` again, with those items passed too.
    db_rules.on_insert(
      "decision_fits_standing_findings",
      "decision",
      """
        (new.score, new.has_critical_breach) = (
          select
            coalesce(sum(listed.points) filter (where (finding.passed
              or finding.item = any(new.overturned || inspection.carried_over))), 0),
            count(*) filter (where listed.is_critical and not finding.passed
              and finding.item <> all(new.overturned || inspection.carried_over)) > 0
          from inspection
          join finding on finding.inspection_id = inspection.id
          join checklist_item listed
            on listed.checklist_id = finding.checklist_id and listed.code = finding.item
          where inspection.id = new.inspection_id and finding.inspection_id = new.inspection_id)
        """,
    ),
    db_rules.drop("decision_fits_findings"),

    // This is `inspection_fits_findings` again, and repeats `appeal_rules.carry_over` too, so that
    // no more rules read `finding`. A report with no carried result has its original one.
    db_rules.on_insert(
      "inspection_fits_findings_and_wins",
      "inspection",
      """
        (new.score, new.has_critical_breach, new.carried_over, coalesce(new.carried_score, new.score),
          coalesce(new.carried_has_critical_breach, new.has_critical_breach)) = (
          select coalesce(sum(listed.points) filter (where finding.passed), 0),
            count(*) filter (where listed.is_critical and not finding.passed) > 0,
            coalesce(array_agg(finding.item order by finding.position) filter (
              where not finding.passed and finding.item = any(array(
                select unnest(decision.overturned)
                from inspection earlier join decision on decision.inspection_id = earlier.id
                where earlier.premises_id = new.premises_id
                  and coalesce(earlier.inherited_turn, earlier.id) = new.inherited_turn))),
              array[]::text[]),
            coalesce(sum(listed.points) filter (
              where (finding.passed or finding.item = any(new.carried_over))), 0),
            count(*) filter (where listed.is_critical
              and not finding.passed and finding.item <> all(new.carried_over)) > 0
          from finding join checklist_item listed
            on listed.checklist_id = finding.checklist_id and listed.code = finding.item
          where finding.inspection_id = new.id)
        """,
    ),
    db_rules.drop("inspection_fits_findings"),
    db_rules.on_insert(
      "carried_grade_fits_score",
      "inspection",
      """
        coalesce(new.carried_grade, new.grade) = (
          select greatest(
            case when coalesce(new.carried_score, new.score) >= least_for_a then 'A'
              when coalesce(new.carried_score, new.score) >= least_for_b then 'B'
              when coalesce(new.carried_score, new.score) >= least_for_c then 'C' else 'F' end,
            case when coalesce(new.carried_has_critical_breach, new.has_critical_breach)
              then critical_cap else 'A' end)
          from checklist where id = new.checklist_id)
        """,
    ),
  ]
}
