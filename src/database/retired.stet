// None of these rules holds today. The migrations still add each one and later drop it, since steps
// that have shipped must run as they did. rules.stet has the ones that took over.
import server/db_rules

// ## Replaced by `rules.same_inspector_unless_poor`

pub const reinspector_differs_from_previous = db_rules.on_insert(
  "reinspector_differs_from_previous",
  "inspection",
  """
    true is distinct from (
      select previous.is_poor and previous.inspector_id = new.inspector_id
      from inspection previous
      where previous.premises_id = new.premises_id
        and (previous.visited_on, previous.id) < (new.visited_on, new.id)
      order by previous.visited_on desc, previous.id desc limit 1)
    """,
  message: "You gave the last poor result, so another inspector has to re-inspect.",
)

pub const reinspector_differs_from_next = db_rules.on_insert(
  "reinspector_differs_from_next",
  "inspection",
  """
    not new.is_poor or new.inspector_id is distinct from (
      select following.inspector_id from inspection following
      where following.premises_id = new.premises_id
        and (following.visited_on, following.id) > (new.visited_on, new.id)
      order by following.visited_on, following.id limit 1)
    """,
  message: "You made the next visit too, which can't be the re-inspection of your poor result.",
)

pub const same_inspector = db_rules.on_insert(
  "same_inspector",
  "inspection",
  """
    false is distinct from (
      select previous.inspector_id <> new.inspector_id from inspection previous
      where previous.premises_id = new.premises_id
        and (previous.visited_on, previous.id) < (new.visited_on, new.id)
        and (previous.is_poor or previous.inspector_id <> new.inspector_id)
      order by previous.visited_on desc, previous.id desc limit 1)
    """,
  message: "You gave the last poor result, so another inspector has to re-inspect.",
)

pub const same_inspector_in_day_order = db_rules.on_insert(
  "same_inspector_in_day_order",
  "inspection",
  """
    false is distinct from (
      select previous.inspector_id <> new.inspector_id from inspection previous
      where previous.premises_id = new.premises_id
        and (previous.visited_on, previous.place_in_day, previous.id)
          < (new.visited_on, new.place_in_day, new.id)
        and (previous.is_poor or previous.inspector_id <> new.inspector_id)
      order by previous.visited_on desc, previous.place_in_day desc, previous.id desc limit 1)
    """,
  message: "You gave the last poor result, so another inspector has to re-inspect.",
)

pub const same_inspector_unless_void = db_rules.on_insert(
  "same_inspector_unless_void",
  "inspection",
  """
    new.inherited_turn is not null or false is distinct from (
      select previous.inspector_id <> new.inspector_id from inspection previous
      where previous.premises_id = new.premises_id
        and (previous.visited_on, previous.place_in_day,
            coalesce(previous.inherited_turn, previous.id))
          < (new.visited_on, new.place_in_day, new.id)
        and (previous.is_poor or previous.inspector_id <> new.inspector_id)
        and not exists (select 1 from voiding where voiding.inspection_id = previous.id)
      order by previous.visited_on desc, previous.place_in_day desc,
        coalesce(previous.inherited_turn, previous.id) desc
      limit 1)
    """,
  message: "You gave the last poor result, so another inspector has to re-inspect.",
)

// ## Replaced by `rules.inspection_fits_findings_and_wins`

pub const inspection_fits_findings = db_rules.on_insert(
  "inspection_fits_findings",
  "inspection",
  """
    (new.score, new.has_critical_breach) = (
      select coalesce(sum(listed.points) filter (where finding.passed), 0),
        count(*) filter (where listed.is_critical and not finding.passed) > 0
      from finding join checklist_item listed
        on listed.checklist_id = finding.checklist_id and listed.code = finding.item
      where finding.inspection_id = new.id)
    """,
)

// ## Replaced by `rules.decision_fits_standing_findings`

pub const decision_fits_findings = db_rules.on_insert(
  "decision_fits_findings",
  "decision",
  """
    (new.score, new.has_critical_breach) = (
      select
        coalesce(sum(listed.points) filter (
          where (finding.passed or finding.item = any(new.overturned))), 0),
        count(*) filter (where listed.is_critical
          and not finding.passed and finding.item <> all(new.overturned)) > 0
      from finding join checklist_item listed
        on listed.checklist_id = finding.checklist_id and listed.code = finding.item
      where finding.inspection_id = new.inspection_id)
    """,
)

// ## Replaced by `rules.appealed_premises_keep_their_owner` and `rules.still_owned_by_an_owner`

pub const premises_keep_their_owner =
  db_rules.on_update("premises_keep_their_owner", "premises", "new.owner_id = old.owner_id")

// ## Replaced by `rules.voided_by_supervisor_or_its_inspector`

pub const voided_by_a_supervisor = db_rules.on_insert(
  "voided_by_a_supervisor",
  "voiding",
  "(select role from account where id = new.voided_by) = 'supervisor'",
)
