// No route should break the database's rules, so this folder's tests send it statements of their
// own. These helpers write and send them.
import json
import sql
import server/db { Db }
import server/test_db
import ../county { County, skip_days }
import ../grading { Cap, Code, Grade, Item, Outcome, Rubric, Thresholds }

pub fn expect_accepted(statement: sql.Statement) {
  with db.Pool = db.new_pool(), Db = test_db.of_scene() { _ = db.execute(statement) }
}

pub fn expect_refused(by_rule: Str, statement: sql.Statement) {
  with db.Pool = db.new_pool(), Db = test_db.of_scene() {
    _ = db.execute(statement) catch e {
      expect e.operator_message().contains(by_rule)
      return
    }
  }

  panic("the database accepted a statement that breaks {by_rule}")
}

// ## Versions and kitchens

pub fn one_item_version(by: Int, a: Int, b: Int, c: Int, cap: Grade, points: Int) -> sql.Statement {
  """
    with added as (
      insert into checklist
        (effective_from, least_for_a, least_for_b, least_for_c, critical_cap, item_count, published_by)
      values ('2027-04-01', {a}, {b}, {c}, {cap}, 1, {by}) returning id)
    insert into checklist_item (checklist_id, code, position, title, points, is_critical)
    select id, 'pests', 0, 'Pests', {points}, true from added
    """
}

pub fn new_owner(kitchen: Int, owner: Int) -> sql.Statement {
  "update premises set owner_id = {owner} where id = {kitchen}"
}

// ## Inspections

// An inspection to save, with a finding for each item of its version. As it stands, it's valid.
pub data Visit {
  kitchen: Int,
  inspector: Int,
  checklist: Int = 1,
  visited_on: Text = "2027-02-01",
  place_in_day: Int = 0,
  replaces: Int? = none,
  inherited_turn: Int? = none,
  appeal_by: Text = "2027-03-15",
  failed: List<Code> = [],
  outcome: Outcome = Outcome { score: 100, grade: :a, has_critical_breach: false },
  carried_over: List<Code> = [],
  carried: Outcome? = none,
}

pub fn clean_visit(here: County) -> Visit {
  Visit { kitchen: here.kitchen, inspector: here.ida.id }
}

pub fn Visit.insert(self) -> sql.Statement {
  """
    with added as (
      insert into inspection
        (premises_id, inspector_id, visited_on, place_in_day, appeal_by, checklist_id,
          score, grade, has_critical_breach, replaces, inherited_turn,
          carried_over, carried_score, carried_grade, carried_has_critical_breach)
      values ({@kitchen}, {@inspector}, {@visited_on}::text::date, {@place_in_day},
        {@appeal_by}::text::date, {@checklist},
        {@outcome.score}, {@outcome.grade}, {@outcome.has_critical_breach},
        {@replaces}, {@inherited_turn}, {@carried_over}::text[],
        {@carried?.score}, {@carried?.grade}, {@carried?.has_critical_breach})
      returning id)
    insert into finding (inspection_id, checklist_id, item, position, passed)
    select added.id, checklist_id, code, position, code <> all({@failed})
    from added, checklist_item where checklist_id = {@checklist}
    """
}

// ## Appeals, decisions and voids

pub data Plea { inspection: Int, by: Int, items: List<Code>, filed_on: Text? = "2027-03-01" }

pub fn Plea.insert(self) -> sql.Statement {
  """
    insert into appeal (inspection_id, items, reason, filed_by, filed_on)
    values ({@inspection}, {@items}::text[], 'Unfair', {@by}, {@filed_on}::text::date)
    """
}

// A valid appeal, against a report that's filed today.
pub fn olgas_plea(here: County) -> Plea {
  inspection = here.inspect(here.ida, "2027-02-01", ["pests", "floor"]).int_at("id")
  Plea { inspection, by: here.olga.id, items: ["pests"] }
}

pub data Ruling { inspection: Int, by: Int, overturned: List<Code>, outcome: Outcome }

pub fn Ruling.insert(self) -> sql.Statement {
  """
    insert into decision
      (inspection_id, overturned, reason, score, grade, has_critical_breach, decided_by)
    values ({@inspection}, {@overturned}::text[], 'Decided',
      {@outcome.score}, {@outcome.grade}, {@outcome.has_critical_breach}, {@by})
    """
}

// A valid decision, which rejects Olga's appeal about the pests. She didn't contest the floor.
pub fn rejection(here: County) -> Ruling {
  plea = olgas_plea(here)
  expect_accepted(plea.insert())
  outcome = Outcome { score: 82, grade: :c, has_critical_breach: true }
  Ruling { inspection: plea.inspection, by: here.sue.id, overturned: [], outcome }
}

pub fn voiding(inspection: Int, by: Int) -> sql.Statement {
  "insert into voiding (inspection_id, reason, voided_by) values ({inspection}, 'Mistaken', {by})"
}

// ## Comparing with the proved functions

// Its scores fall on each threshold, and one point short of each. It has the first version's codes,
// with other points and another critical item, so a rule that read that version would be caught.
pub fn close_rubric(critical_cap: Cap) -> Rubric {
  Rubric {
    items: [
      Item { code: "floor", title: "Floor", points: 1, is_critical: true },
      Item { code: "raw-meat", title: "Raw meat", points: 1, is_critical: false },
      Item { code: "rest", title: "Rest", points: 10, is_critical: false },
      Item { code: "pests", title: "Pests", points: 20, is_critical: false },
    ],
    thresholds: Thresholds { a: 22, b: 12, c: 2 },
    critical_cap,
  }
}

// Puts it in force on March 2, lets that day come, and returns a visit under it.
pub fn visit_under(here: County, rubric: Rubric) -> Visit {
  body = json.object()
    .text("effective_from", "2027-03-02")
    .put("items", rubric.items)
    .put("thresholds", rubric.thresholds)
    .put("critical_cap", rubric.critical_cap)
  checklist = here.sue.client.post("/checklists", body.finish()).int_at("id")
  skip_days(1)
  Visit { ..clean_visit(here), checklist, visited_on: "2027-03-02", appeal_by: "2027-03-16" }
}

pub fn subsets(codes: [Code]) -> List<List<Code>> {
  var all: List<List<Code>> = [[]]
  for code in codes { all += all.map(subset => subset + [code]) }
  all
}

// Each differs from the right outcome in one field.
pub fn near_misses(right: Outcome) -> List<Outcome> {
  Grade.all.filter(grade => grade != right.grade).map(grade => Outcome { ..right, grade }) + [
    Outcome { ..right, score: right.score + 1 },
    Outcome { ..right, score: right.score - 1 },
    Outcome { ..right, has_critical_breach: not right.has_critical_breach },
  ]
}
