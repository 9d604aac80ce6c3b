// No route should break the database's rules, so these tests send it statements of their own.
import json
import keys
import sql { Sql }
import server/db { Db }
import server/scenarios { day }
import server/test_db
import ./appeal_rules { Case }
import ./county {
  County, Person, listed_ids, new_county, new_kitchen, new_person, post_appeal, post_checklist,
  post_decision, post_void, report_json, result_of, skip_days, skip_time, test_keys, with_county,
  with_server, with_token,
}
import ./grading { Cap, Code, Grade, Item, Outcome, Rubric, Thresholds }
import ./main

with scenarios
with Keys, keys.KeyChecks = test_keys()

fn expect_accepted(statement: sql.Statement) {
  with db.Pool = db.new_pool(), Db = test_db.of_scene() { _ = db.execute(statement) }
}

fn expect_refused(by_rule: Str, statement: sql.Statement) {
  with db.Pool = db.new_pool(), Db = test_db.of_scene() {
    _ = db.execute(statement) catch e {
      expect e.operator_message().contains(by_rule)
      return
    }
  }

  panic("the database accepted a statement that breaks {by_rule}")
}

test "the database keeps findings as they were submitted" {
  with_county(here => {
    _ = here.inspect(here.ida, "2027-02-01", ["pests"])
    expect_refused("finding_is_final", "update finding set passed = true")
    expect_refused("finding_is_kept", "delete from finding where not passed")
    expect_refused("inspection_is_final", "update inspection set grade = 'A'")
    expect_refused("_is_kept", "with gone as (delete from finding) delete from inspection")
    expect_refused(
      "every_item_has_a_finding",
      """
        insert into inspection
          (premises_id, inspector_id, visited_on, appeal_by, checklist_id,
            score, grade, has_critical_breach)
        values ({here.kitchen}, {here.jon.id}, '2027-02-02', '2027-03-15', 1, 100, 'A', false)
        """,
    )
  })
}

test "the database keeps a checklist as it was published" {
  with_server(() => {
    _ = new_county()
    expect_refused("checklist_is_final", "update checklist set critical_cap = 'B'")
    expect_refused("checklist_item_is_final", "update checklist_item set is_critical = false")
    expect_refused(
      "checklist_gains_no_items",
      """
        insert into checklist_item (checklist_id, code, position, title, points, is_critical)
        values (1, 'extra', 4, 'Extra', 1, false)
        """,
    )
    expect_refused(
      "item_stays_with_its_checklist",
      """
        with gone as (delete from checklist_item where code = 'pests')
        insert into checklist_item (checklist_id, code, position, title, points, is_critical)
        values (1, 'instead', 1, 'Instead', 3, false)
        """,
    )
  })
}

test "the database keeps each visit under the version of its day" {
  with_county(here => {
    _ = here.inspect(here.ida, "2027-02-01", [])
    expect_refused(
      "A visit has been recorded",
      """
        insert into checklist
          (effective_from, least_for_a, least_for_b, least_for_c, critical_cap, item_count, published_by)
        values ('2027-02-01', 3, 2, 1, 'C', 0, {here.sue.id})
        """,
    )

    expect_refused("checklist_id", "delete from checklist")

    april = post_checklist(here.sue, "2027-04-01").int_at("id")
    skip_days(31)
    visit = Visit { ..clean_visit(here), visited_on: "2027-04-01", appeal_by: "2027-04-15" }
    expect_refused("graded_by_version_in_force", visit.insert())
    expect_accepted(Visit { ..visit, checklist: april }.insert())
  })
}

test "the database keeps an appeal and its decision" {
  with_county(here => {
    id = here.inspect(here.ida, "2027-02-01", ["pests"]).int_at("id")
    _ = post_appeal(here.olga, id, ["pests"])
    expect_refused("appeal_is_final", "update appeal set reason = 'Another'")
    expect_refused("appeal_is_kept", "delete from appeal")
    expect_refused("appeal_pkey", "insert into appeal select * from appeal")

    _ = post_decision(here.sue, id, [])
    expect_refused("decision_is_final", "update decision set grade = 'A'")
    expect_refused("decision_is_kept", "delete from decision")
    expect_refused("decision_pkey", "insert into decision select * from decision")
  })
}

test "the database refuses a visit after its inspector's poor result, until another has been" {
  with_county(here => {
    _ = here.inspect(here.ida, "2027-02-10", [])
    _ = here.inspect(here.ida, "2027-02-01", ["pests"])
    _ = here.inspect(here.jon, "2027-02-15", [])
    for visited_on in ["2027-02-05", "2027-02-12"] {
      expect_refused("another inspector", Visit { ..clean_visit(here), visited_on }.insert())
    }

    for visited_on in ["2027-01-20", "2027-02-20"] {
      expect_accepted(Visit { ..clean_visit(here), visited_on }.insert())
    }
  })
}

test "the database goes by a visit's place in its day, and not by when it was saved" {
  with_county(here => {
    _ = here.inspect(here.ida, "2027-02-01", ["pests"])
    expect here.inspect(here.jon, "2027-02-01", [], same_day: "before").status() == 201
    visit = clean_visit(here)
    expect_refused("another inspector", visit.insert())
    expect_refused("place_in_day_check", Visit { ..visit, place_in_day: 1 }.insert())
    expect_accepted(Visit { ..visit, place_in_day: -2 }.insert())
  })
}

// ## Saved results

// An inspection to save, with a finding for each item of its version. As it stands, it's valid.
data Visit {
  kitchen: Int,
  inspector: Int,
  checklist: Int = 1,
  visited_on: Text = "2027-02-01",
  place_in_day: Int = 0,
  replaces: Int? = none,
  inherited_turn: Int? = none,
  appeal_by: Text = "2027-03-15",
  failed: List<Code> = [],
  outcome: Outcome = Outcome { score: 100, grade: :a, has_critical_breach: false },
  carried_over: List<Code> = [],
  carried: Outcome? = none,
}

fn clean_visit(here: County) -> Visit { Visit { kitchen: here.kitchen, inspector: here.ida.id } }

fn Visit.insert(self) -> sql.Statement {
  """
    with added as (
      insert into inspection
        (premises_id, inspector_id, visited_on, place_in_day, appeal_by, checklist_id,
          score, grade, has_critical_breach, replaces, inherited_turn,
          carried_over, carried_score, carried_grade, carried_has_critical_breach)
      values ({@kitchen}, {@inspector}, {@visited_on}::text::date, {@place_in_day},
        {@appeal_by}::text::date, {@checklist},
        {@outcome.score}, {@outcome.grade}, {@outcome.has_critical_breach},
        {@replaces}, {@inherited_turn}, {@carried_over}::text[],
        {@carried?.score}, {@carried?.grade}, {@carried?.has_critical_breach})
      returning id)
    insert into finding (inspection_id, checklist_id, item, position, passed)
    select added.id, checklist_id, code, position, code <> all({@failed})
    from added, checklist_item where checklist_id = {@checklist}
    """
}

test "the database refuses an A beside a failed critical item, however it's dressed up" {
  with_server(() => {
    visit = Visit { ..clean_visit(new_county()), failed: ["pests"] }
    for (rule, score, grade, has_critical_breach) in [
      ("inspection_grade_fits_score", 97, Grade.a, true),
      ("inspection_fits_findings", 97, Grade.a, false),
      ("inspection_fits_findings", 100, Grade.c, true),
    ] {
      outcome = Outcome { score, grade, has_critical_breach }
      expect_refused(rule, Visit { ..visit, outcome }.insert())
    }

    outcome = Outcome { score: 97, grade: :c, has_critical_breach: true }
    expect_accepted(Visit { ..visit, outcome }.insert())
  })
}

// Its scores fall on each threshold, and one point short of each. It has the first version's codes,
// with other points and another critical item, so a rule that read that version would be caught.
fn close_rubric(critical_cap: Cap) -> Rubric {
  Rubric {
    items: [
      Item { code: "floor", title: "Floor", points: 1, is_critical: true },
      Item { code: "raw-meat", title: "Raw meat", points: 1, is_critical: false },
      Item { code: "rest", title: "Rest", points: 10, is_critical: false },
      Item { code: "pests", title: "Pests", points: 20, is_critical: false },
    ],
    thresholds: Thresholds { a: 22, b: 12, c: 2 },
    critical_cap,
  }
}

// Puts it in force on March 2, lets that day come, and returns a visit under it.
fn visit_under(here: County, rubric: Rubric) -> Visit {
  body = json.object()
    .text("effective_from", "2027-03-02")
    .put("items", rubric.items)
    .put("thresholds", rubric.thresholds)
    .put("critical_cap", rubric.critical_cap)
  checklist = here.sue.client.post("/checklists", body.finish()).int_at("id")
  skip_days(1)
  Visit { ..clean_visit(here), checklist, visited_on: "2027-03-02", appeal_by: "2027-03-16" }
}

fn subsets(codes: [Code]) -> List<List<Code>> {
  var all: List<List<Code>> = [[]]
  for code in codes { all += all.map(subset => subset + [code]) }
  all
}

test "the database lets a visit follow its inspector's poor result exactly when it's poor too" {
  with_server(() => {
    (here, rubric) = (new_county(), close_rubric(:b))
    first = visit_under(here, rubric)
    expect here.inspect(here.ida, "2027-02-01", ["pests"]).status() == 201
    for failed in subsets(rubric.items.map(item => item.code)) {
      visit = Visit { ..first, failed, outcome: rubric.assess(failed) }
      if visit.outcome.is_poor() {
        expect_accepted(visit.insert())
      } else {
        expect_refused("another inspector", visit.insert())
      }
    }
  })
}

// Each differs from the right outcome in one field.
fn near_misses(right: Outcome) -> List<Outcome> {
  Grade.all.filter(grade => grade != right.grade).map(grade => Outcome { ..right, grade }) + [
    Outcome { ..right, score: right.score + 1 },
    Outcome { ..right, score: right.score - 1 },
    Outcome { ..right, has_critical_breach: not right.has_critical_breach },
  ]
}

test "the database saves an inspection with the proved result, and with no other" {
  set_time_limit(2m)
  with_server(() => {
    (here, rubric) = (new_county(), close_rubric(each(Grade.b, Grade.c, Grade.f)))
    first = visit_under(here, rubric)
    for at, failed in subsets(rubric.items.map(item => item.code)) {
      inspector = if at % 2 == 0 { here.ida.id } else { here.jon.id }
      visit = Visit { ..first, inspector, failed, outcome: rubric.assess(failed) }
      for outcome in near_misses(visit.outcome) {
        expect_refused("_fits_", Visit { ..visit, outcome }.insert())
      }

      expect_accepted(visit.insert())
    }
  })
}

fn one_item_version(by: Int, a: Int, b: Int, c: Int, cap: Grade, points: Int) -> sql.Statement {
  """
    with added as (
      insert into checklist
        (effective_from, least_for_a, least_for_b, least_for_c, critical_cap, item_count, published_by)
      values ('2027-04-01', {a}, {b}, {c}, {cap}, 1, {by}) returning id)
    insert into checklist_item (checklist_id, code, position, title, points, is_critical)
    select id, 'pests', 0, 'Pests', {points}, true from added
    """
}

test "the database refuses a version that would grade a worse kitchen better" {
  with_server(() => {
    sue = new_person("Sue", "supervisor").id
    expect_refused("cap_is_below_a", one_item_version(sue, 3, 2, 1, :a, 3))
    for (a, b, c) in [(2, 2, 1), (3, 1, 1), (3, 2, 0)] {
      expect_refused("thresholds_descend", one_item_version(sue, a, b, c, :c, 3))
    }

    expect_refused("points_are_not_negative", one_item_version(sue, 3, 2, 1, :c, -1))
    expect_accepted(one_item_version(sue, 3, 2, 1, :c, 3))
  })
}

// ## Saved appeals

data Plea { inspection: Int, by: Int, items: List<Code>, filed_on: Text? = "2027-03-01" }

fn Plea.insert(self) -> sql.Statement {
  """
    insert into appeal (inspection_id, items, reason, filed_by, filed_on)
    values ({@inspection}, {@items}::text[], 'Unfair', {@by}, {@filed_on}::text::date)
    """
}

// A valid appeal, against a report that's filed today.
fn olgas_plea(here: County) -> Plea {
  inspection = here.inspect(here.ida, "2027-02-01", ["pests", "floor"]).int_at("id")
  Plea { inspection, by: here.olga.id, items: ["pests"] }
}

fn new_owner(kitchen: Int, owner: Int) -> sql.Statement {
  "update premises set owner_id = {owner} where id = {kitchen}"
}

test "the database saves an appeal only from the kitchen's owner, who then never changes" {
  with_county(here => {
    omar = new_person("Omar", "owner")
    his = new_kitchen(here.sue, "Omar's", omar)
    plea = olgas_plea(here)
    for other in [omar.id, here.sue.id, here.ida.id] {
      expect_refused("appeal_is_the_owners", Plea { ..plea, by: other }.insert())
    }

    expect_accepted(new_owner(here.kitchen, omar.id))
    expect_refused("appeal_is_the_owners", plea.insert())
    expect_accepted(new_owner(here.kitchen, here.olga.id))
    expect_accepted(plea.insert())

    expect_refused("appealed_premises_keep_their_owner", new_owner(here.kitchen, omar.id))
    expect_accepted(voiding(plea.inspection, here.sue.id))
    expect_refused("appealed_premises_keep_their_owner", new_owner(here.kitchen, omar.id))
    expect_accepted(new_owner(his, here.olga.id))
  })
}

test "the database saves an appeal only against items that its own visit failed" {
  with_county(here => {
    plea = olgas_plea(here)
    expect here.inspect(here.jon, "2027-02-02", ["rest"]).status() == 201
    wrong: List<List<Code>> = [[], ["rest"], ["pests", "rest"], ["rats"], ["pests", "pests"]]
    for items in wrong {
      expect_refused("appeal_contests_only_breaches", Plea { ..plea, items }.insert())
    }

    expect_accepted(Plea { ..plea, items: ["floor", "pests"] }.insert())
  })
}

test "the database saves a report only with 14 days to appeal, and not before its visit" {
  with_server(() => {  // It's March 1, or still February 28 in the far west.
    visit = clean_visit(new_county())
    for appeal_by in ["2027-03-13", "2027-03-17"] {
      expect_refused("appeal_by_is_14_days_on", Visit { ..visit, appeal_by }.insert())
    }

    tomorrow = Visit { ..visit, visited_on: "2027-03-02" }
    expect_refused("visit_is_before_its_report", tomorrow.insert())
    expect_accepted(Visit { ..visit, visited_on: "2027-03-01" }.insert())
  })
}

test "the database saves an appeal on its last day, and not on the next" {
  with_server(() => {
    plea = olgas_plea(new_county())
    skip_days(15)  // It's March 16, or still March 15 in the far west.
    expect_refused("appeal_is_in_time", Plea { ..plea, filed_on: "2027-03-16" }.insert())
    expect_accepted(Plea { ..plea, filed_on: "2027-03-15" }.insert())
  })
}

test "once the last day is over everywhere, the database refuses a backdated or undated appeal" {
  with_server(() => {
    plea = olgas_plea(new_county())
    skip_time(day * 15 + 4h)  // It's 13:00 UTC on March 16.
    for filed_on in [some("2027-03-15"), none] {
      expect_refused("appeal_is_in_time", Plea { ..plea, filed_on }.insert())
    }
  })
}

test "the database takes an undated appeal that's in time, as an older build sends" {
  with_server(() => expect_accepted(Plea { ..olgas_plea(new_county()), filed_on: none }.insert()))
}

// ## Saved decisions

data Ruling { inspection: Int, by: Int, overturned: List<Code>, outcome: Outcome }

fn Ruling.insert(self) -> sql.Statement {
  """
    insert into decision
      (inspection_id, overturned, reason, score, grade, has_critical_breach, decided_by)
    values ({@inspection}, {@overturned}::text[], 'Decided',
      {@outcome.score}, {@outcome.grade}, {@outcome.has_critical_breach}, {@by})
    """
}

// A valid decision, which rejects Olga's appeal about the pests. She didn't contest the floor.
fn rejection(here: County) -> Ruling {
  plea = olgas_plea(here)
  expect_accepted(plea.insert())
  outcome = Outcome { score: 82, grade: :c, has_critical_breach: true }
  Ruling { inspection: plea.inspection, by: here.sue.id, overturned: [], outcome }
}

test "the database refuses a decision that goes beyond the appeal, or punishes it" {
  with_county(here => {
    ruling = rejection(here)

    // The floor is contested on another visit, which doesn't count.
    other = here.inspect(here.jon, "2027-02-02", ["floor"]).int_at("id")
    expect post_appeal(here.olga, other, ["floor"]).status() == 201

    outcome = Outcome { score: 100, grade: :a, has_critical_breach: false }
    expect_refused(
      "decision_overturns_only_contested",
      Ruling { ..ruling, overturned: ["pests", "floor"], outcome }.insert(),
    )

    for worse in [
      Outcome { ..ruling.outcome, grade: :f },
      Outcome { ..ruling.outcome, score: 81 },
    ] {
      expect_refused("decision_does_no_harm", Ruling { ..ruling, outcome: worse }.insert())
    }

    expect_accepted(ruling.insert())
  })
}

test "the database saves a decision with the proved result, and with no other" {
  set_time_limit(2m)
  with_server(() => {
    (here, rubric) = (new_county(), close_rubric(each(Grade.b, Grade.c, Grade.f)))
    first = visit_under(here, rubric)
    failed: List<Code> = each(["floor", "raw-meat", "rest", "pests"], ["floor", "rest"])
    for at, overturned in subsets(failed) {
      inspector = if at % 2 == 0 { here.ida.id } else { here.jon.id }
      expect_accepted(Visit { ..first, inspector, failed, outcome: rubric.assess(failed) }.insert())
      inspection = at + 1
      expect post_appeal(here.olga, inspection, failed.map(code => code)).status() == 201

      right = appeal_rules.decide(
        rubric,
        Case { breaches: failed, carried_over: [], contested: failed },
        overturned,
      )
      ruling = Ruling { inspection, by: here.sue.id, overturned, outcome: right }
      for outcome in near_misses(right) {
        expect_refused("decision_", Ruling { ..ruling, outcome }.insert())
      }

      expect_accepted(ruling.insert())
    }
  })
}

// ## Void reports

fn voiding(inspection: Int, by: Int) -> sql.Statement {
  "insert into voiding (inspection_id, reason, voided_by) values ({inspection}, 'Mistaken', {by})"
}

test "the database lets only a supervisor or its inspector void a report, once and for good" {
  with_county(here => {
    id = here.inspect(here.ida, "2027-02-01", []).int_at("id")
    expect here.inspect(here.jon, "2027-02-02", []).status() == 201
    for by in [1, here.jon.id, here.olga.id] {
      expect_refused("voided_by_supervisor_or_its_inspector", voiding(id, by))
    }

    expect_accepted(voiding(id, each(here.sue.id, here.ida.id)))
    expect_refused("voiding_pkey", voiding(id, here.sue.id))
    expect_refused("voiding_is_final", "update voiding set reason = 'Another'")
    expect_refused("voiding_is_kept", "delete from voiding")
  })
}

test "the database lets only a supervisor void a poor result, or an appealed report" {
  with_county(here => {
    appealed = here.inspect(here.ida, "2027-02-01", ["floor"]).int_at("id")
    expect post_appeal(here.olga, appealed, ["floor"]).status() == 201
    expect_refused("inspector_voids_no_appealed_report", voiding(appealed, here.ida.id))

    fair = here.inspect(here.ida, "2027-02-02", ["floor"]).int_at("id")
    poor = here.inspect(here.ida, "2027-02-03", ["pests"]).int_at("id")
    expect_refused("inspector_voids_no_poor_result", voiding(poor, here.ida.id))

    expect_accepted(voiding(fair, here.ida.id))
    for id in [appealed, poor] { expect_accepted(voiding(id, here.sue.id)) }
  })
}

test "once a report's day of filing is over everywhere, only a supervisor's void is saved" {
  with_county(here => {
    first = here.inspect(here.ida, "2027-02-01", []).int_at("id")
    second = here.inspect(here.ida, "2027-02-02", []).int_at("id")
    skip_time(day + 3h)  // It's 12:00 UTC on March 2, and March 1 is just ending in the far west.
    expect_accepted(voiding(first, here.ida.id))

    skip_time(1h)
    expect_refused("inspector_voids_on_day_of_filing", voiding(second, here.ida.id))
    expect_accepted(voiding(second, here.sue.id))
  })
}

test "the database leaves void reports out when it asks who may visit" {
  with_county(here => {
    poor = here.inspect(here.ida, "2027-01-10", ["pests"]).int_at("id")
    follow_up = here.inspect(here.jon, "2027-01-20", []).int_at("id")
    expect_accepted(voiding(follow_up, here.sue.id))
    expect_refused("another inspector", clean_visit(here).insert())
    expect_accepted(voiding(poor, here.sue.id))
    expect_accepted(clean_visit(here).insert())
  })
}

test "the database saves no appeal or decision on a void report" {
  with_county(here => {
    ruling = rejection(here)
    inspection = here.inspect(here.jon, "2027-02-02", ["pests"]).int_at("id")
    for id in [ruling.inspection, inspection] { expect_accepted(voiding(id, here.sue.id)) }

    plea = Plea { inspection, by: here.olga.id, items: ["pests"] }
    expect_refused("void_report_gains_no_appeal", plea.insert())
    expect_refused("void_report_gains_no_decision", ruling.insert())
  })
}

test "the database lets a void report be replaced once, by its inspector at its kitchen" {
  with_county(here => {
    id = here.inspect(here.ida, "2027-01-10", []).int_at("id")
    visit = Visit { ..clean_visit(here), replaces: id }
    expect_refused("replaces_own_void_report", visit.insert())

    expect_accepted(voiding(id, here.sue.id))
    kitchen = here.next_door().kitchen
    expect_refused("replaces_own_void_report", Visit { ..visit, kitchen }.insert())
    expect_refused("replaces_own_void_report", Visit { ..visit, inspector: here.jon.id }.insert())
    expect_accepted(visit.insert())
    expect_refused("replaced_once", visit.insert())
  })
}

test "the database gives a void report's place to its replacement for that day, and to no other" {
  with_county(here => {
    id = here.inspect(here.ida, "2027-02-01", []).int_at("id")
    expect_accepted(voiding(id, here.sue.id))
    visit = Visit { ..clean_visit(here), replaces: id, inherited_turn: id }
    for wrong in [
      Visit { ..visit, inherited_turn: none },
      Visit { ..visit, inherited_turn: 99 },
      Visit { ..visit, place_in_day: -1 },
      Visit { ..visit, visited_on: "2027-02-02" },
      Visit { ..visit, replaces: none },
    ] {
      expect_refused("replacement_keeps_its_place", wrong.insert())
    }

    expect here.inspect(here.ida, "2027-01-10", ["pests"]).status() == 201
    moved = Visit { ..visit, visited_on: "2027-02-02", inherited_turn: none }
    expect_refused("another inspector", moved.insert())
    expect_accepted(visit.insert())
  })
}

test "the database goes by a replacement's turn, and not by when it was saved" {
  with_county(here => {
    jons = here.inspect(here.jon, "2027-02-01", []).int_at("id")
    expect here.inspect(here.ida, "2027-02-01", ["pests"], same_day: "after").status() == 201
    expect_accepted(voiding(jons, here.sue.id))
    expect here.inspect(here.jon, "2027-02-01", [], replaces: jons).status() == 201
    expect_refused("another inspector", clean_visit(here).insert())
  })
}

// ## What's carried over

// Returns a replacement that fails every item. Some were overturned two reports back, and the one
// between was clean.
fn replacement_after_win(here: County, rubric: Rubric, won: [Code]) -> Visit {
  (first, failed) = (visit_under(here, rubric), rubric.items.map(item => item.code))
  visit = Visit { ..first, failed, outcome: rubric.assess(failed) }
  expect_accepted(visit.insert())
  expect post_appeal(here.olga, 1, failed.map(code => code)).status() == 201
  expect post_decision(here.sue, 1, won.map(code => code)).status() == 201
  expect_accepted(voiding(1, here.sue.id))
  expect_accepted(
    Visit { ..first, replaces: 1, inherited_turn: 1, outcome: rubric.assess([]) }.insert()
  )
  expect_accepted(voiding(2, here.sue.id))
  carried = appeal_rules.carry_over(rubric, failed, won)
  Visit {
    ..visit,
    replaces: 2,
    inherited_turn: 1,
    carried_over: carried.items,
    carried: carried.outcome,
  }
}

test "the database saves a replacement with just what was overturned, and the proved result" {
  set_time_limit(2m)
  with_server(() => {
    (here, rubric) = (new_county(), close_rubric(:c))
    won: List<Code> = each(["floor"], ["pests"], ["floor", "raw-meat", "rest"], ["floor", "rest"])
    visit = replacement_after_win(here, rubric, won)
    for items in subsets(visit.failed) {
      if items == won { continue }
      carried = appeal_rules.carry_over(rubric, visit.failed, items).outcome
      expect_refused("_and_wins", Visit { ..visit, carried_over: items, carried }.insert())
    }

    for carried in near_misses(appeal_rules.carry_over(rubric, visit.failed, won).outcome) {
      expect_refused("_fits_", Visit { ..visit, carried }.insert())
    }

    // These are what an older build sends, and a report that isn't in the chain.
    expect_refused("_and_wins", Visit { ..visit, carried_over: [], carried: none }.insert())
    expect_refused("_and_wins", Visit { ..visit, replaces: none, inherited_turn: none }.insert())
    expect_accepted(visit.insert())
  })
}

test "the database refuses a decision that brings back an item that was carried over" {
  with_server(() => {
    (here, rubric) = (new_county(), close_rubric(:c))
    visit = replacement_after_win(here, rubric, ["floor"])
    expect_accepted(visit.insert())
    expect post_appeal(here.olga, 3, ["floor", "pests"]).status() == 201

    overturned: List<Code> = each([], ["pests"])
    case = Case { breaches: visit.failed, carried_over: ["floor"], contested: overturned }
    ruling = Ruling {
      inspection: 3,
      by: here.sue.id,
      overturned,
      outcome: appeal_rules.decide(rubric, case, overturned),
    }

    outcome = appeal_rules.decide(rubric, Case { ..case, carried_over: [] }, overturned)
    expect_refused("decision_fits_standing_findings", Ruling { ..ruling, outcome }.insert())
    expect_accepted(ruling.insert())
  })
}

// ## Roles

test "the database saves each record only in the name of someone whose job it is" {
  with_county(here => {
    (ruling, visit) = (rejection(here), Visit { ..clean_visit(here), inspector: here.jon.id })
    (admin, sue, jon, olga) = (1, here.sue.id, here.jon.id, here.olga.id)
    for by in [admin, jon, olga] {
      expect_refused("decided_by_a_supervisor", Ruling { ..ruling, by }.insert())
      expect_refused("published_by_a_supervisor", one_item_version(by, 3, 2, 1, :c, 3))
    }

    for inspector in [admin, sue, olga] {
      expect_refused("inspected_by_an_inspector", Visit { ..visit, inspector }.insert())
    }

    next_door = here.next_door().kitchen
    for owner in [admin, sue, jon] {
      expect_refused("still_owned_by_an_owner", new_owner(next_door, owner))
      expect_refused(
        "owned_by_an_owner",
        "insert into premises (name, address, owner_id) values ('Annex', '2 Main St', {owner})",
      )
    }

    expect_refused("role_is_final", "update account set role = 'supervisor' where id = {olga}")
    expect_accepted(ruling.insert())
    expect_accepted(visit.insert())
  })
}

// ## Upgrading

// The first release had this many migrations, and its appeals have no `filed_on`.
const first_release = 27

// Starts the server on a database that has some of the migrations, and some rows. Running the rest
// takes more simulated time than `start` waits for.
fn after_upgrade(step_count: Int, inserts: [Sql], scene: fn()) {
  steps = Migrations.steps[..step_count]
  test_db.run(main.main, steps, autostart: false, settings: ["PORT=8090"], inserts: inserts, () => {
    _ = scenarios.start_command("")
    expect scenarios.becomes_true(
      1m,
      () => scenarios.anonymous().get("/healthz").end is :status(200),
    )
    scene()
  })
}

const old_rows: [Sql] = [
  """
    insert into account (name, role, token_hash)
    values ('Sue', 'supervisor', sha256('sue')), ('Ida', 'inspector', null), ('Olga', 'owner', null)
    """,
  "insert into premises (name, address, owner_id) values ('The Ladle', '1 Main St', 4)",
  """
    with added as (
      insert into checklist
        (effective_from, least_for_a, least_for_b, least_for_c, critical_cap, item_count, published_by)
      values ('2026-01-01', 3, 2, 1, 'C', 1, 2))
    insert into checklist_item values (1, 'pests', 0, 'Pests', 3, true)
    """,
  """
    with added as (
      insert into inspection
        (premises_id, inspector_id, visited_on, appeal_by, checklist_id,
          score, grade, has_critical_breach)
      values (1, 3, '2026-06-01', '2026-06-15', 1, 0, 'F', true))
    insert into finding values (1, 1, 'pests', 0, false)
    """,
  "insert into appeal values (1, array['pests'], 'Unfair', 4, '2026-06-10')",
]

test "an appeal from the first release, whose last day is long past, can still be decided" {
  after_upgrade(first_release, old_rows, () => {
    sue = Person { id: 2, client: with_token("Sue", "sue") }
    expect result_of(post_decision(sue, 1, ["pests"])) == "3 A"
    expect test_db.rows("select filed_on from appeal") == [[none]]
  })
}

const old_same_day_visit: [Sql] = [
  "insert into account (name, role, token_hash) values ('Jon', 'inspector', sha256('jon'))",
  """
    with added as (
      insert into inspection
        (premises_id, inspector_id, visited_on, appeal_by, checklist_id,
          score, grade, has_critical_breach)
      values (1, 5, '2026-06-01', '2026-06-15', 1, 3, 'A', false))
    insert into finding values (2, 1, 'pests', 0, true)
    """,
]

test "one day's visits from the first release keep their order, and new ones go around them" {
  after_upgrade(first_release, old_rows + old_same_day_visit, () => {
    jon = Person { id: 5, client: with_token("Jon", "jon") }
    for word in ["before", "after"] {
      report = report_json("2026-06-01", [], ["pests"], word)
      expect jon.client.post("/premises/1/inspections", report).status() == 201
    }

    expect listed_ids(jon, "/premises/1/inspections") == [4, 2, 1, 3]
    expect jon.client.get("/inspections/2").int_at("reinspection_of") == 1
  })
}

test "a report from the first release can be voided and replaced" {
  after_upgrade(first_release, old_rows + old_same_day_visit, () => {
    sue = Person { id: 2, client: with_token("Sue", "sue") }
    expect post_void(sue, 2).status() == 201
    expect sue.client.get("/premises/1").text_at("grade") == "F"

    report = report_json("2026-06-01", [], ["pests"], replaces: 2)
    new = with_token("Jon", "jon").post("/premises/1/inspections", report)
    expect new.int_at("reinspection_of") == 1
    expect listed_ids(sue, "/premises/1/inspections") == [3, 2, 1]
  })
}

// The last release whose replacements kept nothing had this many migrations.
const before_carry_over = 79

// Olga had the pests overturned on Ida's report, and its replacement failed them again.
const undone_appeal: [Sql] = [
  "update account set token_hash = sha256(lower(name)::bytea) where id > 1",
  """
    with added as (
      insert into inspection
        (premises_id, inspector_id, visited_on, appeal_by, checklist_id,
          score, grade, has_critical_breach)
      values (1, 3, '2026-06-01', '2027-03-15', 1, 0, 'F', true))
    insert into finding values (1, 1, 'pests', 0, false)
    """,
  "insert into appeal values (1, array['pests'], 'Unfair', 4)",
  "insert into decision values (1, array['pests'], 'Agreed', 3, 'A', false, 2)",
  "insert into voiding (inspection_id, reason, voided_by) values (1, 'Mistaken', 2)",
  """
    with added as (
      insert into inspection
        (premises_id, inspector_id, visited_on, appeal_by, checklist_id,
          score, grade, has_critical_breach, replaces, inherited_turn)
      values (1, 3, '2026-06-01', '2027-03-15', 1, 0, 'F', true, 1, 1))
    insert into finding values (2, 1, 'pests', 0, false)
    """,
]

test "a replacement that's already saved keeps its grade, and the next one keeps the earlier win" {
  after_upgrade(before_carry_over, old_rows[..3] + undone_appeal, () => {
    sue = Person { id: 2, client: with_token("Sue", "sue") }
    olga = Person { id: 4, client: with_token("Olga", "olga") }
    saved = olga.client.get("/inspections/2")
    expect result_of(saved) == "0 F" and saved.json_at("carried_over") == "[]"
    expect post_appeal(olga, 2, ["pests"]).status() == 201
    expect result_of(post_decision(sue, 2, [])) == "0 F"

    expect post_void(sue, 2).status() == 201
    report = report_json("2026-06-01", ["pests"], ["pests"], replaces: 2)
    new = with_token("Ida", "ida").post("/premises/1/inspections", report)
    expect result_of(new) == "3 A" and new.json_at("carried_over") == `["pests"]`
  })
}
