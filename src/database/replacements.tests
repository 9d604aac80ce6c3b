// The database's rules on replacements.
import keys
import server/scenarios
import ../appeal_rules { Case }
import ../county {
  County, new_county, post_appeal, post_decision, test_keys, with_county, with_server,
}
import ../grading { Code, Rubric }
import ./statements {
  Ruling, Visit, clean_visit, close_rubric, expect_accepted, expect_refused, near_misses, subsets,
  visit_under, voiding,
}

with scenarios
with Keys, keys.KeyChecks = test_keys()

test "the database lets a void report be replaced once, by its inspector at its kitchen" {
  with_county(here => {
    id = here.inspect(here.ida, "2027-01-10", []).int_at("id")
    visit = Visit { ..clean_visit(here), replaces: id }
    expect_refused("replaces_own_void_report", visit.insert())

    expect_accepted(voiding(id, here.sue.id))
    kitchen = here.next_door().kitchen
    expect_refused("replaces_own_void_report", Visit { ..visit, kitchen }.insert())
    expect_refused("replaces_own_void_report", Visit { ..visit, inspector: here.jon.id }.insert())
    expect_accepted(visit.insert())
    expect_refused("replaced_once", visit.insert())
  })
}

test "the database gives a void report's place to its replacement for that day, and to no other" {
  with_county(here => {
    id = here.inspect(here.ida, "2027-02-01", []).int_at("id")
    expect_accepted(voiding(id, here.sue.id))
    visit = Visit { ..clean_visit(here), replaces: id, inherited_turn: id }
    for wrong in [
      Visit { ..visit, inherited_turn: none },
      Visit { ..visit, inherited_turn: 99 },
      Visit { ..visit, place_in_day: -1 },
      Visit { ..visit, visited_on: "2027-02-02" },
      Visit { ..visit, replaces: none },
    ] {
      expect_refused("replacement_keeps_its_place", wrong.insert())
    }

    expect here.inspect(here.ida, "2027-01-10", ["pests"]).status() == 201
    moved = Visit { ..visit, visited_on: "2027-02-02", inherited_turn: none }
    expect_refused("another inspector", moved.insert())
    expect_accepted(visit.insert())
  })
}

// ## What's carried over

// Returns a replacement that fails every item. Some were overturned two reports back, and the one
// between was clean.
fn replacement_after_win(here: County, rubric: Rubric, won: [Code]) -> Visit {
  (first, failed) = (visit_under(here, rubric), rubric.items.map(item => item.code))
  visit = Visit { ..first, failed, outcome: rubric.assess(failed) }
  expect_accepted(visit.insert())
  expect post_appeal(here.olga, 1, failed.map(code => code)).status() == 201
  expect post_decision(here.sue, 1, won.map(code => code)).status() == 201
  expect_accepted(voiding(1, here.sue.id))
  expect_accepted(
    Visit { ..first, replaces: 1, inherited_turn: 1, outcome: rubric.assess([]) }.insert()
  )
  expect_accepted(voiding(2, here.sue.id))
  carried = appeal_rules.carry_over(rubric, failed, won)
  Visit {
    ..visit,
    replaces: 2,
    inherited_turn: 1,
    carried_over: carried.items,
    carried: carried.outcome,
  }
}

test "the database saves a replacement with just what was overturned, and the proved result" {
  set_time_limit(2m)
  with_server(() => {
    (here, rubric) = (new_county(), close_rubric(:c))
    won: List<Code> = each(["floor"], ["pests"], ["floor", "raw-meat", "rest"], ["floor", "rest"])
    visit = replacement_after_win(here, rubric, won)
    for items in subsets(visit.failed) {
      if items == won { continue }
      carried = appeal_rules.carry_over(rubric, visit.failed, items).outcome
      expect_refused("_and_wins", Visit { ..visit, carried_over: items, carried }.insert())
    }

    for carried in near_misses(appeal_rules.carry_over(rubric, visit.failed, won).outcome) {
      expect_refused("_fits_", Visit { ..visit, carried }.insert())
    }

    // These are what an older build sends, and a report that isn't in the chain.
    expect_refused("_and_wins", Visit { ..visit, carried_over: [], carried: none }.insert())
    expect_refused("_and_wins", Visit { ..visit, replaces: none, inherited_turn: none }.insert())
    expect_accepted(visit.insert())
  })
}

test "the database refuses a decision that brings back an item that was carried over" {
  with_server(() => {
    (here, rubric) = (new_county(), close_rubric(:c))
    visit = replacement_after_win(here, rubric, ["floor"])
    expect_accepted(visit.insert())
    expect post_appeal(here.olga, 3, ["floor", "pests"]).status() == 201

    overturned: List<Code> = each([], ["pests"])
    case = Case { breaches: visit.failed, carried_over: ["floor"], contested: overturned }
    ruling = Ruling {
      inspection: 3,
      by: here.sue.id,
      overturned,
      outcome: appeal_rules.decide(rubric, case, overturned),
    }

    outcome = appeal_rules.decide(rubric, Case { ..case, carried_over: [] }, overturned)
    expect_refused("decision_fits_standing_findings", Ruling { ..ruling, outcome }.insert())
    expect_accepted(ruling.insert())
  })
}
