// The database's rules on a report's findings, its result and who may make the visit.
import keys
import server/scenarios
import ../county { new_county, test_keys, with_county, with_server }
import ../grading { Grade, Outcome }
import ./statements {
  Visit, clean_visit, close_rubric, expect_accepted, expect_refused, near_misses, subsets,
  visit_under, voiding,
}

with scenarios
with Keys, keys.KeyChecks = test_keys()

test "the database keeps findings as they were submitted" {
  with_county(here => {
    _ = here.inspect(here.ida, "2027-02-01", ["pests"])
    expect_refused("finding_is_final", "update finding set passed = true")
    expect_refused("finding_is_kept", "delete from finding where not passed")
    expect_refused("inspection_is_final", "update inspection set grade = 'A'")
    expect_refused("_is_kept", "with gone as (delete from finding) delete from inspection")
    expect_refused(
      "every_item_has_a_finding",
      """
        insert into inspection
          (premises_id, inspector_id, visited_on, appeal_by, checklist_id,
            score, grade, has_critical_breach)
        values ({here.kitchen}, {here.jon.id}, '2027-02-02', '2027-03-15', 1, 100, 'A', false)
        """,
    )
  })
}

test "the database saves a report only with 14 days to appeal, and not before its visit" {
  with_server(() => {  // It's March 1, or still February 28 in the far west.
    visit = clean_visit(new_county())
    for appeal_by in ["2027-03-13", "2027-03-17"] {
      expect_refused("appeal_by_is_14_days_on", Visit { ..visit, appeal_by }.insert())
    }

    tomorrow = Visit { ..visit, visited_on: "2027-03-02" }
    expect_refused("visit_is_before_its_report", tomorrow.insert())
    expect_accepted(Visit { ..visit, visited_on: "2027-03-01" }.insert())
  })
}

test "the database refuses an A beside a failed critical item, however it's dressed up" {
  with_server(() => {
    visit = Visit { ..clean_visit(new_county()), failed: ["pests"] }
    for (rule, score, grade, has_critical_breach) in [
      ("inspection_grade_fits_score", 97, Grade.a, true),
      ("inspection_fits_findings", 97, Grade.a, false),
      ("inspection_fits_findings", 100, Grade.c, true),
    ] {
      outcome = Outcome { score, grade, has_critical_breach }
      expect_refused(rule, Visit { ..visit, outcome }.insert())
    }

    outcome = Outcome { score: 97, grade: :c, has_critical_breach: true }
    expect_accepted(Visit { ..visit, outcome }.insert())
  })
}

test "the database saves an inspection with the proved result, and with no other" {
  set_time_limit(2m)
  with_server(() => {
    (here, rubric) = (new_county(), close_rubric(each(Grade.b, Grade.c, Grade.f)))
    first = visit_under(here, rubric)
    for at, failed in subsets(rubric.items.map(item => item.code)) {
      inspector = if at % 2 == 0 { here.ida.id } else { here.jon.id }
      visit = Visit { ..first, inspector, failed, outcome: rubric.assess(failed) }
      for outcome in near_misses(visit.outcome) {
        expect_refused("_fits_", Visit { ..visit, outcome }.insert())
      }

      expect_accepted(visit.insert())
    }
  })
}

// ## Who may visit

test "the database refuses a visit after its inspector's poor result, until another has been" {
  with_county(here => {
    _ = here.inspect(here.ida, "2027-02-10", [])
    _ = here.inspect(here.ida, "2027-02-01", ["pests"])
    _ = here.inspect(here.jon, "2027-02-15", [])
    for visited_on in ["2027-02-05", "2027-02-12"] {
      expect_refused("another inspector", Visit { ..clean_visit(here), visited_on }.insert())
    }

    for visited_on in ["2027-01-20", "2027-02-20"] {
      expect_accepted(Visit { ..clean_visit(here), visited_on }.insert())
    }
  })
}

test "the database goes by a visit's place in its day, and not by when it was saved" {
  with_county(here => {
    _ = here.inspect(here.ida, "2027-02-01", ["pests"])
    expect here.inspect(here.jon, "2027-02-01", [], same_day: "before").status() == 201
    visit = clean_visit(here)
    expect_refused("another inspector", visit.insert())
    expect_refused("place_in_day_check", Visit { ..visit, place_in_day: 1 }.insert())
    expect_accepted(Visit { ..visit, place_in_day: -2 }.insert())
  })
}

test "the database lets a visit follow its inspector's poor result exactly when it's poor too" {
  with_server(() => {
    (here, rubric) = (new_county(), close_rubric(:b))
    first = visit_under(here, rubric)
    expect here.inspect(here.ida, "2027-02-01", ["pests"]).status() == 201
    for failed in subsets(rubric.items.map(item => item.code)) {
      visit = Visit { ..first, failed, outcome: rubric.assess(failed) }
      if visit.outcome.is_poor() {
        expect_accepted(visit.insert())
      } else {
        expect_refused("another inspector", visit.insert())
      }
    }
  })
}

test "the database leaves void reports out when it asks who may visit" {
  with_county(here => {
    poor = here.inspect(here.ida, "2027-01-10", ["pests"]).int_at("id")
    follow_up = here.inspect(here.jon, "2027-01-20", []).int_at("id")
    expect_accepted(voiding(follow_up, here.sue.id))
    expect_refused("another inspector", clean_visit(here).insert())
    expect_accepted(voiding(poor, here.sue.id))
    expect_accepted(clean_visit(here).insert())
  })
}

test "the database goes by a replacement's turn, and not by when it was saved" {
  with_county(here => {
    jons = here.inspect(here.jon, "2027-02-01", []).int_at("id")
    expect here.inspect(here.ida, "2027-02-01", ["pests"], same_day: "after").status() == 201
    expect_accepted(voiding(jons, here.sue.id))
    expect here.inspect(here.jon, "2027-02-01", [], replaces: jons).status() == 201
    expect_refused("another inspector", clean_visit(here).insert())
  })
}
