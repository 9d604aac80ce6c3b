// The database's rules on appeals and decisions.
import keys
import server/scenarios { day }
import ../appeal_rules { Case }
import ../county {
  new_county, new_kitchen, new_person, post_appeal, post_decision, skip_days, skip_time, test_keys,
  with_county, with_server,
}
import ../grading { Code, Grade, Outcome }
import ./statements {
  Plea, Ruling, Visit, close_rubric, expect_accepted, expect_refused, near_misses, new_owner,
  olgas_plea, rejection, subsets, visit_under, voiding,
}

with scenarios
with Keys, keys.KeyChecks = test_keys()

test "the database keeps an appeal and its decision" {
  with_county(here => {
    id = here.inspect(here.ida, "2027-02-01", ["pests"]).int_at("id")
    _ = post_appeal(here.olga, id, ["pests"])
    expect_refused("appeal_is_final", "update appeal set reason = 'Another'")
    expect_refused("appeal_is_kept", "delete from appeal")
    expect_refused("appeal_pkey", "insert into appeal select * from appeal")

    _ = post_decision(here.sue, id, [])
    expect_refused("decision_is_final", "update decision set grade = 'A'")
    expect_refused("decision_is_kept", "delete from decision")
    expect_refused("decision_pkey", "insert into decision select * from decision")
  })
}

test "the database saves an appeal only from the kitchen's owner, who then never changes" {
  with_county(here => {
    omar = new_person("Omar", "owner")
    his = new_kitchen(here.sue, "Omar's", omar)
    plea = olgas_plea(here)
    for other in [omar.id, here.sue.id, here.ida.id] {
      expect_refused("appeal_is_the_owners", Plea { ..plea, by: other }.insert())
    }

    expect_accepted(new_owner(here.kitchen, omar.id))
    expect_refused("appeal_is_the_owners", plea.insert())
    expect_accepted(new_owner(here.kitchen, here.olga.id))
    expect_accepted(plea.insert())

    expect_refused("appealed_premises_keep_their_owner", new_owner(here.kitchen, omar.id))
    expect_accepted(voiding(plea.inspection, here.sue.id))
    expect_refused("appealed_premises_keep_their_owner", new_owner(here.kitchen, omar.id))
    expect_accepted(new_owner(his, here.olga.id))
  })
}

test "the database saves an appeal only against items that its own visit failed" {
  with_county(here => {
    plea = olgas_plea(here)
    expect here.inspect(here.jon, "2027-02-02", ["rest"]).status() == 201
    wrong: List<List<Code>> = [[], ["rest"], ["pests", "rest"], ["rats"], ["pests", "pests"]]
    for items in wrong {
      expect_refused("appeal_contests_only_breaches", Plea { ..plea, items }.insert())
    }

    expect_accepted(Plea { ..plea, items: ["floor", "pests"] }.insert())
  })
}

test "the database saves an appeal on its last day, and not on the next" {
  with_server(() => {
    plea = olgas_plea(new_county())
    skip_days(15)  // It's March 16, or still March 15 in the far west.
    expect_refused("appeal_is_in_time", Plea { ..plea, filed_on: "2027-03-16" }.insert())
    expect_accepted(Plea { ..plea, filed_on: "2027-03-15" }.insert())
  })
}

test "once the last day is over everywhere, the database refuses a backdated or undated appeal" {
  with_server(() => {
    plea = olgas_plea(new_county())
    skip_time(day * 15 + 4h)  // It's 13:00 UTC on March 16.
    for filed_on in [some("2027-03-15"), none] {
      expect_refused("appeal_is_in_time", Plea { ..plea, filed_on }.insert())
    }
  })
}

test "the database takes an undated appeal that's in time, as an older build sends" {
  with_server(() => expect_accepted(Plea { ..olgas_plea(new_county()), filed_on: none }.insert()))
}

// ## Decisions

test "the database refuses a decision that goes beyond the appeal, or punishes it" {
  with_county(here => {
    ruling = rejection(here)

    // The floor is contested on another visit, which doesn't count.
    other = here.inspect(here.jon, "2027-02-02", ["floor"]).int_at("id")
    expect post_appeal(here.olga, other, ["floor"]).status() == 201

    outcome = Outcome { score: 100, grade: :a, has_critical_breach: false }
    expect_refused(
      "decision_overturns_only_contested",
      Ruling { ..ruling, overturned: ["pests", "floor"], outcome }.insert(),
    )

    for worse in [
      Outcome { ..ruling.outcome, grade: :f },
      Outcome { ..ruling.outcome, score: 81 },
    ] {
      expect_refused("decision_does_no_harm", Ruling { ..ruling, outcome: worse }.insert())
    }

    expect_accepted(ruling.insert())
  })
}

test "the database saves a decision with the proved result, and with no other" {
  set_time_limit(2m)
  with_server(() => {
    (here, rubric) = (new_county(), close_rubric(each(Grade.b, Grade.c, Grade.f)))
    first = visit_under(here, rubric)
    failed: List<Code> = each(["floor", "raw-meat", "rest", "pests"], ["floor", "rest"])
    for at, overturned in subsets(failed) {
      inspector = if at % 2 == 0 { here.ida.id } else { here.jon.id }
      expect_accepted(Visit { ..first, inspector, failed, outcome: rubric.assess(failed) }.insert())
      inspection = at + 1
      expect post_appeal(here.olga, inspection, failed.map(code => code)).status() == 201

      right = appeal_rules.decide(
        rubric,
        Case { breaches: failed, carried_over: [], contested: failed },
        overturned,
      )
      ruling = Ruling { inspection, by: here.sue.id, overturned, outcome: right }
      for outcome in near_misses(right) {
        expect_refused("decision_", Ruling { ..ruling, outcome }.insert())
      }

      expect_accepted(ruling.insert())
    }
  })
}
