// The database's rules on void reports.
import keys
import server/scenarios { day }
import ../county { post_appeal, skip_time, test_keys, with_county }
import ./statements { Plea, expect_accepted, expect_refused, rejection, voiding }

with scenarios
with Keys, keys.KeyChecks = test_keys()

test "the database lets only a supervisor or its inspector void a report, once and for good" {
  with_county(here => {
    id = here.inspect(here.ida, "2027-02-01", []).int_at("id")
    expect here.inspect(here.jon, "2027-02-02", []).status() == 201
    for by in [1, here.jon.id, here.olga.id] {
      expect_refused("voided_by_supervisor_or_its_inspector", voiding(id, by))
    }

    expect_accepted(voiding(id, each(here.sue.id, here.ida.id)))
    expect_refused("voiding_pkey", voiding(id, here.sue.id))
    expect_refused("voiding_is_final", "update voiding set reason = 'Another'")
    expect_refused("voiding_is_kept", "delete from voiding")
  })
}

test "the database lets only a supervisor void a poor result, or an appealed report" {
  with_county(here => {
    appealed = here.inspect(here.ida, "2027-02-01", ["floor"]).int_at("id")
    expect post_appeal(here.olga, appealed, ["floor"]).status() == 201
    expect_refused("inspector_voids_no_appealed_report", voiding(appealed, here.ida.id))

    fair = here.inspect(here.ida, "2027-02-02", ["floor"]).int_at("id")
    poor = here.inspect(here.ida, "2027-02-03", ["pests"]).int_at("id")
    expect_refused("inspector_voids_no_poor_result", voiding(poor, here.ida.id))

    expect_accepted(voiding(fair, here.ida.id))
    for id in [appealed, poor] { expect_accepted(voiding(id, here.sue.id)) }
  })
}

test "once a report's day of filing is over everywhere, only a supervisor's void is saved" {
  with_county(here => {
    first = here.inspect(here.ida, "2027-02-01", []).int_at("id")
    second = here.inspect(here.ida, "2027-02-02", []).int_at("id")
    skip_time(day + 3h)  // It's 12:00 UTC on March 2, and March 1 is just ending in the far west.
    expect_accepted(voiding(first, here.ida.id))

    skip_time(1h)
    expect_refused("inspector_voids_on_day_of_filing", voiding(second, here.ida.id))
    expect_accepted(voiding(second, here.sue.id))
  })
}

test "the database saves no appeal or decision on a void report" {
  with_county(here => {
    ruling = rejection(here)
    inspection = here.inspect(here.jon, "2027-02-02", ["pests"]).int_at("id")
    for id in [ruling.inspection, inspection] { expect_accepted(voiding(id, here.sue.id)) }

    plea = Plea { inspection, by: here.olga.id, items: ["pests"] }
    expect_refused("void_report_gains_no_appeal", plea.insert())
    expect_refused("void_report_gains_no_decision", ruling.insert())
  })
}
