// When an inspector may void a report. A supervisor may void any that isn't void yet.
import time { Date }
import ./appeal_rules

pub data Report {
  inspector_id: Int,
  appeal_by: Date,
  is_void: Bool,
  is_appealed: Bool,
  is_poor: Bool,  // As it was submitted.
}

// The first that applies is the answer.
pub type Refusal = not_theirs | already_void | too_late | already_appealed | poor_result

spec fn was_filed_before(report: Report, day: Date) -> Bool {
  report.appeal_by.day_number() - 14 < day.day_number()
}

spec fn applies(refusal: Refusal, report: Report, inspector_id: Int, today: Date) -> Bool {
  match refusal {
    :not_theirs => report.inspector_id != inspector_id
    :already_void => report.is_void
    :too_late => was_filed_before(report, today)
    :already_appealed => report.is_appealed
    :poor_result => report.is_poor
  }
}

// Returns none if the inspector may void the report.
pub fn refusal(report: Report, inspector_id: Int, today: Date) -> Refusal? {
  claim result == Refusal.all.first_where(reason => applies(reason, report, inspector_id, today))

  // The harms: an inspector undoes a colleague's work, rewrites an earlier day's, takes an appeal
  // away from its owner, or clears a poor result with nobody else involved.
  claim if result is none {
    report.inspector_id == inspector_id
      and report.appeal_by.day_number() >= today.day_number() + 14
      and not report.is_appealed
      and not report.is_poor
  }

  if report.inspector_id != inspector_id { return :not_theirs }
  if report.is_void { return :already_void }

  // `appeal_by` counts from the county's day of filing.
  if report.appeal_by < appeal_rules.last_day_to_appeal(today) { return :too_late }
  if report.is_appealed { return :already_appealed }

  // Only a supervisor or another inspector clears a poor result. Even one that has been
  // re-inspected has to be due again if that visit is voided.
  if report.is_poor { return :poor_result }
  none
}
