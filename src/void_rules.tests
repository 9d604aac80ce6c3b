fn date(text: Str) -> Date { Date.parse(text) else panic("not a date") }

const ida = 3

fn idas_report(filed_on: Str) -> Report {
  appeal_by = appeal_rules.last_day_to_appeal(date(filed_on))
  Report { inspector_id: ida, appeal_by, is_void: false, is_appealed: false, is_poor: false }
}

test "an inspector may void their report until its day of filing is over" {
  report = idas_report("2026-12-31")
  expect refusal(report, ida, date("2026-12-31")) is none
  for later in ["2027-01-01", "2027-01-14", "2027-12-31"] {
    expect refusal(report, ida, date(later)) is some(:too_late)
  }

  // Another copy's clock may be behind the one that saved the report.
  expect refusal(report, ida, date("2026-12-30")) is none
}

test "the first refusal that applies is the answer" {
  (today, tomorrow) = (date("2026-03-10"), date("2026-03-11"))
  poor = Report { ..idas_report("2026-03-10"), is_poor: true }
  appealed = Report { ..poor, is_appealed: true }
  void = Report { ..appealed, is_void: true }
  expect refusal(void, ida + 1, tomorrow) is some(:not_theirs)
  expect refusal(void, ida, tomorrow) is some(:already_void)
  expect refusal(appealed, ida, tomorrow) is some(:too_late)
  expect refusal(appealed, ida, today) is some(:already_appealed)
  expect refusal(poor, ida, today) is some(:poor_result)
}
