import ./grading { Item, Thresholds }

fn date(text: Str) -> Date { Date.parse(text) else panic("not a date") }

expect last_day_to_appeal(date("2027-12-25")) == date("2028-01-08")
expect last_day_to_appeal(date("2028-02-20")) == date("2028-03-05")

test "an appeal may contest only breaches, up to and including its last day" {
  last_day = date("2027-03-15")
  check_appeal(["pests"], ["floors", "pests"], last_day, last_day)
  expect check_appeal(["pests"], ["pests"], date("2027-03-16"), last_day) fails :too_late
  expect check_appeal(["walls"], ["pests"], last_day, last_day) fails :not_a_breach("walls")
}

test "the cap lifts only when every critical breach is overturned" {
  rubric = Rubric {
    items: [
      Item { code: "raw-meat", title: "Raw meat is below salad", points: 2, is_critical: true },
      Item { code: "pests", title: "No sign of pests", points: 3, is_critical: true },
      Item { code: "walls", title: "Walls are clean", points: 95, is_critical: false },
    ],
    thresholds: Thresholds { a: 90, b: 80, c: 70 },
    critical_cap: :c,
  }

  both: List<Code> = ["raw-meat", "pests"]
  case = Case { breaches: both, carried_over: [], contested: both }
  expect decide(rubric, case, ["pests"]).grade == :c
  expect decide(rubric, case, both).grade == :a
  expect decide(rubric, Case { ..case, contested: ["pests"] }, both) fails NotContested {
    item: "raw-meat",
  }

  expect carry_over(rubric, both, ["pests", "walls"]).items == ["pests"]
  expect carry_over(rubric, both, ["pests"]).outcome.grade == :c
  expect decide(rubric, Case { ..case, carried_over: ["pests"] }, ["raw-meat"]).grade == :a
}
