fn rubric_capped_at(critical_cap: Cap) -> Rubric {
  Rubric {
    items: [
      Item { code: "raw-meat", title: "Raw meat is below salad", points: 1, is_critical: true },
      Item { code: "lights", title: "Lights are shielded", points: 10, is_critical: false },
      Item { code: "floors", title: "Floors are clean", points: 20, is_critical: false },
      Item { code: "walls", title: "Walls are clean", points: 69, is_critical: false },
    ],
    thresholds: Thresholds { a: 90, b: 80, c: 70 },
    critical_cap,
  }
}

test "a score that equals a threshold earns its grade" {
  rubric = rubric_capped_at(:c)
  expect rubric.assess([]) == Outcome { score: 100, grade: :a, has_critical_breach: false }
  expect rubric.assess(["lights"]).grade == :a
  expect rubric.assess(["floors"]).grade == :b
  expect rubric.assess(["floors", "lights"]).grade == :c
  expect rubric.assess(["walls"]).grade == :f
}

test "a critical breach holds a near-perfect score to the cap" {
  cap: Cap = each(Grade.b, Grade.c, Grade.f)
  expect rubric_capped_at(cap).assess(["raw-meat"])
    == Outcome { score: 99, grade: cap, has_critical_breach: true }
}

test "the cap never lifts a worse grade" {
  expect rubric_capped_at(:b).assess(["raw-meat", "floors"]).grade == :c
  expect rubric_capped_at(:b).assess(["raw-meat", "floors", "lights"]).grade == :f
}

expect is_code("raw-meat_2")
expect not is_code(each("", "Raw-meat", "raw meat", "é"))
