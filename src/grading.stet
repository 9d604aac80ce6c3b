// How a checklist turns a visit's breaches into a grade. A breach is an item that was failed.
import json { Json }
import sql { Row }
import ./inputs { Prose }

pub table Grade | merit: Int {
  a             | 3
  b             | 2
  c             | 1
  f             | 0
}

pub Grade is Json {
  a as "A"
  b as "B"
  c as "C"
  f as "F"
}

pub Grade is Row {
  a as "A"
  b as "B"
  c as "C"
  f as "F"
}

// Items of different versions are the same item if they have the same code. So a code has only one
// spelling.
pub type Code = Text where is_code(it), "must have 1 to 40 of a-z, 0-9, - and _"

fn is_code(text: Str) -> Bool {
  1 <= text.size <= 40 and text.bytes.all(byte => byte is 'a'..='z' | '0'..='9' | '-' | '_')
}

pub type Points = Int where 0 <= it <= 1_000_000
pub data Item is Json, Row { code: Code, title: Prose, points: Points, is_critical: Bool }

// The least score that earns each grade. Any lower is an F.
pub data Thresholds is Json { a: Int, b: Int, c: Int }
  where @a > @b > @c > 0, "must have a > b > c > 0"

pub Thresholds is Row {
  a as "least_for_a"
  b as "least_for_b"
  c as "least_for_c"
}

// The best grade that a kitchen with a critical breach can get.
pub type Cap = Grade where it != :a, "must be B, C or F"

// What one version of the checklist asks, and how it grades.
pub data Rubric { items: List<Item>, thresholds: Thresholds, critical_cap: Cap }

pub data Outcome is Json, Row { score: Int, grade: Grade, has_critical_breach: Bool }

// The database's column `is_poor` says the same of a saved report.
pub fn Outcome.is_poor(self) -> Bool { @has_critical_breach or @grade is :c | :f }

pub fn Rubric.assess(self, breaches: [Code]) -> Outcome {
  claim result.score == @items.sum(item => if breaches.has(item.code) { 0 } else { item.points })
  claim result.has_critical_breach
    == any item in @items { item.is_critical and breaches.has(item.code) }

  // A critical breach holds the grade to the cap, however good the score, and never raises it.
  spec earned = merit_earned(@thresholds, result.score)
  claim result.grade.merit
    == if result.has_critical_breach { min(earned, @critical_cap.merit) } else { earned }

  // The harm: diners see an A on a kitchen that could poison them.
  claim every item in @items {
    if item.is_critical and breaches.has(item.code) { result.grade != :a }
  }

  score = @items.sum(item => if breaches.has(item.code) { 0 } else { item.points })
  has_critical_breach = @items.any(item => item.is_critical and breaches.has(item.code))
  by_score = @thresholds.grade_for(score)
  is_capped = has_critical_breach and by_score.merit > @critical_cap.merit
  Outcome { score, grade: if is_capped { @critical_cap } else { by_score }, has_critical_breach }
}

// Each threshold that a score reaches is one step up from F.
spec fn merit_earned(thresholds: Thresholds, score: Int) -> Int {
  [thresholds.a, thresholds.b, thresholds.c].count(least => score >= least)
}

fn Thresholds.grade_for(self, score: Int) -> Grade {
  if score >= @a { :a } else if score >= @b { :b } else if score >= @c { :c } else { :f }
}
