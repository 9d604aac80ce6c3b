// When an owner may appeal, and what a decision does to the grade.
import time { Date }
import ./grading { Code, Outcome, Rubric }

const days_to_appeal = 14

// The days count from the report and not the visit, so a late report costs the owner none of them.
pub fn last_day_to_appeal(recorded_on: Date) -> Date {
  claim result.day_number() == recorded_on.day_number() + 14

  recorded_on.plus_days(days_to_appeal) else panic("the clock is before the calendar's last year")
}

pub type Refusal = too_late | not_a_breach(Code)

pub fn check_appeal(contested: [Code], breaches: [Code], today: Date, last_day: Date) {
  claim succeeds == (today <= last_day and every code in contested { breaches.has(code) })

  if today > last_day { fail Refusal.too_late }
  for code in contested {
    if not breaches.has(code) { fail Refusal.not_a_breach(code) }
  }
}

pub data NotContested { item: Code }

// Grades the visit again by its own rubric, as if the overturned items had passed. So a supervisor
// decides findings and never picks a grade.
pub fn decide(rubric: Rubric, breaches: [Code], contested: [Code], overturned: [Code]) -> Outcome {
  claim succeeds == every code in overturned { contested.has(code) }
  claim if succeeds {
    result == rubric.assess(breaches.filter(code => not overturned.has(code)))
  }

  // The harms: an owner is punished for appealing, a rejected appeal changes something, or an
  // appeal about one item lifts the cap that another has earned.
  claim if rubric.assess(breaches) returns original {
    if succeeds {
      result.score >= original.score and result.grade.merit >= original.grade.merit
    }
  }

  claim if succeeds and overturned.is_empty() { result == rubric.assess(breaches) }
  claim every item in rubric.items {
    if succeeds and item.is_critical and breaches.has(item.code) and not overturned.has(item.code) {
      result.grade.merit <= rubric.critical_cap.merit
    }
  }

  for item in overturned {
    if not contested.has(item) { fail NotContested { item } }
  }

  rubric.assess(breaches.filter(code => not overturned.has(code)))
}
