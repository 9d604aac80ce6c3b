// When an owner may appeal, and what a decision does to the grade of a report or its replacement.
import time { Date }
import ./grading { Code, Outcome, Rubric }

const days_to_appeal = 14

// The days count from the report and not the visit, so a late report costs the owner none of them.
pub fn last_day_to_appeal(recorded_on: Date) -> Date {
  claim result.day_number() == recorded_on.day_number() + 14

  recorded_on.plus_days(days_to_appeal) else panic("the clock is before the calendar's last year")
}

pub type Refusal = too_late | not_a_breach(Code)

pub fn check_appeal(contested: [Code], breaches: [Code], today: Date, last_day: Date) {
  claim succeeds == (today <= last_day and every code in contested { breaches.has(code) })

  if today > last_day { fail Refusal.too_late }
  for code in contested {
    if not breaches.has(code) { fail Refusal.not_a_breach(code) }
  }
}

pub data NotContested { item: Code }

// What a supervisor has to decide on.
pub data Case {
  breaches: List<Code>,      // The items that the report failed.
  carried_over: List<Code>,  // Those that were overturned before it was filed.
  contested: List<Code>,     // Those that the appeal names.
}

// Grades the visit again by its own rubric, as if the overturned items had passed, along with those
// that were carried over. So a supervisor decides findings and never picks a grade.
pub fn decide(rubric: Rubric, case: Case, overturned: [Code]) -> Outcome {
  spec standing = case.breaches.filter(code => not case.carried_over.has(code))
  claim succeeds == every code in overturned { case.contested.has(code) }
  claim if succeeds {
    result == rubric.assess(standing.filter(code => not overturned.has(code)))
  }

  // The harms: an owner is punished for appealing, a rejected appeal changes something, or an
  // appeal about one item lifts the cap that another has earned.
  claim if rubric.assess(standing) returns before {
    if succeeds {
      result.score >= before.score and result.grade.merit >= before.grade.merit
    }
  }

  claim if succeeds and overturned.is_empty() { result == rubric.assess(standing) }
  claim every item in rubric.items {
    if succeeds and item.is_critical and standing.has(item.code) and not overturned.has(item.code) {
      result.grade.merit <= rubric.critical_cap.merit
    }
  }

  for item in overturned {
    if not case.contested.has(item) { fail NotContested { item } }
  }

  rubric.assess(without(without(case.breaches, case.carried_over), overturned))
}

fn without(breaches: [Code], overturned: [Code]) -> List<Code> {
  breaches.filter(code => not overturned.has(code))
}

// A report's breaches that were overturned before it was filed, and its result with those passed.
pub data CarryOver { items: List<Code>, outcome: Outcome }

// `overturned` has what the owner won on the visit's earlier reports.
pub fn carry_over(rubric: Rubric, breaches: [Code], overturned: [Code]) -> CarryOver {
  claim every code: Code {
    result.items.has(code) == (breaches.has(code) and overturned.has(code))
  }

  claim result.outcome == rubric.assess(breaches.filter(code => not overturned.has(code)))

  // The harms: an item that the owner won costs them points or caps their grade again, or their
  // win lifts the cap that another item has earned.
  claim result.outcome.score
    == rubric.items.sum(item => if overturned.has(item.code) or not breaches.has(item.code) {
      item.points
    } else {
      0
    })

  claim result.outcome.has_critical_breach == any item in rubric.items {
    item.is_critical and breaches.has(item.code) and not overturned.has(item.code)
  }

  CarryOver {
    items: breaches.filter(code => overturned.has(code)),
    outcome: rubric.assess(without(breaches, overturned)),
  }
}
