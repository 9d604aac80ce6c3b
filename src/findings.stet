// What an inspector reports on each item of a checklist.
import json { Json }
import sql { Row }
import ./grading { Code, Item }
import ./inputs { Prose }

pub data Finding is Json, Row { item: Code, passed: Bool, note: Prose? = none }

pub type Mismatch = unknown_item(Code) | missing_item(Code) | repeated_item(Code)

// A report has to answer each item exactly once. Otherwise leaving out a critical item would pass
// it, and so would reporting on another version's items.
pub fn check_complete(findings: [Finding], items: [Item]) {
  claim succeeds
    == ((every finding in findings { items.any(item => item.code == finding.item) })
      and every item in items { findings.count(finding => finding.item == item.code) == 1 })

  for finding in findings {
    if not items.any(item => item.code == finding.item) { fail Mismatch.unknown_item(finding.item) }
  }

  for item in items {
    answers = findings.count(finding => finding.item == item.code)
    if answers == 0 { fail Mismatch.missing_item(item.code) }
    if answers > 1 { fail Mismatch.repeated_item(item.code) }
  }
}

pub fn breaches(findings: [Finding]) -> List<Code> {
  claim every finding in findings {
    if not finding.passed { result.has(finding.item) }
  }

  claim every code in result {
    findings.any(finding => finding.item == code and not finding.passed)
  }

  findings.filter(finding => not finding.passed).map(finding => finding.item)
}
