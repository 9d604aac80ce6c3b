// What an inspector is told when a report is refused, in the order that it's checked.
import error
import ./day_order
import ./findings { Mismatch }
import ./inputs

pub fn future_visit() -> error.Error {
  error.bad_request("That day hasn't come yet.", code: "future_visit")
}

pub fn no_checklist() -> error.Error {
  error.conflict("No checklist was in force on that day.", code: "no_checklist")
}

pub fn mismatch(found: Mismatch) -> error.Error {
  match found {
    :unknown_item(item) =>
      inputs.wrong_item(item, "isn't on that day's checklist", code: "unknown_item")
    :missing_item(item) => inputs.wrong_item(item, "needs a finding", code: "missing_item")
    :repeated_item(item) => inputs.wrong_item(item, "has several findings", code: "repeated_item")
  }
}

pub fn not_replaceable() -> error.Error {
  error.conflict(
    "You can only replace a void report of your own at that kitchen, and only once.",
    code: "not_replaceable",
  )
}

pub fn order(refusal: day_order.Refusal) -> error.Error {
  match refusal {
    :same_day_needed => error.conflict(
      "That kitchen already has a visit on that day, so set same_day to before or after.",
      code: "same_day_visit",
    )
    :same_day_conflict => error.conflict(
      "That same_day doesn't fit the void report's place in its day. Leave out same_day to keep that place, or leave out replaces to go elsewhere.",
      code: "same_day_conflict",
    )
  }
}

pub fn same_inspector(is_poor: Bool) -> error.Error {
  rule: error.Sentence = "You gave the last poor result, so another inspector has to re-inspect."
  reason: error.Sentence = if is_poor {
    "{rule} To record this poor result too, set record_anyway to true."
  } else {
    rule
  }

  error.conflict(reason, code: "same_inspector")
}
