const items: List<Item> = [
  Item { code: "pests", title: "No sign of pests", points: 5, is_critical: true },
  Item { code: "floors", title: "Floors are clean", points: 5, is_critical: false },
]

fn passed(item: Code) -> Finding { Finding { item, passed: true } }
fn failed(item: Code) -> Finding { Finding { item, passed: false } }

test "a report may answer the items in any order" {
  findings = [failed("floors"), passed("pests")]
  check_complete(findings, items)
  expect breaches(findings) == ["floors"]
}

test "a report that doesn't fit the checklist is refused, with the item at fault" {
  expect check_complete([passed("floors")], items) fails :missing_item("pests")
  expect check_complete([passed("floors"), passed("rats")], items) fails :unknown_item("rats")
  expect check_complete(
    [passed("floors"), failed("pests"), passed("pests")],
    items,
  ) fails :repeated_item("pests")
}
