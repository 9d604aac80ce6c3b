// Sends the server random visits, in any order of their days, with appeals, decisions, voids and
// replacements between them. Its answers have to match a plain model's, which shares no code
// with it.
import json { Json }
import keys
import random
import server/scenarios
import ./county {
  County, checklist_json, new_county, new_person, post_appeal, post_decision, refusal, result_of,
  skip_days, test_keys, with_server,
}

with scenarios
with Keys, keys.KeyChecks = test_keys()

// ## The model

data Item is Json { code: Text, title: Text = "An item", points: Int, is_critical: Bool }
data Thresholds is Json { a: Int, b: Int, c: Int }

data Version is Json {
  effective_from: Text,
  items: List<Item>,
  thresholds: Thresholds,
  critical_cap: Text,
}

fn date_of(day: Int) -> Text { "2027-03-0{day}" }

// `versions` are in the order that they start.
fn version_on(versions: [Version], day: Int) -> Version {
  versions.last_where(version => version.effective_from <= date_of(day))
    else panic("the first starts in 2026")
}

fn Version.is_critical(self, code: Str) -> Bool {
  @items.any(item => item.code == code and item.is_critical)
}

fn Version.graded(self, failed: [Text]) -> (Int, Text) {
  score = @items.filter(item => not failed.has(item.code)).sum(item => item.points)
  Thresholds { a, b, c } = @thresholds
  letter = if score < c { "F" } else if score < b { "C" } else if score < a { "B" } else { "A" }
  is_capped = failed.any(code => @is_critical(code)) and letter < @critical_cap
  (score, if is_capped { @critical_cap } else { letter })
}

data Visit {
  id: Int,
  kitchen: Int,
  inspector: Int,
  day: Int,  // of March
  version: Version,
  failed: List<Text>,
  overturned: List<Text> = [],
  carried_over: List<Text> = [],
  is_appealed: Bool = false,
  is_void: Bool = false,
  is_filed_today: Bool = true,
  replaces: Int? = none,
  is_barred: Bool = false,  // When it was sent, it followed its inspector's poor result.
}

// The rules below know nothing of void reports, and are given just the others.
fn not_void(visits: [Visit]) -> List<Visit> { visits.filter(visit => not visit.is_void) }

fn replacement_id(visits: [Visit], replaced: Visit) -> Int? {
  visits.first_where(visit => visit.replaces == some(replaced.id))?.id
}

fn may_replace(visits: [Visit], new: Visit, replaced: Visit) -> Bool {
  replaced.is_void
    and replacement_id(visits, replaced) is none
    and (new.inspector, new.kitchen) == (replaced.inspector, replaced.kitchen)
}

// What was overturned on the reports that it replaces, as far back as they have its date.
fn overturned_before(visits: [Visit], visit: Visit) -> List<Text> {
  replaced = visits.first_where(other => some(other.id) == visit.replaces) else return []
  if replaced.day != visit.day { return [] }
  replaced.overturned + overturned_before(visits, replaced)
}

// Returns none if that inspector may void it.
fn Visit.void_refusal(self, inspector: Int) -> Str? {
  if inspector != @inspector { return "403 not_your_report" }
  if @is_void { return "409 report_void" }
  if not @is_filed_today { return "409 too_late" }
  if @is_appealed { return "409 already_appealed" }
  if @was_poor() { "409 poor_result" } else { none }
}

fn Visit.standing(self) -> List<Text> {
  @failed.filter(item => not @overturned.has(item) and not @carried_over.has(item))
}

fn Visit.result(self) -> Text {
  (score, letter) = @version.graded(@standing())
  "{score} {letter}"
}

fn Visit.was_poor(self) -> Bool {
  @version.graded(@failed).1 >= "C" or @failed.any(item => @version.is_critical(item))
}

// In `visits`, those of one kitchen and day are earliest first, and each sort keeps them so.
fn consecutive(visits: [Visit]) -> List<(Visit, Visit)> {
  sorted = visits.sorted_by(visit => (visit.kitchen, visit.day))
  var pairs = List<(Visit, Visit)>()
  for at in 1..sorted.size {
    if sorted[at - 1].kitchen == sorted[at].kitchen { pairs.push((sorted[at - 1], sorted[at])) }
  }

  pairs
}

// The kitchen's visits, earliest first.
fn history(visits: [Visit], kitchen: Int) -> List<Visit> {
  visits.filter(visit => visit.kitchen == kitchen).sorted_by(visit => visit.day)
}

fn visits_after(visits: [Visit], first: Visit) -> List<Visit> {
  all = history(visits, first.kitchen)
  at = all.find_where(visit => visit.id == first.id) else panic("it's one of them")
  copy all[at + 1..]
}

fn reinspection_id(visits: [Visit], first: Visit) -> Int? {
  if not first.was_poor() { return none }
  visits_after(visits, first).first_where(next => next.inspector != first.inspector)?.id
}

fn is_due(visits: [Visit], visit: Visit) -> Bool {
  visit.was_poor() and reinspection_id(visits, visit) is none
}

fn follows_own_poor_result(visits: [Visit], new: Visit) -> Bool {
  for poor in visits.filter(visit => visit.was_poor() and visit.inspector == new.inspector) {
    for next in visits_after(visits, poor) {
      if next.inspector != new.inspector { break }
      if next.id == new.id { return true }
    }
  }

  false
}

// Whether the day's other visits are all on the side of `new` that its `same_day` gives.
fn is_where_it_says(visits: [Visit], new: Visit, same_day: Str?) -> Bool {
  day = history(visits, new.kitchen).filter(visit => visit.day == new.day)
  match same_day else return true {
    "before" => day.first()?.id == some(new.id)
    else => day.last()?.id == some(new.id)
  }
}

fn kitchen_grade(visits: [Visit], kitchen: Int) -> Text? {
  all = history(visits, kitchen)
  counted = all.filter(visit => is_due(visits, visit)) + all.last_items(1)
  counted.map(visit => visit.version.graded(visit.standing()).1).max()
}

data Repeat is Json {
  item: Text,
  earlier_inspection_id: Int,
  earlier_inspector_id: Int,
  later_inspection_id: Int,
  later_inspector_id: Int,
}

fn repeats(visits: [Visit]) -> List<Repeat> {
  consecutive(visits).flat_map(((first, next)) => {
    first.standing()
      .filter(item => next.standing().has(item))
      .filter(item => first.version.is_critical(item) and next.version.is_critical(item))
      .map(item => Repeat {
        item,
        earlier_inspection_id: first.id,
        earlier_inspector_id: first.inspector,
        later_inspection_id: next.id,
        later_inspector_id: next.inspector,
      })
  })
}

// ## The versions

// It has the first version's items, and grades them differently.
fn second_version() -> Version {
  text = checklist_json("2027-03-04")
    .replace(`"critical_cap":"C"`, `"critical_cap":"B"`)
    .replace(`"a":90,"b":80`, `"a":95,"b":84`)
    .replace(`5,"is_critical":true`, `5,"is_critical":false`)
  json.decode<Version>(text)
}

// It has four or five items, in any order, and its thresholds are close to a perfect score. Two
// items are critical wherever they appear, so that repeats across versions are common.
fn random_version(edit rng: random.Rng, day: Int) -> Version {
  var codes: List<Text> = ["raw-meat", "pests", "floor", "rest", "hands"], items = List<Item>()
  rng.shuffle(edit codes)
  for code in codes[..4 + rng.below(2)] {
    is_critical = code == "pests" or code == "hands" or rng.below(2) == 0
    items.push(Item { code, points: 4 + rng.below(6), is_critical })
  }

  a = items.sum(item => item.points) - rng.below(4)
  b = a - 1 - rng.below(4)
  Version {
    effective_from: date_of(day),
    items,
    thresholds: Thresholds { a, b, c: b - 1 - rng.below(4) },
    critical_cap: ["B", "C", "F"][rng.below(3)],
  }
}

// ## The comparison

fn some_of(edit rng: random.Rng, items: [Text]) -> List<Text> {
  var chosen = List<Text>()
  for item in items {
    if rng.below(2) == 0 { chosen.push(item) }
  }

  chosen
}

fn random_visit(
  edit rng: random.Rng,
  kitchen: Int,
  inspector: Int,
  day: Int,
  versions: [Version],
) -> Visit {
  version = version_on(versions, day)

  // An item that's worth most of the points is seldom failed, or half of the grades would be F.
  var failed = List<Text>()
  for item in version.items {
    if rng.below(if item.points > 50 { 8 } else { 2 }) == 0 { failed.push(item.code) }
  }

  // Under some versions almost any failure is poor, and a run needs reports that aren't.
  if rng.below(8) == 0 { failed.clear() }
  Visit { id: 0, kitchen, inspector, day, version, failed }
}

fn report_visit(
  edit rng: random.Rng,
  here: County,
  by: county.Person,
  versions: [Version],
  edit visits: List<Visit>,
  replaced: Visit? = none,
) {
  var day = 1 + rng.below(6)
  if replaced is some(earlier) and rng.below(3) > 0 { day = earlier.day }
  var visit = random_visit(edit rng, here.kitchen, by.id, day, versions)
  visit.replaces = replaced?.id
  won = overturned_before(visits, visit)
  visit.carried_over = visit.failed.filter(item => won.has(item))
  var order = visit.version.items.map(item => item.code[..])
  rng.shuffle(edit order)

  same_day: Str? =
    [none, some("before"), some("before"), some("after"), some("after")][rng.below(5)]
  failed = visit.failed.map(item => item[..])
  anyway: Str? = [none, some("false"), some("true"), some("true")][rng.below(4)]
  reply = here.inspect(by, date_of(visit.day), failed, order, same_day, visit.replaces, anyway)

  inherited = visits.find_where(other => some(other.id) == visit.replaces and other.day == day)
  at = inherited.map(place => place + 1)
    else if same_day is some("before") { 0 } else { visits.size }
  counted = not_void(visits[..at] + [visit] + visits[at..])
  shares_day = visits.any(other => other.kitchen == visit.kitchen and other.day == visit.day)
  visit.is_barred = inherited is none and follows_own_poor_result(counted, visit)
  if replaced is some(earlier) and not may_replace(visits, visit, earlier) {
    expect refusal(reply) == "409 not_replaceable"
  } else if not is_where_it_says(counted, visit, same_day) {
    expect refusal(reply) == "409 same_day_conflict"
  } else if inherited is none and shares_day and same_day is none {
    expect refusal(reply) == "409 same_day_visit"
  } else if visit.is_barred and not (visit.was_poor() and anyway is some("true")) {
    expect refusal(reply) == "409 same_inspector"
    expect reply.contains("record_anyway") == visit.was_poor()
  } else {
    expect reply.status() == 201
    visits.insert(at, Visit { ..visit, id: reply.int_at("id") })
  }
}

fn appeal_visit(edit rng: random.Rng, here: County, edit visit: Visit) {
  contested = some_of(edit rng, visit.failed)
  if visit.is_appealed or contested.is_empty() { return }
  reply = post_appeal(here.olga, visit.id, contested)
  if visit.is_void {
    expect refusal(reply) == "409 report_void"
    return
  }

  expect reply.status() == 201
  visit.is_appealed = true
  visit.overturned = some_of(edit rng, contested)
  expect post_decision(here.sue, visit.id, visit.overturned).status() == 201
}

fn void_visit(here: County, edit visit: Visit) {
  expect county.post_void(here.sue, visit.id).status() == if visit.is_void { 409 } else { 201 }
  visit.is_void = true
}

// Returns whether it was accepted.
fn take_back(by: county.Person, edit visit: Visit) -> Bool {
  reply = county.post_void(by, visit.id)
  if visit.void_refusal(by.id) is some(expected) {
    expect refusal(reply) == expected
    return false
  }

  expect reply.status() == 201 and reply.int_at("void.voided_by") == by.id
  visit.is_void = true
  true
}

data Voided is Json { inspection_id: Int }

fn id_json(id: Int?) -> Text { id.map(number => "{number}") else "null" }

fn expect_agreement(here: County, reports: [Visit]) {
  visits = not_void(reports)
  for visit in reports {
    shown = here.olga.client.get("/inspections/{visit.id}")
    expect result_of(shown) == visit.result()
    is_breached = visit.standing().any(item => visit.version.is_critical(item))
    expect shown.json_at("has_critical_breach") == "{is_breached}"
    expect (shown.int_at("original_score"), shown.text_at("original_grade"))
      == visit.version.graded(visit.failed)
    expect json.decode<List<Text>>(shown.json_at("carried_over")).sorted()
      == visit.carried_over.sorted()

    settled = history(visits, visit.kitchen)
      .last_where(poor => reinspection_id(visits, poor) == some(visit.id))
    expect shown.json_at("reinspection_of") == id_json(settled?.id)
    expect shown.json_at("needs_reinspection") == "{not visit.is_void and is_due(visits, visit)}"
    expect shown.json_at("is_void") == "{visit.is_void}"
    expect shown.json_at("replaces") == id_json(visit.replaces)
    expect shown.json_at("replaced_by") == id_json(replacement_id(reports, visit))
  }

  due = county.listed_ids(here.sue, "/reinspections-due")
  for kitchen in Set.of(reports.map(visit => visit.kitchen)) {
    grade = here.olga.client.get("/premises/{kitchen}").json_at("grade")
    expect grade == (kitchen_grade(visits, kitchen).map(letter => json.quote(letter)) else "null")

    all = history(reports, kitchen)
    ids = all.map(visit => visit.id)
    expect county.listed_ids(here.olga, "/premises/{kitchen}/inspections") == ids.reversed()
    expect due.filter(id => ids.has(id))
      == not_void(all).filter(visit => is_due(visits, visit)).map(visit => visit.id)
  }

  voided = here.sue.client.get("/reports/voided-inspections").json_at("items")
  expect json.decode<List<Voided>>(voided).map(row => row.inspection_id).sorted()
    == reports.filter(visit => visit.is_void).map(visit => visit.id).sorted()

  reported = here.sue.client.get("/reports/repeat-critical-failures").json_at("items")
  expect in_order(json.decode<List<Repeat>>(reported)) == in_order(repeats(visits))
}

fn in_order(rows: [Repeat]) -> List<Repeat> {
  rows.sorted_by(row => (row.later_inspection_id, row.item[..]))
}

// `revisions` follow the county's first version. It sends at least 40 reports, and goes on until it
// has compared a history that `is_wanted` and has a report that was recorded anyway. Then it voids
// and replaces some of them.
fn compare_with_model(edit rng: random.Rng, revisions: [Version], is_wanted: fn([Visit]) -> Bool) {
  here = new_county()
  kitchens = [copy here, here.next_door()]
  inspectors = [here.ida, here.jon, new_person("Kim", "inspector")]
  versions = [json.decode<Version>(checklist_json("2026-01-01"))] + revisions

  // The last to start is published first, so that their ids don't give their order.
  for revision in reverse revisions {
    expect here.sue.client.post("/checklists", json.encode(revision)).status() == 201
  }

  skip_days(6)

  var visits = List<Visit>()
  for step in 1..=100 {
    report_visit(edit rng, kitchens[rng.below(2)], inspectors[rng.below(3)], versions, edit visits)
    if step % 3 == 0 {
      appeal_visit(edit rng, here, edit visits[rng.below(visits.size)])
    }

    if step % 20 != 0 { continue }
    expect_agreement(here, visits)
    if step >= 40 and visits.any(visit => visit.is_barred) and is_wanted(visits) {
      // The run is only worth having if it met both a refusal and a repeat.
      expect visits.size < step and not repeats(visits).is_empty()
      return compare_after_voids(edit rng, here, inspectors, versions, edit visits)
    }
  }

  panic("the run never met the history that it was for")
}

// Most tries are by the report's own inspector.
fn random_sender(edit rng: random.Rng, inspectors: [county.Person], visit: Visit) -> county.Person {
  own = inspectors.find_where(person => person.id == visit.inspector) else panic("it's theirs")
  inspectors[if rng.below(5) == 0 { rng.below(3) } else { own }]
}

fn compare_after_voids(
  edit rng: random.Rng,
  here: County,
  inspectors: [county.Person],
  versions: [Version],
  edit visits: List<Visit>,
) {
  var taken_back = 0
  for step in 1..=30 {
    if step == 21 {
      skip_days(1)
      for edit visit in visits { visit.is_filed_today = false }
    }

    // Few reports may be taken back, so every other try is at one that may.
    var at = rng.below(visits.size)
    if step % 2 == 0 {
      at = visits.find_last_where(visit => visit.void_refusal(visit.inspector) is none) else at
    }

    sender = random_sender(edit rng, inspectors, visits[at])
    if take_back(sender, edit visits[at]) { taken_back += 1 }
    void_visit(here, edit visits[rng.below(visits.size)])

    // Most replacements are of a void report and by its inspector, so that they're accepted.
    candidates = if rng.below(8) == 0 { copy visits } else { visits.filter(visit => visit.is_void) }
    replaced = candidates[rng.below(candidates.size)]
    by = random_sender(edit rng, inspectors, replaced)
    there = County { ..here, kitchen: replaced.kitchen }
    report_visit(edit rng, there, by, versions, edit visits, replaced)

    if step % 3 == 0 {
      report_visit(edit rng, there, inspectors[rng.below(3)], versions, edit visits)
      appeal_visit(edit rng, here, edit visits[rng.below(visits.size)])
    }

    if step % 10 == 0 { expect_agreement(here, visits) }
  }

  expect visits.count(visit => visit.replaces is not none) >= 5 and taken_back > 0
}

fn has_repeat_across_days(visits: [Visit]) -> Bool {
  consecutive(visits).any(((first, next)) => {
    first.day != next.day and not repeats([first, next]).is_empty()
  })
}

test "grades, re-inspections and repeat failures agree with a plain model" {
  set_time_limit(5m)
  with_server(() => {
    var rng = random.new(each(1, 2, 3, 4, 5, 6))
    compare_with_model(edit rng, [second_version()], _ => true)
  })
}

test "they still agree when each day's version adds, drops, moves and reweights items" {
  set_time_limit(5m)
  with_server(() => {
    var rng = random.new(each(1, 2, 3, 4, 5, 6)), revisions = List<Version>()
    for day in 2..=6 { revisions.push(random_version(edit rng, day)) }
    compare_with_model(edit rng, revisions, has_repeat_across_days)
  })
}

// Whether it keeps an item that the report which it replaces didn't even fail.
fn carries_past_a_gap(visits: [Visit], visit: Visit) -> Bool {
  replaced = visits.first_where(other => some(other.id) == visit.replaces) else return false
  visit.carried_over.any(item => not replaced.failed.has(item))
}

test "they still agree when a few reports are appealed, voided and replaced again and again" {
  set_time_limit(5m)
  with_server(() => {
    var rng = random.new(each(1, 2, 3)), visits = List<Visit>()
    here = new_county()
    inspectors = [here.ida, here.jon, new_person("Kim", "inspector")]
    versions = [json.decode<Version>(checklist_json("2026-01-01")), second_version()]
    expect here.sue.client.post("/checklists", json.encode(versions[1])).status() == 201
    skip_days(6)

    // Each inspector has one chain of reports, and only its last is ever appealed or replaced.
    for step in 1..=200 {
      by = inspectors[rng.below(3)]
      last = visits.find_where(visit => {
        visit.inspector == by.id and replacement_id(visits, visit) is none
      })

      if last is some(at) {
        appeal_visit(edit rng, here, edit visits[at])
        void_visit(here, edit visits[at])
      }

      replaced = last.map(at => copy visits[at])
      report_visit(edit rng, here, by, versions, edit visits, replaced)

      if step % 20 != 0 { continue }
      expect_agreement(here, visits)
      if step >= 60
          and visits.any(visit => carries_past_a_gap(visits, visit))
          and visits.any(visit => visit.is_appealed and not visit.carried_over.is_empty()) {
        return
      }
    }

    panic("the run never met the history that it was for")
  })
}
