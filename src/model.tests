// Sends the server random visits, in any order of their days, with appeals and decisions between
// them. Its answers have to match a plain model's, which shares no code with it.
import json { Json }
import keys
import random
import server/scenarios
import ./county {
  County, checklist_json, new_county, new_kitchen, new_person, post_appeal, post_decision,
  result_of, skip_days, test_keys, with_server,
}

with scenarios
with Keys, keys.KeyChecks = test_keys()

// ## The model

data Visit {
  id: Int,
  kitchen: Int,
  inspector: Int,
  day: Int,  // of March
  failed: List<Text>,
  overturned: List<Text> = [],
  is_appealed: Bool = false,
}

// This comes into force on March 4, and the functions below say the same in their own way.
fn second_version() -> Text {
  checklist_json("2027-03-04")
    .replace(`"critical_cap":"C"`, `"critical_cap":"B"`)
    .replace(`"a":90,"b":80`, `"a":97,"b":84`)
    .replace(`2,"is_critical":true`, `2,"is_critical":false`)
}

fn is_critical(item: Str, day: Int) -> Bool { item == "pests" or (item == "raw-meat" and day < 4) }

fn graded(failed: [Text], day: Int) -> (Int, Text) {
  score = 100 - failed.sum(item => match item {
    "raw-meat" => 2
    "pests" => 3
    "floors" => 15
    else => 80
  })

  (a, b, cap) = if day < 4 { (90, 80, "C") } else { (97, 84, "B") }
  letter = if score < 70 { "F" } else if score < b { "C" } else if score < a { "B" } else { "A" }
  (score, if failed.any(item => is_critical(item, day)) and letter < cap { cap } else { letter })
}

fn Visit.standing(self) -> List<Text> { @failed.filter(item => not @overturned.has(item)) }

fn Visit.result(self) -> Text {
  (score, letter) = graded(@standing(), @day)
  "{score} {letter}"
}

fn Visit.was_poor(self) -> Bool {
  graded(@failed, @day).1 >= "C" or @failed.any(item => is_critical(item, @day))
}

// `visits` are in the order that they were reported, which the sort keeps for those of one day.
fn consecutive(visits: [Visit]) -> List<(Visit, Visit)> {
  sorted = visits.sorted_by(visit => (visit.kitchen, visit.day))
  var pairs = List<(Visit, Visit)>()
  for at in 1..sorted.size {
    if sorted[at - 1].kitchen == sorted[at].kitchen { pairs.push((sorted[at - 1], sorted[at])) }
  }

  pairs
}

fn is_independent(visits: [Visit]) -> Bool {
  consecutive(visits)
    .all(((first, next)) => not first.was_poor() or first.inspector != next.inspector)
}

data Repeat is Json {
  item: Text,
  earlier_inspection_id: Int,
  earlier_inspector_id: Int,
  later_inspection_id: Int,
  later_inspector_id: Int,
}

fn repeats(visits: [Visit]) -> List<Repeat> {
  consecutive(visits).flat_map(((first, next)) => {
    first.standing()
      .filter(item => next.standing().has(item))
      .filter(item => is_critical(item, first.day) and is_critical(item, next.day))
      .map(item => Repeat {
        item,
        earlier_inspection_id: first.id,
        earlier_inspector_id: first.inspector,
        later_inspection_id: next.id,
        later_inspector_id: next.inspector,
      })
  })
}

// ## The comparison

fn some_of(edit rng: random.Rng, items: [Text]) -> List<Text> {
  var chosen = List<Text>()
  for item in items {
    if rng.below(2) == 0 { chosen.push(item) }
  }

  chosen
}

fn report_visit(edit rng: random.Rng, here: County, by: county.Person, edit visits: List<Visit>) {
  var failed = some_of(edit rng, ["raw-meat", "pests", "floors"])
  if rng.below(8) == 0 { failed.push("walls") }
  visit = Visit { id: 0, kitchen: here.kitchen, inspector: by.id, day: 1 + rng.below(6), failed }

  reply = here.inspect(by, "2027-03-0{visit.day}", visit.failed.map(item => item[..]))
  expect reply.status() == if is_independent(visits + [visit]) { 201 } else { 409 }
  if reply.status() == 201 { visits.push(Visit { ..visit, id: reply.int_at("id") }) }
}

fn appeal_visit(edit rng: random.Rng, here: County, edit visit: Visit) {
  contested = some_of(edit rng, visit.failed)
  if visit.is_appealed or contested.is_empty() { return }
  expect post_appeal(here.olga, visit.id, contested).status() == 201
  visit.is_appealed = true
  visit.overturned = some_of(edit rng, contested)
  expect post_decision(here.sue, visit.id, visit.overturned).status() == 201
}

fn expect_agreement(here: County, visits: [Visit]) {
  pairs = consecutive(visits)
  for visit in visits {
    shown = here.olga.client.get("/inspections/{visit.id}")
    expect result_of(shown) == visit.result()
    expect shown.text_at("original_grade") == graded(visit.failed, visit.day).1

    poor_before = pairs.first_where(((first, next)) => next.id == visit.id and first.was_poor())
    expect shown.json_at("reinspection_of") == (poor_before.map(pair => "{pair.0.id}") else "null")
    is_latest = not pairs.any(pair => pair.0.id == visit.id)
    expect shown.json_at("needs_reinspection") == "{is_latest and visit.was_poor()}"
  }

  reported = here.sue.client.get("/reports/repeat-critical-failures").json_at("items")
  expect in_order(json.decode<List<Repeat>>(reported)) == in_order(repeats(visits))
}

fn in_order(rows: [Repeat]) -> List<Repeat> {
  rows.sorted_by(row => (row.later_inspection_id, row.item[..]))
}

test "grades, re-inspections and repeat failures agree with a plain model" {
  set_time_limit(5m)
  with_server(() => {
    var rng = random.new(each(1, 2, 3, 4, 5, 6)), visits = List<Visit>()
    here = new_county()
    kitchens = [
      copy here,
      County { ..here, kitchen: new_kitchen(here.sue, "Next door", here.olga) },
    ]
    inspectors = [here.ida, here.jon, new_person("Kim", "inspector")]
    expect here.sue.client.post("/checklists", second_version()).status() == 201
    skip_days(6)

    for step in 1..=40 {
      report_visit(edit rng, kitchens[rng.below(2)], inspectors[rng.below(3)], edit visits)
      if step % 3 == 0 {
        appeal_visit(edit rng, here, edit visits[rng.below(visits.size)])
      }

      if step % 20 == 0 { expect_agreement(here, visits) }
    }

    // The run is only worth having if it met both a refusal and a repeat.
    expect visits.size < 40 and not repeats(visits).is_empty()
  })
}
