// Corrects the owners of kitchens at random, between visits, appeals, decisions and voids. Whoever
// a kitchen is registered to has to see all of its results, and no other owner any.
import json { Json }
import keys
import random
import server/scenarios
import ./county {
  County, Person, due, listed_ids, new_kitchen, new_person, post_appeal, post_decision, post_owner,
  post_void, refusal, saved_id, test_keys, with_county,
}

with scenarios
with Keys, keys.KeyChecks = test_keys()

data Filed { id: Int, kitchen: Int, is_appealed: Bool = false, is_void: Bool = false }
data Listed is Json { inspection_id: Int }

// `owner_of` has each kitchen's owner, by their ids.
fn expect_only_their_own(sue: Person, owner: Person, owner_of: Map<Int, Int>, reports: [Filed]) {
  expect listed_ids(owner, "/premises") == owner_of.keys().filter(id => owner_of[id] == owner.id)
  for id, owner_id in owner_of {
    paths = ["/premises/{id}", "/premises/{id}/inspections"]
      + reports.filter(filed => filed.kitchen == id).map(filed => "/inspections/{filed.id}")
    for path in paths {
      reply = owner.client.get(path)
      expect reply.status() == if owner_id == owner.id { 200 } else { 404 }
      if owner_id == owner.id { expect reply.body == sue.client.get(path).body }
    }
  }

  theirs = reports.filter(filed => owner_of[filed.kitchen] == owner.id)
  expect due(owner) == due(sue).filter(id => theirs.any(filed => filed.id == id))
  appeals = json.decode<List<Listed>>(owner.client.get("/appeals").json_at("items"))
  expect appeals.map(appeal => appeal.inspection_id).sorted()
    == theirs.filter(filed => filed.is_appealed).map(filed => filed.id)
}

// Every result, grade, deadline and re-inspection of the kitchen's.
fn results_of(sue: Person, id: Int) -> List<Text> {
  [
    sue.client.get("/premises/{id}").json_at("grade"),
    sue.client.get("/premises/{id}/inspections").json_at("items"),
  ]
}

test "only a kitchen's owner, as now registered, sees or appeals its results" {
  set_time_limit(5m)
  with_county(here => {
    var rng = random.new(each(1, 2, 3))
    owners = [here.olga, new_person("Omar", "owner"), new_person("Oona", "owner")]
    var owner_of = Map.of_pairs([(here.kitchen, here.olga.id)]), reports = List<Filed>()
    for owner in owners { owner_of[new_kitchen(here.sue, "Another", owner)] = owner.id }

    var moved = 0, refused = 0
    for day in 10..28 {
      id = owner_of.keys()[rng.below(owner_of.size)]
      (there, by) = (County { ..here, kitchen: id }, [here.ida, here.jon][rng.below(2)])
      reply = there.inspect(by, "2026-02-{day}", ["raw-meat", "floor"], record_anyway: "true")
      reports.push(Filed { id: saved_id(reply), kitchen: id })

      (owner, before) = (owners[rng.below(3)], results_of(here.sue, id))
      corrected = post_owner(here.sue, id, owner.id)
      if reports.any(filed => filed.kitchen == id and filed.is_appealed) {
        expect refusal(corrected) == "409 already_appealed"
        refused += 1
      } else {
        expect corrected.status() == 200 and corrected.int_at("owner_id") == owner.id
        if owner_of[id] != owner.id { moved += 1 }
        owner_of[id] = owner.id
      }

      expect results_of(here.sue, id) == before

      at = rng.below(reports.size)
      (filed, appellant) = (copy reports[at], owners[rng.below(3)])
      appealed = post_appeal(appellant, filed.id, ["floor"])
      if appellant.id != owner_of[filed.kitchen] {
        expect appealed.status() == 404
      } else if filed.is_void or filed.is_appealed {
        expect appealed.status() == 409
      } else {
        expect appealed.status() == 201
        reports[at].is_appealed = true
        if rng.below(2) == 0 { _ = saved_id(post_decision(here.sue, filed.id, ["floor"])) }
      }

      if not filed.is_void and rng.below(3) == 0 {
        _ = saved_id(post_void(here.sue, filed.id))
        reports[at].is_void = true
      }

      if day % 3 != 0 { continue }
      for viewer in owners { expect_only_their_own(here.sue, viewer, owner_of, reports) }
    }

    expect moved >= 3 and refused > 0
  })
}
