import keys
import server/scenarios
import ./county {
  County, Person, admin, due, listed_ids, new_kitchen, new_person, post_appeal, post_owner,
  post_premises, race, refusal, saved_id, shown, skip_days, test_keys, void, with_county, with_key,
  with_server,
}

with scenarios
with Keys, keys.KeyChecks = test_keys()

test "only a supervisor registers a kitchen, and only to an owner" {
  with_server(() => {
    (sue, ida) = (new_person("Sue", "supervisor"), new_person("Ida", "inspector"))
    olga = new_person("Olga", "owner")
    expect post_premises(sue, "Olga's", olga.id).text_at("name") == "Olga's"
    expect post_premises(each(ida, olga), "Olga's", olga.id).status() == 403
    for owner_id in [ida.id, sue.id, 99] {
      expect refusal(post_premises(sue, "Nobody's", owner_id)) == "400 unknown_owner"
    }
  })
}

test "an owner sees their own kitchens, and the department sees them all" {
  with_server(() => {
    (sue, ida) = (new_person("Sue", "supervisor"), new_person("Ida", "inspector"))
    (olga, omar) = (new_person("Olga", "owner"), new_person("Omar", "owner"))
    (hers, his) = (new_kitchen(sue, "Olga's", olga), new_kitchen(sue, "Omar's", omar))

    expect olga.client.get("/premises").int_at("items.size") == 1
    expect olga.client.get("/premises/{hers}").text_at("name") == "Olga's"
    expect olga.client.get("/premises/{his}").status() == 404
    for official in [sue, ida] {
      expect official.client.get("/premises").int_at("items.size") == 2
    }
  })
}

// ## Correcting the owner

// The scene is given a kitchen that Sue has registered to Omar, who has no other.
fn with_omars_kitchen(scene: fn(County, Person)) {
  with_county(here => {
    omar = new_person("Omar", "owner")
    scene(here.next_door(omar), omar)
  })
}

test "a corrected kitchen and its results are the new owner's alone, and are otherwise the same" {
  with_omars_kitchen((here, omar) => {
    submitted = here.inspect(here.ida, "2026-02-01", ["raw-meat"])
    id = saved_id(submitted)
    skip_days(3)

    corrected = post_owner(here.sue, here.kitchen, here.olga.id)
    expect corrected.status() == 200 and corrected.int_at("owner_id") == here.olga.id
    expect corrected.text_at("grade") == "C"
    path = "/premises/{here.kitchen}"
    expect here.olga.client.get(path).body == corrected.body

    for hidden in [copy path, "{path}/inspections", "/inspections/{id}"] {
      expect omar.client.get(hidden).status() == 404
    }

    expect post_appeal(omar, id, ["raw-meat"]).status() == 404
    expect listed_ids(omar, "/premises").is_empty() and due(omar).is_empty()

    expect shown(here, id).body == submitted.body and due(here.olga) == [id]
    expect post_appeal(here.olga, id, ["raw-meat"]).status() == 201
    expect refusal(here.inspect(here.ida, "2026-02-08", [])) == "409 same_inspector"
  })
}

test "only a supervisor corrects a kitchen's owner, only to an owner, and only until an appeal" {
  with_omars_kitchen((here, omar) => {
    id = saved_id(here.inspect(here.ida, "2026-02-01", ["floor"]))
    for other in [here.ida, omar, here.olga, admin()] {
      expect post_owner(other, here.kitchen, here.olga.id).status() == 403
    }

    for wrong in [here.ida.id, here.sue.id, 1, 99] {
      expect refusal(post_owner(here.sue, here.kitchen, wrong)) == "400 unknown_owner"
    }

    for owner_id in [here.olga.id, here.ida.id] {
      expect post_owner(here.sue, 99, owner_id).status() == 404
    }

    expect post_appeal(omar, id, ["floor"]).status() == 201
    expect refusal(post_owner(here.sue, here.kitchen, here.olga.id)) == "409 already_appealed"
    void(here, id)
    expect refusal(post_owner(here.sue, here.kitchen, here.olga.id)) == "409 already_appealed"
    expect refusal(post_owner(here.sue, here.kitchen, here.ida.id)) == "400 unknown_owner"
    expect listed_ids(omar, "/premises") == [here.kitchen]
  })
}

test "a correction that's retried under its key gets its first reply, and undoes no later one" {
  with_omars_kitchen((here, omar) => {
    sue = with_key(here.sue)
    first = post_owner(sue, here.kitchen, here.olga.id)
    expect first.status() == 200 and first.int_at("owner_id") == here.olga.id
    expect post_owner(here.sue, here.kitchen, omar.id).status() == 200

    retry = post_owner(sue, here.kitchen, here.olga.id)
    expect retry.status() == 200 and retry.body == first.body
    expect omar.client.get("/premises/{here.kitchen}").status() == 200
    expect here.olga.client.get("/premises/{here.kitchen}").status() == 404
  })
}

test "if an owner appeals just as their kitchen is corrected, only one of those is saved" {
  set_time_limit(5m)
  with_omars_kitchen((here, omar) => {
    id = saved_id(here.inspect(here.ida, "2026-02-01", ["floor"]))
    (appealed, corrected) = race(
      omar,
      () => post_appeal(omar, id, ["floor"]),
      here.sue,
      () => post_owner(here.sue, here.kitchen, here.olga.id),
    )

    if appealed.status() == 201 {
      expect refusal(corrected) == "409 already_appealed"
      expect omar.client.get("/inspections/{id}").body == appealed.body
    } else {
      expect appealed.status() == 404 and corrected.status() == 200
      expect post_appeal(here.olga, id, ["floor"]).status() == 201
    }
  })
}
