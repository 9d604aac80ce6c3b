import keys
import server/scenarios
import ./county { new_kitchen, new_person, post_premises, refusal, test_keys, with_server }

with scenarios
with Keys, keys.KeyChecks = test_keys()

test "only a supervisor registers a kitchen, and only to an owner" {
  with_server(() => {
    (sue, ida) = (new_person("Sue", "supervisor"), new_person("Ida", "inspector"))
    olga = new_person("Olga", "owner")
    expect post_premises(sue, "Olga's", olga.id).text_at("name") == "Olga's"
    expect post_premises(each(ida, olga), "Olga's", olga.id).status() == 403
    for owner_id in [ida.id, sue.id, 99] {
      expect refusal(post_premises(sue, "Nobody's", owner_id)) == "400 unknown_owner"
    }
  })
}

test "an owner sees their own kitchens, and the department sees them all" {
  with_server(() => {
    (sue, ida) = (new_person("Sue", "supervisor"), new_person("Ida", "inspector"))
    (olga, omar) = (new_person("Olga", "owner"), new_person("Omar", "owner"))
    (hers, his) = (new_kitchen(sue, "Olga's", olga), new_kitchen(sue, "Omar's", omar))

    expect olga.client.get("/premises").int_at("items.size") == 1
    expect olga.client.get("/premises/{hers}").text_at("name") == "Olga's"
    expect olga.client.get("/premises/{his}").status() == 404
    for official in [sue, ida] {
      expect official.client.get("/premises").int_at("items.size") == 2
    }
  })
}
