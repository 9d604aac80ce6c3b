// An item is known by its code. These scenes span a revision that leaves no item in its place.
import keys
import server/scenarios
import ./county {
  County, new_person, post_appeal, post_checklist, post_decision, refusal, repeats, result_of,
  skip_days, test_keys, with_county,
}

with scenarios
with Keys, keys.KeyChecks = test_keys()

// It drops raw-meat, adds hands in its place and with its title, and moves and reweights the rest.
const revision: Str = `
  {"effective_from":"2027-03-02","thresholds":{"a":90,"b":80,"c":70},"critical_cap":"C","items":[
    {"code":"hands","title":"Raw meat is below salad","points":1,"is_critical":true},
    {"code":"rest","title":"The rest is clean","points":12,"is_critical":false},
    {"code":"pests","title":"Free of vermin","points":7,"is_critical":true},
    {"code":"floor","title":"The floor is clean","points":80,"is_critical":false}]}
  `

const revised: [Str] = ["hands", "rest", "pests", "floor"]

// The revision is in force on March 2 alone. On March 3, which is today, the usual items are back.
fn with_revision(scene: fn(County)) {
  with_county(here => {
    expect here.sue.client.post("/checklists", revision).status() == 201
    expect post_checklist(here.sue, "2027-03-03").status() == 201
    skip_days(2)
    scene(here)
  })
}

test "an item is worth what its own day's version says, in whatever order it's reported" {
  with_revision(here => {
    order = each(copy revised, revised.reversed())
    expect result_of(here.inspect(here.ida, "2027-03-01", ["floor"])) == "85 B"
    expect result_of(here.inspect(here.ida, "2027-03-01", ["rest"], same_day: "after")) == "23 F"
    expect result_of(here.inspect(here.jon, "2027-03-02", ["rest"], order)) == "88 B"
    expect result_of(here.inspect(here.jon, "2027-03-02", ["floor"], order, same_day: "after"))
      == "20 F"
    expect result_of(here.inspect(here.ida, "2027-03-02", ["pests"], order, same_day: "after"))
      == "93 C"
    expect result_of(here.inspect(here.jon, "2027-03-02", ["hands"], order, same_day: "after"))
      == "99 C"
  })
}

test "a report has the items of its own day, and none that were added or dropped" {
  with_revision(here => {
    for (day, items, code, item) in [
      ("2027-03-01", copy revised, "unknown_item", "hands"),
      ("2027-03-02", ["raw-meat", "rest", "pests", "floor"], "unknown_item", "raw-meat"),
      ("2027-03-02", ["rest", "pests", "floor"], "missing_item", "hands"),
    ] {
      reply = here.inspect(here.ida, day, [], items)
      expect refusal(reply) == "400 {code}" and reply.text_at("field") == item
    }
  })
}

test "a decision gives back the points of the visit's version, even for an item that's gone" {
  with_revision(here => {
    id = here.inspect(here.ida, "2027-03-02", ["hands", "rest"], revised.reversed()).int_at("id")
    expect refusal(post_appeal(here.olga, id, ["raw-meat"])) == "400 not_a_breach"
    expect post_appeal(here.olga, id, ["hands", "rest"]).status() == 201

    (overturned, result) = each(("hands", "88 B"), ("rest", "99 C"))
    expect result_of(post_decision(here.sue, id, [overturned])) == result
  })
}

test "an item that has moved is a repeat, and another in its old place or words isn't" {
  with_revision(here => {
    _ = here.inspect(here.ida, "2027-03-01", ["raw-meat", "pests"])
    _ = here.inspect(here.jon, "2027-03-02", revised, revised)
    expect repeats(here) == ["Olga's pests: Ida 2027-03-01, Jon 2027-03-02"]
  })
}

test "an item that was dropped and brought back is a repeat, unless a visit came in between" {
  with_revision(here => {
    _ = here.inspect(here.ida, "2027-03-01", ["raw-meat"])
    _ = here.inspect(here.jon, "2027-03-03", ["raw-meat"])
    expect repeats(here) == ["Olga's raw-meat: Ida 2027-03-01, Jon 2027-03-03"]

    kim = new_person("Kim", "inspector")
    expect here.inspect(kim, "2027-03-02", ["hands"], revised).status() == 201
    expect repeats(here).is_empty()
  })
}
