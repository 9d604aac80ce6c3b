// Each rule that goes by the day turns at the county's midnight, wherever the county is.
import keys
import time
import server/scenarios { kill, start }
import server/test_db
import ./county {
  new_county, post_appeal, post_checklist, post_void, refusal, saved_id, skip_time, test_keys,
  with_key, with_settings,
}

with scenarios
with Keys, keys.KeyChecks = test_keys()

// The last two columns say when those days begin there. Chicago's clocks go forward between them,
// and the other two zones are as far from UTC as any is.
table Place | zone: Str            | march_3: Str           | march_17: Str {
  chicago   | "America/Chicago"    | "2027-03-03T06:00:00Z" | "2027-03-17T05:00:00Z"
  far_east  | "Pacific/Kiritimati" | "2027-03-02T10:00:00Z" | "2027-03-16T10:00:00Z"
  far_west  | "Etc/GMT+12"         | "2027-03-03T12:00:00Z" | "2027-03-17T12:00:00Z"
}

fn in_each_place(scene: fn(Place)) {
  place = each(Place.all)
  with_settings(["TIME_ZONE={place.zone}"], () => scene(place))
}

fn skip_to(midnight: Str, early_by: Duration = 0s) {
  moment = time.parse(midnight) else panic("not a time")
  skip_time(moment - early_by - Clock.now())
}

test "a visit's day, and the version that starts on it, begin at the county's midnight" {
  in_each_place(place => {
    here = new_county()
    next = post_checklist(here.sue, "2027-03-03").int_at("id")

    skip_to(place.march_3, early_by: 10s)
    expect refusal(here.inspect(here.ida, "2027-03-03", [])) == "400 future_visit"
    expect here.inspect(here.ida, "2027-03-02", []).int_at("checklist_id") == 1
    expect here.ida.client.get("/checklists/in-force").int_at("id") == 1

    skip_to(place.march_3)
    expect refusal(here.sue.client.delete("/checklists/{next}")) == "409 already_started"
    expect here.ida.client.get("/checklists/in-force").int_at("id") == next
    expect here.inspect(here.ida, "2027-03-03", []).int_at("checklist_id") == next
    expect here.inspect(here.ida, "2027-03-02", [], same_day: "after").int_at("checklist_id") == 1
  })
}

test "a version can be withdrawn until the county's midnight" {
  in_each_place(place => {
    here = new_county()
    next = post_checklist(here.sue, "2027-03-03").int_at("id")
    skip_to(place.march_3, early_by: 10s)
    expect here.sue.client.delete("/checklists/{next}").status() == 204
  })
}

test "the days to appeal count from the county's day of the report, and end at its midnight" {
  in_each_place(place => {
    here = new_county()
    skip_to(place.march_3, early_by: 10s)
    in_time = here.inspect(here.ida, "2027-03-01", ["floor"])
    too_late = here.inspect(here.ida, "2027-03-01", ["floor"], same_day: "after")
    expect too_late.text_at("appeal_by") == "2027-03-16"

    skip_to(place.march_3)
    next_day = here.inspect(here.ida, "2027-03-01", ["floor"], same_day: "after")
    expect next_day.text_at("appeal_by") == "2027-03-17"

    skip_to(place.march_17, early_by: 10s)
    expect post_appeal(here.olga, in_time.int_at("id"), ["floor"]).status() == 201

    skip_to(place.march_17)
    expect refusal(post_appeal(here.olga, too_late.int_at("id"), ["floor"])) == "409 too_late"
    expect post_appeal(here.olga, next_day.int_at("id"), ["floor"]).status() == 201

    // The database's own check of the deadline goes by these.
    expect test_db.rows("select filed_on from appeal order by inspection_id")
      == [["2027-03-16"], ["2027-03-17"]]
  })
}

test "an inspector may void a report until the county's midnight, whatever the day of the visit" {
  in_each_place(place => {
    here = new_county()
    next_door = here.next_door()
    skip_to(place.march_3, early_by: 15h)
    first = saved_id(here.inspect(here.ida, "2027-03-01", []))
    second = saved_id(next_door.inspect(here.ida, "2027-03-01", []))
    appealed = saved_id(here.inspect(here.ida, "2027-03-02", ["floor"]))
    expect post_appeal(here.olga, appealed, ["floor"]).status() == 201

    skip_to(place.march_3, early_by: 10s)
    voided = post_void(with_key(here.ida), first)
    expect voided.status() == 201

    skip_to(place.march_3)
    for id in [second, appealed] { expect refusal(post_void(here.ida, id)) == "409 too_late" }
    expect refusal(post_void(here.ida, first)) == "409 report_void"
    expect post_void(with_key(here.ida), first).body == voided.body
    expect post_void(here.jon, second).status() == 403
    expect post_void(here.sue, second).status() == 201

    // A replacement has its own day of filing.
    new = saved_id(next_door.inspect(here.ida, "2027-03-01", [], replaces: second))
    expect post_void(here.ida, new).status() == 201
  })
}

test "a report keeps its day of filing when the county's zone is changed" {
  with_settings(["TIME_ZONE=Etc/GMT+12"], () => {
    here = new_county()
    id = saved_id(here.inspect(here.ida, "2027-02-01", []))  // It's still February 28 there.
    kill()
    start(["TIME_ZONE=UTC"])
    expect refusal(post_void(here.ida, id)) == "409 too_late"
  })
}
