import keys
import tasks
import server/scenarios { hour, wait }
import ./county {
  checklist_json, new_person, post_checklist, refusal, test_keys, with_server, with_settings,
}

with scenarios
with Keys, keys.KeyChecks = test_keys()

test "a supervisor publishes a checklist, which an owner reads as it was written" {
  with_server(() => {
    (sue, olga) = (new_person("Sue", "supervisor"), new_person("Olga", "owner"))
    id = post_checklist(sue, "2027-01-01").int_at("id")

    shown = olga.client.get("/checklists/{id}")
    sent = json.parse(checklist_json("2027-01-01"))
    for field in ["effective_from", "thresholds", "critical_cap", "items"] {
      expect shown.json_at(field) == sent.at(field).json()
    }

    expect shown.int_at("published_by") == sue.id
    expect olga.client.get("/checklists").int_at("items.0.id") == id
    expect post_checklist(olga, "2027-04-01").status() == 403
    expect post_checklist(new_person("Ida", "inspector"), "2027-04-01").status() == 403
  })
}

test "a checklist that makes no sense is refused" {
  with_server(() => {
    sue = new_person("Sue", "supervisor")
    for (right, wrong) in [
      (`"pests"`, `"floors"`),
      (`"pests"`, `"Pests"`),
      (`"a":90`, `"a":101`),
      (`"a":90`, `"a":80`),
      (`"c":70`, `"c":0`),
      (`"C"`, `"A"`),
      (`"points":2`, `"points":-2`),
      (`,"is_critical":true`, ""),
    ] {
      body = checklist_json("2027-01-01").replace(right, wrong)
      expect sue.client.post("/checklists", body).status() == 400
    }

    expect sue.client.get("/checklists").int_at("items.size") == 0
  })
}

test "once a version is in force, the next starts tomorrow at the earliest" {
  with_server(() => {
    sue = new_person("Sue", "supervisor")
    expect post_checklist(sue, "2072-01-01").status() == 201
    expect post_checklist(sue, "2027-01-01").status() == 201
    for day in ["2026-01-01", "2027-02-01", "2027-03-01"] {
      expect refusal(post_checklist(sue, day)) == "409 starts_too_soon"
    }

    expect post_checklist(sue, "2027-03-02").status() == 201
    expect refusal(post_checklist(sue, "2027-03-02")) == "409 day_taken"
  })
}

test "the day turns at the county's midnight" {
  with_settings(["TIME_ZONE=Pacific/Honolulu"], () => {  // It's 23:00 on February 28 there.
    sue = new_person("Sue", "supervisor")
    _ = post_checklist(sue, "2027-01-01")
    expect post_checklist(sue, "2027-03-01").status() == 201
    wait(hour)
    expect refusal(post_checklist(sue, "2027-03-01")) == "409 starts_too_soon"
  })
}

test "of two first versions that are published at once, only one is backdated" {
  with_server(() => {
    supervisors = [new_person("Sue", "supervisor"), new_person("Sam", "supervisor")]
    statuses = tasks.map_index(2, i => post_checklist(supervisors[i], "2027-01-0{i + 1}").status())
    expect statuses.sorted() == [201, 409]
  })
}

test "the version in force is the last to have started, in whatever order they were published" {
  with_server(() => {
    sue = new_person("Sue", "supervisor")
    [june, january, april] = ["2027-06-01", "2027-01-01", "2027-04-01"].map(
      day => post_checklist(sue, day).int_at("id")
    ) else panic("there are three")

    for (day, id) in [
      ("2027-01-01", january),
      ("2027-03-31", january),
      ("2027-04-01", april),
      ("2027-05-31", april),
      ("9999-12-31", june),
    ] {
      expect sue.client.get("/checklists/in-force?on={day}").int_at("id") == id
    }

    expect sue.client.get("/checklists/in-force").int_at("id") == january
    expect sue.client.get("/checklists/in-force?on=2026-12-31").status() == 404
  })
}

test "a version can be withdrawn only before its first day" {
  with_server(() => {
    sue = new_person("Sue", "supervisor")
    today = post_checklist(sue, "2027-03-01").int_at("id")
    tomorrow = post_checklist(sue, "2027-03-02").int_at("id")

    expect refusal(sue.client.delete("/checklists/{today}")) == "409 already_started"
    expect new_person("Ida", "inspector").client.delete("/checklists/{tomorrow}").status() == 403
    expect sue.client.delete("/checklists/{tomorrow}").status() == 204
    expect sue.client.get("/checklists/in-force?on=2027-03-02").int_at("id") == today
    expect post_checklist(sue, "2027-03-02").status() == 201
  })
}
