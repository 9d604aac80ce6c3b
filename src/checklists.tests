import keys
import tasks
import server/scenarios { Reply, hour, wait }
import ./county {
  County, checklist_json, county_without_checklist, listed_ids, new_county, new_person,
  post_checklist, race, refusal, test_keys, with_county, with_server, with_settings,
}

with scenarios
with Keys, keys.KeyChecks = test_keys()

test "a supervisor publishes a checklist, which an owner reads as it was written" {
  with_server(() => {
    (sue, olga) = (new_person("Sue", "supervisor"), new_person("Olga", "owner"))
    id = post_checklist(sue, "2027-01-01").int_at("id")

    shown = olga.client.get("/checklists/{id}")
    sent = json.parse(checklist_json("2027-01-01"))
    for field in ["effective_from", "thresholds", "critical_cap", "items"] {
      expect shown.json_at(field) == sent.at(field).json()
    }

    expect shown.int_at("published_by") == sue.id
    expect olga.client.get("/checklists").int_at("items.0.id") == id
    expect post_checklist(olga, "2027-04-01").status() == 403
    expect post_checklist(new_person("Ida", "inspector"), "2027-04-01").status() == 403
  })
}

test "a checklist that makes no sense is refused" {
  with_server(() => {
    sue = new_person("Sue", "supervisor")
    for (right, wrong) in [
      (`"pests"`, `"floor"`),
      (`"pests"`, `"Pests"`),
      (`"a":90`, `"a":101`),
      (`"a":90`, `"a":80`),
      (`"c":70`, `"c":0`),
      (`"C"`, `"A"`),
      (`"points":5`, `"points":-5`),
      (`,"is_critical":true`, ""),
    ] {
      body = checklist_json("2027-01-01").replace(right, wrong)
      expect sue.client.post("/checklists", body).status() == 400
    }

    expect sue.client.get("/checklists").int_at("items.size") == 0
  })
}

test "once a report is saved, the next version starts tomorrow at the earliest" {
  with_server(() => {
    here = county_without_checklist()
    sue = here.sue
    expect post_checklist(sue, "2072-01-01").status() == 201
    expect post_checklist(sue, "2027-01-01").status() == 201
    expect here.inspect(here.ida, "2027-01-15", []).status() == 201
    for day in ["2026-01-01", "2027-01-01", "2027-02-01", "2027-03-01"] {
      expect refusal(post_checklist(sue, day)) == "409 starts_too_soon"
    }

    expect post_checklist(sue, "2027-03-02").status() == 201
    expect refusal(post_checklist(sue, "2027-03-02")) == "409 day_taken"
  })
}

test "the day turns at the county's midnight" {
  with_settings(["TIME_ZONE=Pacific/Honolulu"], () => {  // It's 23:00 on February 28 there.
    here = new_county()
    expect here.inspect(here.ida, "2027-01-15", []).status() == 201
    expect post_checklist(here.sue, "2027-03-01").status() == 201
    wait(hour)
    expect refusal(post_checklist(here.sue, "2027-03-01")) == "409 starts_too_soon"
  })
}

test "two past versions that are published at once are both saved, unless they share a day" {
  with_server(() => {
    supervisors = [new_person("Sue", "supervisor"), new_person("Sam", "supervisor")]
    apart = tasks.map_index(2, i => post_checklist(supervisors[i], "2027-01-0{i + 1}").status())
    expect apart == [201, 201]
    together = tasks.map_index(2, i => post_checklist(supervisors[i], "2027-01-03").status())
    expect together.sorted() == [201, 409]
  })
}

test "the version in force is the last to have started, in whatever order they were published" {
  with_server(() => {
    sue = new_person("Sue", "supervisor")
    [june, january, april] = ["2027-06-01", "2027-01-01", "2027-04-01"].map(
      day => post_checklist(sue, day).int_at("id")
    ) else panic("there are three")

    for (day, id) in [
      ("2027-01-01", january),
      ("2027-03-31", january),
      ("2027-04-01", april),
      ("2027-05-31", april),
      ("9999-12-31", june),
    ] {
      expect sue.client.get("/checklists/in-force?on={day}").int_at("id") == id
    }

    expect sue.client.get("/checklists/in-force").int_at("id") == january
    expect sue.client.get("/checklists/in-force?on=2026-12-31").status() == 404
  })
}

test "once a report is saved, a version can be withdrawn only before its first day" {
  with_county(here => {
    sue = here.sue
    today = post_checklist(sue, "2027-03-01").int_at("id")
    tomorrow = post_checklist(sue, "2027-03-02").int_at("id")
    expect here.inspect(here.ida, "2027-01-15", []).status() == 201

    expect refusal(sue.client.delete("/checklists/{today}")) == "409 already_started"
    expect here.ida.client.delete("/checklists/{tomorrow}").status() == 403
    expect sue.client.delete("/checklists/{tomorrow}").status() == 204
    expect sue.client.get("/checklists/in-force?on=2027-03-02").int_at("id") == today
    expect post_checklist(sue, "2027-03-02").status() == 201
  })
}

// ## Before the first report

test "a county enters and mends its past versions until its first report" {
  with_server(() => {
    here = county_without_checklist()
    [mistaken, oldest, june] = ["2026-01-01", "2025-01-01", "2026-06-01"].map(day => {
      published = post_checklist(here.sue, day)
      expect published.status() == 201
      published.int_at("id")
    }) else panic("there are three")

    expect refusal(post_checklist(here.sue, "2026-06-01")) == "409 day_taken"
    expect here.sue.client.delete("/checklists/{mistaken}").status() == 204
    expect here.inspect(here.ida, "2026-03-01", []).int_at("checklist_id") == oldest

    expect refusal(post_checklist(here.sue, "2026-09-01")) == "409 starts_too_soon"
    for id in [june, oldest] {
      expect refusal(here.sue.client.delete("/checklists/{id}")) == "409 already_started"
    }
  })
}

test "versions are listed with the latest to start first, and a withdrawn one is gone" {
  with_county(here => {
    january = here.olga.client.get("/checklists/in-force").int_at("id")
    june = post_checklist(here.sue, "2026-06-01").int_at("id")
    march = post_checklist(here.sue, "2026-03-01").int_at("id")
    expect listed_ids(here.olga, "/checklists") == [june, march, january]

    expect here.sue.client.delete("/checklists/{march}").status() == 204
    expect here.olga.client.get("/checklists/{march}").status() == 404
    expect here.sue.client.delete("/checklists/{march}").status() == 404
    expect listed_ids(here.olga, "/checklists") == [june, january]
  })
}

test "a report that's refused settles no version" {
  with_county(here => {
    expect refusal(here.inspect(here.ida, "2025-03-01", [])) == "409 no_checklist"
    expect here.sue.client.delete("/checklists/1").status() == 204
    expect post_checklist(here.sue, "2025-01-01").status() == 201
  })
}

// Sends the county's first report, for February 1, at the same time as Sue's `change`.
fn race_first_report(here: County, change: fn() -> Reply) -> (Reply, Reply) {
  race(here.ida, () => here.inspect(here.ida, "2027-02-01", []), here.sue, () => change())
}

test "a past version that races with the first report either grades it or is refused" {
  set_time_limit(2m)
  with_county(here => {
    (report, published) = race_first_report(here, () => post_checklist(here.sue, "2027-01-15"))
    if published.status() == 201 {
      expect report.int_at("checklist_id") == published.int_at("id")
    } else {
      expect refusal(published) == "409 starts_too_soon" and report.int_at("checklist_id") == 1
    }
  })
}

test "a version that's withdrawn during the first report either goes or grades it" {
  set_time_limit(2m)
  with_county(here => {
    id = post_checklist(here.sue, "2027-01-15").int_at("id")
    (report, withdrawn) = race_first_report(here, () => here.sue.client.delete("/checklists/{id}"))
    if withdrawn.status() == 204 {
      expect report.int_at("checklist_id") == 1
    } else {
      expect refusal(withdrawn) == "409 already_started" and report.int_at("checklist_id") == id
    }
  })
}
