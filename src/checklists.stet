// Supervisors publish versions of the county's checklist. Each is in force from its first day until
// the next version's.
import error
import format
import json { Json }
import sql { Row }
import time { Date }
import server/db { Page, Tx }
import server/http { Created }
import server/row_ids { Id }
import server/verbs { Verbs }
import ./access { Checklists, Supervisor, Viewer }
import ./calendar
import ./grading { Cap, Item, Rubric, Thresholds }
import ./inputs { Paging }

pub fn add_routes(edit router: http.Router<access.Login>) {
  router.with(inputs.large_body, group => group.change("POST /checklists", publish))
  router.read("GET /checklists", list_versions)
  router.query("GET /checklists/:id", show_checklist)
  router.query("GET /checklists/in-force", show_in_force)
  router.change("DELETE /checklists/:id", withdraw)
}

data Version is Json, Row {
  id: Id<Checklists>,
  effective_from: Date,
  thresholds: Thresholds,
  critical_cap: Cap,
  published_by: Int,
  published_at: Moment,
}

pub data Checklist is Json { version: format.Flat<Version>, items: List<Item> }

// The items are kept and withdrawn with their version.
pub Checklist is row_ids.Searchable { skip items }

pub fn Checklist.id(self) -> Int { @version.value.id.value }

pub fn Checklist.rubric(self) -> Rubric {
  version = @version.value
  Rubric { items: @items, thresholds: version.thresholds, critical_cap: version.critical_cap }
}

// ## Publishing

data NewChecklist is Json {
  effective_from: Date,
  items: inputs.ItemList<Item>,
  thresholds: Thresholds,
  critical_cap: Cap,
}

data ItemRow is Row { checklist_id: Id<Checklists>, position: Int, item: Item }

fn publish(supervisor: Supervisor, edit tx: Tx, new: NewChecklist) -> Created<Checklist> {
  inputs.check_distinct(new.items.map(item => item.code))
  if new.thresholds.a > new.items.sum(item => item.points) {
    fail error.bad_request("A perfect score has to earn an A.", code: "unreachable_grade")
  }

  if is_settled(edit tx, supervisor, new.effective_from) {
    fail error.conflict("A new version has to start after today.", code: "starts_too_soon")
  }

  version = tx.execute_one<Version>("""
    insert into {access.checklists_to_publish(supervisor)}
      (effective_from, least_for_a, least_for_b, least_for_c, critical_cap, item_count, published_by)
    values ({new.effective_from}, {new.thresholds.a}, {new.thresholds.b}, {new.thresholds.c},
      {new.critical_cap}, {new.items.size}, {supervisor.user.id})
    on conflict (effective_from) do nothing returning *
    """)
    else fail error.conflict("Another version starts on that day.", code: "day_taken")

  rows = List.filled_by(new.items.size, position => {
    ItemRow { checklist_id: version.id, position, item: new.items[position] }
  })

  _ = tx.insert_all(access.items_to_publish(supervisor), rows)
  Created(with_items(edit tx, version))
}

// A day that has begun keeps its version, since a visit may have been made and not yet reported.
// But no day is settled until the county's first report, so that it can enter its past checklists.
fn is_settled(edit tx: Tx, supervisor: Supervisor, day: Date) -> Bool {
  day <= calendar.today()
    and tx.one<Int>("select id from {access.inspections(supervisor.user)} limit 1") is not none
}

// This is how a mistake is mended, until the version's first day is settled.
fn withdraw(supervisor: Supervisor, edit tx: Tx, id: Id<Checklists>) {
  version = error.found(tx.find<Version>(access.checklists(), id))
  if is_settled(edit tx, supervisor, version.effective_from) {
    fail error.conflict("That version has already come into force.", code: "already_started")
  }

  tx.must_change("delete from {access.checklists_to_publish(supervisor)} where id = {id}")
}

// ## Reading

fn list_versions(_: Viewer, paging: Paging) -> Page<Version> {
  db.page<Version>(access.checklists(), "effective_from desc", paging.page())
}

fn show_checklist(_: Viewer, edit tx: Tx, id: Id<Checklists>) -> Checklist { load(edit tx, id) }

pub fn load(edit tx: Tx, id: Id<Checklists>) -> Checklist {
  version = error.found(tx.find<Version>(access.checklists(), id))
  with_items(edit tx, version)
}

data OnDay is http.Query { on: Date? = none }

fn show_in_force(_: Viewer, edit tx: Tx, query: OnDay) -> Checklist {
  error.found(in_force(edit tx, query.on else calendar.today()))
}

// Returns none for a day before the first version's.
pub fn in_force(edit tx: Tx, day: Date) -> Checklist? {
  version = try version_on(edit tx, day)
  with_items(edit tx, version)
}

fn version_on(edit tx: Tx, day: Date) -> Version? {
  tx.one<Version>("""
    select * from {access.checklists()} where effective_from <= {day}
    order by effective_from desc limit 1
    """)
}

fn with_items(edit tx: Tx, version: Version) -> Checklist {
  items = tx.all<Item>(
    "select * from {access.checklist_items()} where checklist_id = {version.id} order by position"
  )
  Checklist { version: format.Flat(version), items }
}
