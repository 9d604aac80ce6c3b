// Supervisors register the county's kitchens, and correct a mistaken owner.
import error
import json { Json }
import sql { Row }
import server/db { Page, Tx }
import server/http { Created }
import server/row
import server/row_ids { Id }
import server/verbs { Verbs }
import ./access { Premises, Supervisor, User, Viewer }
import ./grading { Grade }
import ./inputs { Name, Paging }
import ./reinspections
import ./standing
import ./visits

pub fn add_routes(edit router: http.Router<access.Login>) {
  router.change("POST /premises", register)
  router.change("POST /premises/:id/owner", correct_owner)
  router.read("GET /premises", list_premises)
  router.read("GET /premises/:id", show_premises)
}

// The grade is the worst among its latest visit and its results that await re-inspection, and is
// null unless it has a report that isn't void.
data Kitchen is Row { id: Id<Premises>, name: Text, address: Text, owner_id: Int, grade: Grade? }
Kitchen is Json { writes_null = true }

// A worse grade is a later letter, and `greatest` skips a null.
fn kitchens(user: User) -> sql.Rows<Kitchen> {
  """
    select id, name, address, owner_id, greatest(
      (select grade from {standing.reports(user)} visit
        where visit.premises_id = kitchen.id and {visits.counts}
        order by {visits.latest_first} limit 1),
      (select max(grade) from {reinspections.due_results(user)} visit
        where visit.premises_id = kitchen.id)) as grade
    from {access.premises(user)} kitchen
    """
}

data NewKitchen is Json { name: Name, address: Name, owner_id: Int }

fn register(supervisor: Supervisor, edit tx: Tx, new: NewKitchen) -> Created<Kitchen> {
  check_is_owner(edit tx, supervisor, new.owner_id)
  Created(row.required(tx.execute_one<Kitchen>("""
    insert into {access.premises_to_manage(supervisor)} (name, address, owner_id)
    values ({new.name}, {new.address}, {new.owner_id}) returning *, null as grade
    """)))
}

fn check_is_owner(edit tx: Tx, supervisor: Supervisor, id: Int) {
  if tx.one<Int>("select id from {access.owners(supervisor)} where id = {id}") is none {
    fail error.bad_request("No owner has that id.", code: "unknown_owner")
  }
}

data NewOwner is Json { owner_id: Int }

// The kitchen's results go with it, since access.stet finds them by its owner.
fn correct_owner(supervisor: Supervisor, edit tx: Tx, id: Id<Premises>, new: NewOwner) -> Kitchen {
  me = supervisor.user
  kitchen = error.found(tx.find<Kitchen>(kitchens(me), id))
  check_is_owner(edit tx, supervisor, new.owner_id)
  appealed = tx.one<Int>("""
    select id from {access.inspections(me)}
    join {access.appeals(me)} on appeal.inspection_id = inspection.id
    where premises_id = {id} limit 1
    """)
  if appealed is not none {
    fail error.conflict(
      "One of that kitchen's reports has been appealed.",
      code: "already_appealed",
    )
  }

  tx.must_change(
    "update {access.premises_to_manage(supervisor)} set owner_id = {new.owner_id} where id = {id}"
  )
  Kitchen { ..kitchen, owner_id: new.owner_id }
}

fn list_premises(viewer: Viewer, paging: Paging) -> Page<Kitchen> {
  db.page<Kitchen>(kitchens(viewer.user), "id", paging.page())
}

fn show_premises(viewer: Viewer, id: Id<Premises>) -> Kitchen {
  error.found(db.find<Kitchen>(kitchens(viewer.user), id))
}
