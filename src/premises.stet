// Supervisors register the county's kitchens.
import error
import json { Json }
import sql { Row }
import server/db { Page, Tx }
import server/http { Created }
import server/row
import server/row_ids { Id }
import server/verbs { Verbs }
import ./access { Premises, Supervisor, User, Viewer }
import ./grading { Grade }
import ./inputs { Name, Paging }
import ./results

pub fn add_routes(edit router: http.Router<access.Login>) {
  router.change("POST /premises", register)
  router.read("GET /premises", list_premises)
  router.read("GET /premises/:id", show_premises)
}

// The grade is the worst among its latest visit and its results that await re-inspection, and is
// null unless it has a report that isn't void.
data Kitchen is Row { id: Id<Premises>, name: Text, address: Text, owner_id: Int, grade: Grade? }
Kitchen is Json { writes_null = true }

// A worse grade is a later letter, and `greatest` skips a null.
fn kitchens(user: User) -> sql.Rows<Kitchen> {
  """
    select id, name, address, owner_id, greatest(
      (select grade from {results.summaries(user)} visit
        where visit.premises_id = kitchen.id and not is_void
        order by visited_on desc, place_in_day desc, visit.turn desc limit 1),
      (select max(grade) from {results.summaries(user)} visit
        where visit.premises_id = kitchen.id and needs_reinspection)) as grade
    from {access.premises(user)} kitchen
    """
}

data NewKitchen is Json { name: Name, address: Name, owner_id: Int }

fn register(supervisor: Supervisor, edit tx: Tx, new: NewKitchen) -> Created<Kitchen> {
  if tx.one<Int>("select id from {access.owners(supervisor)} where id = {new.owner_id}") is none {
    fail error.bad_request("No owner has that id.", code: "unknown_owner")
  }

  Created(row.required(tx.execute_one<Kitchen>("""
    insert into {access.premises_to_register(supervisor)} (name, address, owner_id)
    values ({new.name}, {new.address}, {new.owner_id}) returning *, null as grade
    """)))
}

fn list_premises(viewer: Viewer, paging: Paging) -> Page<Kitchen> {
  db.page<Kitchen>(kitchens(viewer.user), "id", paging.page())
}

fn show_premises(viewer: Viewer, id: Id<Premises>) -> Kitchen {
  error.found(db.find<Kitchen>(kitchens(viewer.user), id))
}
