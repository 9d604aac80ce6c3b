// Tells a supervisor which kitchens failed the same critical item on two visits in a row.
import json { Json }
import sql { Row }
import time { Date }
import server/db { Page }
import server/http
import server/verbs { Verbs }
import ./access { Supervisor, User }
import ./day_order { Place }
import ./grading { Code }
import ./inputs { Paging }
import ./standing
import ./visits { Visit }

pub fn add_routes(edit router: http.Router<access.Login>) {
  router.read("GET /reports/repeat-critical-failures", list_repeats)
}

// One item and one pair of visits. Failing it three times in a row makes two of these.
data Repeat is Row {
  premises_id: Int,
  premises_name: Text,
  item: Code,
  title: Text,  // as the later visit's version words it
  earlier_inspection_id: Int,
  earlier_visited_on: Date,
  earlier_inspector_id: Int,
  earlier_inspector_name: Text,
  later_inspection_id: Int,
  later_visited_on: Date,
  later_place_in_day: Place = 0,
  later_turn: Int = 0,
  later_inspector_id: Int,
  later_inspector_name: Text,
}

Repeat is Json {
  skip later_place_in_day
  skip later_turn
}

data Filter is http.Query { premises_id: Int? = none, item: Code? = none, since: Date? = none }

// The latest comes first.
fn list_repeats(supervisor: Supervisor, filter: Filter, paging: Paging) -> Page<Repeat> {
  var rows = repeat_rows(supervisor)
  if filter.premises_id is some(id) { rows = rows.where("premises_id = {id}") }
  if filter.item is some(item) { rows = rows.where("item = {item}") }
  if filter.since is some(day) { rows = rows.where("later_visited_on >= {day}") }
  db.page<Repeat>(rows, visits.repeats_order<Repeat>(), paging.page())
}

// This is the critical breach as submitted, which is enough to pass over most visits.
data Inspected is Row { visit: Visit, has_critical_breach: Bool }

// The earlier visit is found among all that count, so a clean one in between ends the run. An item
// isn't a repeat if its owner has won it at either visit.
// `offset 0` has Postgres look up the breaches of each pair of visits. Without it, it may pair up
// all of the county's breaches by item first, which takes minutes.
fn repeat_rows(supervisor: Supervisor) -> sql.Rows<Repeat> {
  counted = visits.reports<Inspected>(supervisor.user).where("{visits.counts}")
  breaches = critical_breaches(supervisor.user)
  inspectors = access.inspectors(supervisor)
  """
    select premises.id as premises_id, premises.name as premises_name, again.item, again.title,
      earlier.id as earlier_inspection_id, earlier.visited_on as earlier_visited_on,
      earlier.inspector_id as earlier_inspector_id, earlier_by.name as earlier_inspector_name,
      later.id as later_inspection_id, later.visited_on as later_visited_on,
      later.place_in_day as later_place_in_day, later.turn as later_turn,
      later.inspector_id as later_inspector_id, later_by.name as later_inspector_name
    from {counted} later
    cross join lateral (
      select * from {counted} earlier where {visits.are_in_order}
      order by {visits.latest_first} limit 1) earlier
    cross join lateral (
      select item, title from {breaches} breach
      where breach.inspection_id = later.id and breach.item = any(array(
        select before.item from {breaches} before where before.inspection_id = earlier.id))
        and breach.item <> all(array(
          select unnest(won.items) from {standing.wins(supervisor.user)} won
          where won.inspection_id in (earlier.id, later.id)))
      offset 0) again
    join {access.premises(supervisor.user)} on premises.id = later.premises_id
    join {inspectors} earlier_by on earlier_by.id = earlier.inspector_id
    join {inspectors} later_by on later_by.id = later.inspector_id
    where later.has_critical_breach and earlier.has_critical_breach
    """
}

data Breach is Row { inspection_id: Int, item: Code, title: Text }

// The failed items that were critical in their own visit's version, as they were submitted.
fn critical_breaches(user: User) -> sql.Rows<Breach> {
  """
    select finding.inspection_id, finding.item, listed.title
    from {access.findings(user)}
    join {access.checklist_items()} listed
      on listed.checklist_id = finding.checklist_id and listed.code = finding.item
    where not finding.passed and listed.is_critical
    """
}
