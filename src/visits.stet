// Which reports count as visits, and in what order. Queries take both from here.
import sql { Order, Row, Rows, Sql }
import time { Date }
import server/row_ids { Id }
import ./access { Inspections, Premises, User }
import ./day_order { Place }

// ## Which count

// What it takes to compare a report with the others.
pub data Visit is Row {
  id: Id<Inspections>,
  premises_id: Int,
  inspector_id: Int,
  visited_on: Date,
  place_in_day: Place,
  turn: Int,
  is_void: Bool,
  is_poor: Bool,
}

// Every report, void or not. R is a `Visit`, or a record that has one and more of the table's
// columns.
pub fn reports<R: Row + record of Row>(user: User) -> Rows<R> {
  """
    select *, coalesce(inherited_turn, id) as turn, voiding.inspection_id is not null as is_void
    from {access.inspections(user)}
    left join {access.void_ids()} voiding on voiding.inspection_id = inspection.id
    """
}

// Whether a report counts as a visit.
pub const counts: Sql = "not is_void"

// Whatever compares one visit with another goes by these.
pub fn counted(user: User) -> Rows<Visit> { reports<Visit>(user).where("{counts}") }

// ## Their order
// Visits go by their day, then their place in it, and then their turn. day_order.stet explains the
// last two. The database's indexes have the same order.

pub const earliest_first: Sql = "visited_on, place_in_day, turn"
pub const latest_first: Sql = "visited_on desc, place_in_day desc, turn desc"

// Whether the reports that a query calls `earlier` and `later` are of one kitchen, in that order.
pub const are_in_order: Sql = """
  earlier.premises_id = later.premises_id
    and (earlier.visited_on, earlier.place_in_day, earlier.turn)
      < (later.visited_on, later.place_in_day, later.turn)
  """

// The visits that would be ahead of a new report there, whose turn would be the last.
pub fn ahead_of(user: User, kitchen: Id<Premises>, day: Date, place: Place) -> Rows<Visit> {
  counted(user).where("premises_id = {kitchen} and (visited_on, place_in_day) <= ({day}, {place})")
}

// A page's order can't be built from parts, so each list's is written out here. R is the list's
// record, which needs these columns even if its JSON leaves them out.

pub fn due_order<R: Row>() -> Order<R> { "visited_on, place_in_day, turn" }

// A history has void reports too, and a replacement is just ahead of the one whose turn it has.
pub fn history_order<R: Row>() -> Order<R> {
  "visited_on desc, place_in_day desc, turn desc, id desc"
}

pub fn repeats_order<R: Row>() -> Order<R> {
  "later_visited_on desc, later_place_in_day desc, later_turn desc, item desc"
}
