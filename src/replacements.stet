// A void report may be replaced once, by its own inspector at the same kitchen. With the same
// date, the replacement keeps what was overturned.
import sql { Row, Rows }
import server/db { Tx }
import server/row_ids { Id }
import ./access { Premises, User }
import ./grading { Code }
import ./visits { Visit }

pub data Link is Row { replaced_id: Int?, replaced_by: Int }

// Which report replaced which.
pub fn links(user: User) -> Rows<Link> {
  "select replaces as replaced_id, id as replaced_by from {access.inspections(user)}"
}

// Returns none unless this inspector may replace that report now.
pub fn find_replaceable(edit tx: Tx, inspector: User, kitchen: Id<Premises>, id: Int) -> Visit? {
  tx.one<Visit>("""
    select * from {visits.reports<Visit>(inspector)} report
    where id = {id} and premises_id = {kitchen} and inspector_id = {inspector.id} and is_void
      and not exists (select 1 from {links(inspector)} link where replaced_id = {id})
    """)
}

// Returns the items that the owner won on the reports whose turn a new one inherits. Those are an
// unbroken chain of replacements with one date. This reads all of their decisions, since a report
// in between may have passed an item or kept none.
pub fn overturned_before(
  edit tx: Tx,
  inspector: User,
  kitchen: Id<Premises>,
  inherited_turn: Int?,
) -> List<Code> {
  turn = inherited_turn else return []
  tx.all<Code>("""
    select distinct unnest(overturned) from {visits.reports<Visit>(inspector)} report
    join {access.decisions(inspector)} on decision.inspection_id = report.id
    where premises_id = {kitchen} and turn = {turn}
    """)
}
