// A void report may be replaced once, by its own inspector at the same kitchen.
import sql { Row, Rows }
import server/db { Tx }
import server/row_ids { Id }
import ./access { Premises, User }
import ./visits { Visit }

pub data Link is Row { replaced_id: Int?, replaced_by: Int }

// Which report replaced which.
pub fn links(user: User) -> Rows<Link> {
  "select replaces as replaced_id, id as replaced_by from {access.inspections(user)}"
}

// Returns none unless this inspector may replace that report now.
pub fn find_replaceable(edit tx: Tx, inspector: User, kitchen: Id<Premises>, id: Int) -> Visit? {
  tx.one<Visit>("""
    select * from {visits.reports<Visit>(inspector)} report
    where id = {id} and premises_id = {kitchen} and inspector_id = {inspector.id} and is_void
      and not exists (select 1 from {links(inspector)} link where replaced_id = {id})
    """)
}
