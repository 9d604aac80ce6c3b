// A poor result's re-inspection is the first later visit by another inspector.
import sql { Row, Rows, Sql }
import server/db { Tx }
import ./access { User }
import ./standing { Standing }
import ./visits { Visit }

// Whether the visit `later` could be the re-inspection of `earlier`.
const follows_up: Sql = "{visits.are_in_order} and later.inspector_id <> earlier.inspector_id"

// ## The poor result's end

pub data WithNeed is Row { standing: Standing, needs_reinspection: Bool }

fn with_need(user: User, counted: Rows<Visit>) -> Rows<WithNeed> {
  """
    select *, is_poor and {visits.counts}
      and not exists (select 1 from {counted} later where {follows_up})
      as needs_reinspection
    from {standing.reports(user)} earlier
    """
}

// The poor results that await a re-inspection.
pub fn due_results(user: User) -> Rows<WithNeed> {
  with_need(user, visits.counted(user)).where("needs_reinspection")
}

// ## The re-inspection's end

pub data WithBothEnds is Row { report: WithNeed, reinspection_of: Int? }

// A visit that settles any result settles the last poor one before it, so only that one is tried.
// The innermost `later` is that result's re-inspection, and the outer one is the report itself.
//
// Keep these rows short. A statement of over about 8 KB, with all its rows written out, is planned
// again at every call, which takes several times as long as running it.
pub fn with_both_ends(user: User) -> Rows<WithBothEnds> {
  counted = visits.counted(user)
  """
    select *,
      (select id from (
          select * from {counted} earlier where {visits.are_in_order} and is_poor
          order by {visits.latest_first} limit 1) earlier
        where later.id = (
          select id from {counted} later where {follows_up}
          order by {visits.earliest_first} limit 1)) as reinspection_of
    from {with_need(user, counted)} later
    """
}

// ## Who may visit

// Whether a new visit would come after its inspector's poor result, with nobody else's between.
// The database also refuses one that isn't poor itself, but its refusal has no code.
pub fn follows_own_poor_result(edit tx: Tx, inspector: User, ahead: Rows<Visit>) -> Bool {
  preceded_by = tx.one<Int>("""
    select inspector_id from {ahead} visit where (is_poor or inspector_id <> {inspector.id})
    order by {visits.latest_first} limit 1
    """)
  preceded_by == some(inspector.id)
}
