// Finds a new report's place among its kitchen's visits, or refuses it. day_order.stet has the rule
// for one day, and this gives it the saved reports.
import time { Date }
import server/db { Tx }
import server/row_ids { Id }
import ./access { Premises, User }
import ./day_order { Placing, SameDay, Slot }
import ./reinspections
import ./replacements
import ./report_errors
import ./visits { Visit }

pub data NewVisit {
  kitchen: Id<Premises>,
  visited_on: Date,
  same_day: SameDay?,
  replaces: Int?,
  is_poor: Bool,
  record_anyway: Bool,
}

pub fn place(edit tx: Tx, inspector: User, new: NewVisit) -> Placing {
  inherited = inherited_slot(edit tx, inspector, new)
  day = tx.all<Slot>("""
    select place_in_day, turn, is_void from {visits.reports<Visit>(inspector)} report
    where premises_id = {new.kitchen} and visited_on = {new.visited_on}
    """)
  placing = day_order.place(day, inherited, new.same_day) catch e { fail report_errors.order(e) }

  // An inherited place was already accepted, whatever has been filed or voided around it since.
  if inherited is not none or (new.is_poor and new.record_anyway) { return placing }

  ahead = visits.ahead_of(inspector, new.kitchen, new.visited_on, placing.place)
  if reinspections.follows_own_poor_result(edit tx, inspector, ahead) {
    fail report_errors.same_inspector(new.is_poor)
  }

  placing
}

// Returns none unless it replaces a report with the same date.
fn inherited_slot(edit tx: Tx, inspector: User, new: NewVisit) -> Slot? {
  replaced = replacements.find_replaceable(edit tx, inspector, new.kitchen, try new.replaces)
    else fail report_errors.not_replaceable()
  if replaced.visited_on != new.visited_on { return none }
  Slot { place_in_day: replaced.place_in_day, turn: replaced.turn, is_void: true }
}
