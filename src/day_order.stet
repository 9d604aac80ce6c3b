// A date can't settle the order of one day's visits, so a report has to say where it goes.
// Within a day, visits go by their place and then by their turn. A report's turn is its id, unless
// it replaces one with the same date. It then inherits that one's place and turn.
import json { Json }
import sql { Row }

pub type SameDay = before | after
pub SameDay is Json

// A visit's place is 0 unless it was put before others. Visits that share a place go by their
// turns, so a new one at 0 comes last.
pub type Place = Int where it <= 0

// A saved report.
pub data Slot is Row { place_in_day: Place, turn: Int, is_void: Bool }

fn Slot.is_before(self, other: Slot) -> Bool {
  (@place_in_day, @turn) < (other.place_in_day, other.turn)
}

// Where a new report goes. Unless it inherits a turn, its own is later than any that's saved.
pub data Placing { place: Place, inherited_turn: Int? = none }

pub type Refusal = same_day_needed | same_day_conflict

// Whether a visit is on the other side of the new report from the one that `same_day` gives.
spec fn belies(visit: Slot, same_day: SameDay?, placing: Placing) -> Bool {
  is_ahead = if visit.place_in_day != placing.place {
    visit.place_in_day < placing.place
  } else if placing.inherited_turn is some(turn) {
    if visit.turn == turn { return false }
    visit.turn < turn
  } else {
    true
  }

  not visit.is_void and same_day == some(if is_ahead { SameDay.before } else { SameDay.after })
}

// `day` has the kitchen's reports for that day, and `replaced` is the one among them that the new
// report replaces.
pub fn place(day: [Slot], replaced: Slot?, same_day: SameDay?) -> Placing {
  // The harm: a report is accepted, and counts in another order than its inspector gave.
  claim if succeeds { not day.any(visit => belies(visit, same_day, result)) }

  claim if replaced is none { succeeds == (same_day is not none or day.is_empty()) }
  claim if replaced is some(void) {
    kept = Placing { place: void.place_in_day, inherited_turn: void.turn }
    if day.any(visit => belies(visit, same_day, kept)) {
      fails
    } else {
      succeeds and result == kept
    }
  }

  if replaced is some(void) {
    visits = day.filter(report => not report.is_void)
    has_conflict = match same_day {
      some(:before) => visits.any(visit => visit.is_before(void))
      some(:after) => visits.any(visit => void.is_before(visit))
      none => false
    }

    if has_conflict { fail Refusal.same_day_conflict }
    return Placing { place: void.place_in_day, inherited_turn: void.turn }
  }

  taken = day.map(report => report.place_in_day)
  Placing { place: place_among(taken, same_day) else fail Refusal.same_day_needed }
}

// `taken` has the places of the kitchen's visits on that day. Returns none if there are some, and
// the report doesn't say where it goes.
fn place_among(taken: [Place], same_day: SameDay?) -> Place? {
  claim (result is none) == (same_day is none and not taken.is_empty())
  claim if taken.is_empty() { result is some(0) }
  claim if result is some(place) {
    every other in taken { (place < other) == (same_day is some(:before)) }
  }

  earliest = taken.min() else return 0
  match try same_day {
    :before => earliest - 1
    :after => 0
  }
}
