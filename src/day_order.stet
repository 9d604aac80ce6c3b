// A date can't settle the order of one day's visits, so a report has to say where it goes.
// A kitchen's visits are ordered by `(visited_on, place_in_day, turn)`. A report's turn is its id,
// unless it replaces one with the same date. It then inherits that one's place and turn.
import json { Json }

pub type SameDay = before | after
pub SameDay is Json

// A visit's place is 0 unless it was put before others. Visits that share a place go by their
// turns, so a new one at 0 comes last.
pub type Place = Int where it <= 0

// `taken` has the places of the kitchen's visits on that day. Returns none if there are some, and
// the report doesn't say where it goes.
pub fn place_among(taken: [Place], same_day: SameDay?) -> Place? {
  claim (result is none) == (same_day is none and not taken.is_empty())
  claim if taken.is_empty() { result is some(0) }
  claim if result is some(place) {
    every other in taken { (place < other) == (same_day is some(:before)) }
  }

  earliest = taken.min() else return 0
  match try same_day {
    :before => earliest - 1
    :after => 0
  }
}
