// What several routes read from a request.
import server/owned

// A list's `after` and `limit`, from the query string.
pub type Paging = owned.Wanted<100>

pub type Name = Text
  where it.char_count() <= 200 and not it.is_blank(), "must have 1 to 200 characters"

pub type Prose = Text
  where it.char_count() <= 2000 and not it.is_blank(), "must have 1 to 2000 characters"
