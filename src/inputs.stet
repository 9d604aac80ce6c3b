// What several routes read from a request.
import server/http
import server/owned

// A list's `after` and `limit`, from the query string.
pub type Paging = owned.Wanted<100>

pub type Name = Text
  where it.char_count() <= 200 and not it.is_blank(), "must have 1 to 200 characters"

pub type Prose = Text
  where it.char_count() <= 2000 and not it.is_blank(), "must have 1 to 2000 characters"

// A list with an entry for each of a checklist's items, or for some of them.
pub type ItemList<T> = List<T> where 1 <= it.size <= 300, "must have 1 to 300 entries"

// This fits an ItemList that has the longest Prose in every entry.
pub const large_body = http.Options { max_body: 8 << 20 }

pub fn has_repeats(codes: [Text]) -> Bool { Set.of(codes).size < codes.size }
