// What several routes read from a request.
import error
import server/http
import server/owned

// A list's `after` and `limit`, from the query string.
pub type Paging = owned.Wanted<100>

pub type Name = Text
  where it.char_count() <= 200 and not it.is_blank(), "must have 1 to 200 characters"

pub type Prose = Text
  where it.char_count() <= 2000 and not it.is_blank(), "must have 1 to 2000 characters"

// A list with an entry for each of a checklist's items, or for some of them.
pub type ItemList<T> = List<T> where 1 <= it.size <= 300, "must have 1 to 300 entries"

// This fits an ItemList that has the longest Prose in every entry.
pub const large_body = http.Options { max_body: 8 << 20 }

// A 400 that has the item's code as its field.
pub fn wrong_item(item: Str, reason: error.Sentence, code: error.Sentence) -> error.Error {
  error.with_field(error.bad_request(reason, code), item)
}

pub fn check_distinct(items: [Text]) {
  var seen = Set<Text>()
  for item in items {
    if seen.has(item) {
      fail wrong_item(item, "is listed twice", code: "repeated_item")
    }

    seen.add(item)
  }
}
