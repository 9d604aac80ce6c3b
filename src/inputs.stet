// What several routes read from a request.

pub type Name = Text
  where it.char_count() <= 200 and not it.is_blank(), "must have 1 to 200 characters"
