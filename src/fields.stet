// The kinds of value that callers send, with their limits.
import server/owned

pub type Name = Text where 1 <= it.char_count() <= 100 and not it.is_blank()
pub type Note = Text where it.char_count() <= 1000

// Reads a list's `after` and `limit` from the query string.
pub type Paging = owned.Wanted<100>
