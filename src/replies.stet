// A change that replies with a row is added with `change_then`. Its handler returns only the row's
// id, so a repeat under the same idempotency-key header is shown the row as it is by then.
import server/db
import server/http

pub type Saved = http.Noted<db.NoNote, Int>

pub fn saved(id: Int) -> Saved { http.Noted { note: (), reply: id } }
