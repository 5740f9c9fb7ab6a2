// What the handlers of `change_then` routes return.
import server/db
import server/http

// The id of what a change saved. The reply is made from it afresh, even for a repeated request, so
// it never shows a value that has since been converted or deleted.
pub type Saved<K> = http.Noted<db.NoNote, K>

pub fn saved<K: Owned>(take id: K) -> Saved<K> { http.Noted { note: (), reply: id } }
