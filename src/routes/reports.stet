// What the routes that take reports from the factory have in common.
import error
import json { Json }
import sql
import server/db { Tx }
import server/http

pub type Batch<T> = List<T> where it.size <= 10_000, "can have at most 10000 records"

// Room for a full batch, even if every name is as long as it can be.
pub fn batch_options() -> http.Options { http.Options { max_body: 32 << 20, cpu: 2s } }

// A record has no id apart from what it says, so one that's already saved is just counted.
pub data Receipt is Json { added: Int, repeated: Int }

// How far a sender's clock may be ahead of ours.
const clock_allowance = 5m

// A report says what has already happened. One that's dated years ahead by mistake would hold up
// every later move of its wafers, or vouch for handling that is still to come.
pub fn check_time(at: Moment, field: Str) {
  if not (Moment.epoch() <= at <= Clock.now() + clock_allowance) {
    fail error.with_field(
      error.bad_request("must be between 1970 and now", code: "bad_time"),
      field,
    )
  }
}

// Returns how many were added. Reports that add the same rows in different orders would deadlock,
// so they go in order of `key`, which has to tell any two different rows apart.
pub fn add_rows<T: sql.Named, R: sql.Row, K: Ordered>(
  edit tx: Tx,
  table: sql.Writable<T, sql.Everyone>,
  take rows: List<R>,
  key: fn(R) -> K,
  on_conflict: sql.Conflict<T, sql.Everyone>? = none,
) -> Int {
  rows.sort_by(key)
  tx.insert_all(table, rows, on_conflict)
}
