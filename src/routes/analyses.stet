// What the routes that analyze a period's records have in common.
import error
import semaphore
import tasks
import server/http
import /src/storage/periods { Period }

// An analysis works in memory, so this bounds the rows that it reads from each table.
pub const most_rows = 1_000_000

pub fn options() -> http.Options { http.Options { time_limit: 120s, cpu: 5s, memory: 1 << 30 } }

// Analyses take turns, so that a burst of large ones leaves memory and connections for reports.
pub locked port Analyses = semaphore.Semaphore

pub const at_once = 2

pub fn in_turn<R>(analyze: fn() -> R fails error.Error) -> R {
  semaphore.with_permit(Analyses, 60s, () => analyze()) catch tasks.CancelReason(_) {
    fail error.unavailable("other analyses are still running")
  }
}

pub fn checked_period(from: Moment?, to: Moment?) -> Period {
  if from is some(start) and to is some(end) and end <= start {
    fail error.with_field(error.bad_request("must be later than from", code: "bad_time"), "to")
  }

  Period { from, to }
}
