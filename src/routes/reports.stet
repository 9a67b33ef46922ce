// What the routes that take reports from the factory have in common.
import error

// How far a sender's clock may be ahead of ours.
const clock_allowance = 5m

// A report says what has already happened. One that's dated years ahead by mistake would hold up
// every later move of its wafers, or vouch for handling that is still to come.
pub fn check_time(at: Moment, field: Str) {
  if not (Moment.epoch() <= at <= Clock.now() + clock_allowance) {
    fail error.with_field(
      error.bad_request("must be between 1970 and now", code: "bad_time"),
      field,
    )
  }
}
