// The wording of each 409 about a move.
import error
import /src/core/lineage { LotRefusal, Refusal }

// `index` is the wafer's place in the report's list.
pub fn of_listed_wafer(refusal: Refusal, index: Int) -> error.Error {
  error.with_field(error.conflict(reason(refusal), code: "{refusal}"), "wafers[{index}]")
}

pub fn of_whole_lot(refusal: LotRefusal) -> error.Error {
  match refusal {
    :already_made =>
      error.conflict("the whole lot has already made that move", code: "already_made")
    :empty_lot => error.conflict("the lot had no wafers at that time", code: "empty_lot")
    :lot_too_large =>
      error.conflict("the lot had over 1000 wafers at that time", code: "lot_too_large")
    :by_a_wafer(why) => error.conflict("one of the lot's wafers {reason(why)}", code: "{why}")
  }
}

pub fn not_latest() -> error.Error {
  error.conflict("that isn't the wafer's latest move", code: "not_latest")
}

table reason(refusal: Refusal) -> error.Sentence {
  :already_in_a_lot => "is already in a lot"
  :not_in_that_lot  => "isn't in that lot"
  :moved_later      => "has a move at a later time"
  :already_made     => "has already made that move at that time"
}
