// Which lot a wafer belonged to, and when. A split or a regrouping is a move of each of its wafers.
import sql { Row }

// From `at` until its next move, the wafer is in `lot`, or out of the factory if that's none.
pub data Move is Row { at: Moment, lot: Text? }

pub type Refusal = already_in_a_lot | not_in_that_lot | moved_later

// Says why a wafer can't leave `source` at this time, or none if it can. A source of none is the
// world outside the factory.
pub fn refusal(latest: Move?, source: Text?, at: Moment) -> Refusal? {
  claim (result is none) == match latest {
    some(move) => move.lot == source and move.at <= at
    none => source is none
  }

  move = latest else return if source is none { none } else { :not_in_that_lot }
  if move.at > at { return :moved_later }
  if move.lot == source { return none }
  if source is none { :already_in_a_lot } else { :not_in_that_lot }
}
