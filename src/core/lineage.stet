// Which lot a wafer belonged to, and when. A split or a regrouping is a move of each of its wafers.
import json { Json }
import sql { Row }

// From `at` until its next move, the wafer is in `lot`, or out of the factory if that's none.
pub data Move is Row { at: Moment, lot: Text? }

pub type Refusal = already_in_a_lot | not_in_that_lot | moved_later | already_made

// Says why a wafer that has made these moves can't make `next` from `source`, or none if it can. A
// source of none is the world outside the factory.
pub fn refusal(made: [Move], source: Text?, next: Move) -> Refusal? {
  claim (result is none)
    == (source_of(made, made.size) == source
      and (made.last()?.at else next.at) <= next.at
      and every i, move in made { move != next or source_of(made, i) != source })
  claim (result is some(:moved_later)) == ((made.last()?.at else next.at) > next.at)

  latest = made.last() else return if source is none { none } else { :not_in_that_lot }
  if latest.at > next.at { return :moved_later }
  if latest.lot != source {
    return if source is none { :already_in_a_lot } else { :not_in_that_lot }
  }

  // A wafer that came straight back is in the right lot for a second copy of the same report.
  for index, move in made {
    if move == next and made.get(index - 1)?.lot == source { return :already_made }
  }

  none
}

// The most that one report may move, whether or not it lists them.
pub const most_wafers = 1000

// Why a whole-lot report is refused. It gets the first of these that applies.
pub type LotRefusal =
  | already_made  // A move that was made by an earlier copy of the report still stands.
  | empty_lot
  | lot_too_large
  | by_a_wafer(Refusal)

// Like `refusal`, for all the wafers that `lot` had at the time of `next`. Each has one list of
// moves. Those can't show an earlier copy of the report, which may have taken other wafers, so the
// caller has to look for one first.
pub fn lot_refusal(histories: [List<Move>], lot: Text, next: Move) -> LotRefusal? {
  claim result is not some(:already_made)
  claim (result is some(:empty_lot)) == (histories.size == 0)
  claim (result is some(:lot_too_large)) == (histories.size > 1000)
  claim (result is some(:by_a_wafer(:moved_later)))
    == (histories.size <= 1000
      and any made in histories { (made.last()?.at else next.at) > next.at })
  claim (result is none)
    == (1 <= histories.size <= 1000
      and every made in histories { refusal(made, lot, next) is none })

  // No wafer is taken from a lot that it wasn't in then, or from under a later move.
  claim if result is none {
    every made in histories {
      belonged(made, lot, next.at) and made[made.size - 1].at <= next.at
    }
  }

  if histories.is_empty() { return :empty_lot }
  if histories.size > most_wafers { return :lot_too_large }

  refusals = histories.filter_map(made => refusal(made, lot, next))
  if refusals.has(:moved_later) { return :by_a_wafer(:moved_later) }
  :by_a_wafer(try refusals.first())
}

// Where the wafer was before the move with this index.
spec fn source_of(moves: [Move], index: Int) -> Text? {
  if 0 < index <= moves.size { moves[index - 1].lot } else { none }
}

// A wafer's moves, in the order that it made them.
pub type Moves = List<Move> where it.is_sorted_by(move => move.at)

// A wafer belongs to a lot from the moment that it joins, and not at the moment that it leaves.
pub data Stay is Json { lot: Text, since: Moment, until: Moment? }

pub spec fn Stay.covers(self, lot: Str, at: Moment) -> Bool {
  @lot == lot and @since <= at and match @until {
    some(until) => at < until
    none => true
  }
}

// The wafer's last move up to that time was into that lot.
pub spec fn belonged(moves: [Move], lot: Str, at: Moment) -> Bool {
  any i in 0..moves.size { placed(moves, i, lot, at) }
}

spec fn placed(moves: [Move], i: Int, lot: Str, at: Moment) -> Bool {
  0 <= i < moves.size
    and moves[i].lot is some(joined)
    and joined == lot
    and moves[i].at <= at
    and every later in i + 1..moves.size { at < moves[later].at }
}

pub proof fn never_in_two_lots(moves: [Move], one: Str, other: Str, at: Moment) {
  claim if belonged(moves, one, at) and belonged(moves, other, at) { one == other }
}

pub fn stays(moves: Moves) -> List<Stay> {
  claim every lot: Text, at: Moment {
    (any stay in result { stay.covers(lot, at) }) == belonged(moves, lot, at)
  }

  var found = List<Stay>()
  for index, move in moves {
    invariant every lot: Text, at: Moment {
      (any stay in found { stay.covers(lot, at) })
        == any i in 0..index { placed(moves, i, lot, at) }
    }

    lot = move.lot else continue
    found.push(Stay { lot, since: move.at, until: moves.get(index + 1)?.at })
  }

  found
}

// Where a wafer is now, or when it last left the factory and from which lot.
pub type Place = in_lot(lot: Text) | left(at: Moment, lot: Text)

// It's none if the wafer has never been in a lot.
pub fn place(moves: [Move]) -> Place? {
  claim (result is none) == every move in moves { move.lot is none }
  claim every each: Place { (result == each) == is_at(moves, each) }

  for index, move in reverse moves {
    lot = move.lot else continue
    departure = moves.get(index + 1) else return :in_lot(lot)
    return :left(departure.at, lot)
  }

  none
}

// Its latest move was into that lot, or it left that lot then and hasn't joined one since.
pub spec fn is_at(moves: [Move], place: Place) -> Bool {
  match place {
    :in_lot(lot) => moves.last()?.lot == lot
    :left(at, lot) => any i in 1..moves.size {
      moves[i - 1].lot == lot
        and moves[i].at == at
        and every later in i..moves.size { moves[later].lot is none }
    }
  }
}
