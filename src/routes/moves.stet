// The routes that put wafers in lots, move them between lots and take them out again.
import error
import json { Json }
import server/db { Tx }
import server/http
import server/verbs { Verbs }
import /src/access { Recorder }
import /src/core/lineage { LotRefusal, Move, Refusal, most_wafers }
import /src/core/names { Name, NewName }
import /src/storage/moves as storage { Recent, SavedMove }
import ./queries { Strict }
import ./reports

pub fn add_routes(edit router: http.Router<Text>) {
  router.change("POST /arrivals", record_arrival)
  router.change("POST /moves", record_move)
  router.change("POST /departures", record_departure)
  router.change("DELETE /moves", withdraw_move)
}

type Wafers<N: Key + Copy> = List<N>
  where 1 <= it.size <= most_wafers, "must name 1 to 1000 wafers",
    Set.of(it).size == it.size, "can't name a wafer twice"

data Arrival is Json { at: Moment, lot: NewName, wafers: Wafers<NewName> }

fn record_arrival(recorder: Recorder, edit tx: Tx, arrival: Arrival) {
  move_wafers(recorder, edit tx, arrival.wafers, none, Move { at: arrival.at, lot: arrival.lot })
}

// It's a split if `to` is a new lot, and a regrouping if that has wafers already.
data Transfer {
  at: Moment,
  from: Name,
  to: NewName,
  wafers: Wafers<Name>? = none,
  whole_lot: Bool = false,
}

Transfer is Json { null_is_none = false }

fn record_move(recorder: Recorder, edit tx: Tx, transfer: Transfer) -> http.Response {
  check_one_of(transfer.wafers, transfer.whole_lot)
  if transfer.to == transfer.from {
    fail error.with_field(error.bad_request("must be another lot", code: "same_lot"), "to")
  }

  move = Move { at: transfer.at, lot: transfer.to }
  leave_lot(recorder, edit tx, transfer.wafers, transfer.from, move)
}

data Departure { at: Moment, lot: Name, wafers: Wafers<Name>? = none, whole_lot: Bool = false }
Departure is Json { null_is_none = false }

fn record_departure(recorder: Recorder, edit tx: Tx, departure: Departure) -> http.Response {
  check_one_of(departure.wafers, departure.whole_lot)
  move = Move { at: departure.at, lot: none }
  leave_lot(recorder, edit tx, departure.wafers, departure.lot, move)
}

fn check_one_of(listed: Wafers<Name>?, is_whole_lot: Bool) {
  if listed is none and not is_whole_lot {
    fail error.with_field(error.bad_request("is needed"), "wafers")
  }

  if listed is not none and is_whole_lot {
    fail error.with_field(error.bad_request("can't be sent with whole_lot"), "wafers")
  }
}

data Taken is Json { wafers: List<Text> }

// With no list, it takes the whole lot.
fn leave_lot(
  recorder: Recorder,
  edit tx: Tx,
  listed: Wafers<Name>?,
  lot: Text,
  move: Move,
) -> http.Response {
  if listed is some(wafers) {
    move_wafers(recorder, edit tx, wafers, lot, move)
    return http.empty(204)
  }

  // A retry with the same key has no other way to learn which wafers were taken.
  http.json(200, json.encode(move_whole_lot(recorder, edit tx, lot, move))).any_repeat()
}

// `to` is the lot that the wafer joined, and is left out for a departure. Two moves in a row never
// have the same one, so a request that's sent twice doesn't withdraw the move before as well.
data WhichMove is http.Query { wafer: Name, at: Moment, to: Name? = none }

// Only the latest can go, since each move was checked against the one before it.
fn withdraw_move(recorder: Recorder, edit tx: Tx, query: Strict<WhichMove>) {
  which = query.fields
  saved = error.found(storage.latest_move(edit tx, which.wafer))
  if saved.move != (Move { at: which.at, lot: which.to }) {
    fail error.conflict("that isn't the wafer's latest move", code: "not_latest")
  }

  storage.delete_move(recorder, edit tx, saved)
}

fn move_wafers(recorder: Recorder, edit tx: Tx, wafers: [Name], source: Text?, move: Move) {
  reports.check_time(move.at, "at")
  recent = storage.recent_moves(edit tx, wafers, move.at)
  for index, wafer in wafers {
    if lineage.refusal(made_by(recent, wafer), source, move) is some(refusal) {
      fail error.with_field(error.conflict(reason(refusal), code: "{refusal}"), "wafers[{index}]")
    }
  }

  save_moves(recorder, edit tx, wafers, recent, move, taken_lot: none)
}

fn move_whole_lot(recorder: Recorder, edit tx: Tx, lot: Text, move: Move) -> Taken {
  // It asks for the report's lot and time, and never goes on with an answer that was cut short.
  claim before storage.wafers_in(_, asked, when, limit) {
    asked == lot and when == move.at and limit > 1000
  }

  claim if succeeds {
    any storage.wafers_in(_, _, _, _) returned found {
      1 <= found.size <= 1000 and is_permutation(result.wafers, found) and result.wafers.is_sorted()
    }
  }

  // The reply names just the wafers that are moved, and each was then in the lot.
  claim save_moves.calls.size <= 1
  claim if succeeds {
    any save_moves(_, _, moved, _, saved, _) returned _ { moved == result.wafers and saved == move }
  }

  claim before save_moves(_, _, moved, checked, _, _) {
    (any storage.recent_moves(_, _, _) returned loaded { identical(checked, loaded) })
      and every wafer in moved { lineage.belonged(made_by(checked, wafer), lot, move.at) }
  }

  // Nothing is saved if an earlier copy's moves are found, and a later copy can find these.
  claim before save_moves(_, _, _, _, saved, marked) {
    marked == lot and storage.was_taken_whole(_, lot, saved) returned false
  }

  reports.check_time(move.at, "at")

  // The lot may have other wafers at that time by now, so their own moves wouldn't show a repeat.
  if storage.was_taken_whole(edit tx, lot, move) {
    fail error.conflict("the whole lot has already made that move", code: "already_made")
  }

  // They're sorted here, since the database may not order names by their bytes.
  wafers = storage.wafers_in(edit tx, lot, move.at, most_wafers + 1).sorted()
  recent = storage.recent_moves(edit tx, wafers, move.at)
  if lineage.lot_refusal(wafers.map(wafer => made_by(recent, wafer)), lot, move) is some(refusal) {
    fail lot_conflict(refusal)
  }

  save_moves(recorder, edit tx, wafers, recent, move, taken_lot: lot)
  Taken { wafers }
}

fn made_by(recent: Recent, wafer: Str) -> List<Move> {
  (recent.get(wafer) else []).map(saved => saved.move)
}

fn save_moves(
  recorder: Recorder,
  edit tx: Tx,
  wafers: [Text],
  recent: Recent,
  move: Move,
  taken_lot: Text?,
) {
  claim reports.add_rows.calls.size <= 1
  claim if succeeds {
    any reports.add_rows<access.Moves, SavedMove, Str>(rows: added) returned _ {
      added.size == wafers.size and every i, row in added {
        row.wafer == wafers[i] and row.move == move and row.taken_lot == taken_lot
      }
    }
  }

  rows = wafers.map(wafer => {
    made = recent.get(wafer) else []
    SavedMove { wafer, step: (made.last()?.step else 0) + 1, move, taken_lot }
  })

  _ = reports.add_rows(edit tx, access.moves_for(recorder), rows, row => row.wafer[..])
}

fn lot_conflict(refusal: LotRefusal) -> error.Error {
  match refusal {
    :empty_lot => error.conflict("the lot had no wafers at that time", code: "empty_lot")
    :lot_too_large =>
      error.conflict("the lot had over 1000 wafers at that time", code: "lot_too_large")
    :by_a_wafer(why) => error.conflict("one of the lot's wafers {reason(why)}", code: "{why}")
  }
}

table reason(refusal: Refusal) -> error.Sentence {
  :already_in_a_lot => "is already in a lot"
  :not_in_that_lot  => "isn't in that lot"
  :moved_later      => "has a move at a later time"
  :already_made     => "has already made that move at that time"
}
