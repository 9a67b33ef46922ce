// The routes that put wafers in lots, move them between lots and take them out again. This has
// the forms of their requests, and moving.stet carries those out.
import error
import json { Json }
import server/db { Tx }
import server/http
import server/verbs { Verbs }
import /src/access { Recorder }
import /src/core/lineage { Move, most_wafers }
import /src/core/names { Name, NewName }
import ./moving
import ./queries { Strict }

pub fn add_routes(edit router: http.Router<Text>) {
  router.change("POST /arrivals", record_arrival)
  router.change("POST /moves", record_move)
  router.change("POST /departures", record_departure)
  router.change("DELETE /moves", withdraw_move)
}

type Wafers<N: Key + Copy> = List<N>
  where 1 <= it.size <= most_wafers, "must name 1 to 1000 wafers",
    Set.of(it).size == it.size, "can't name a wafer twice"

data Arrival is Json { at: Moment, lot: NewName, wafers: Wafers<NewName> }

fn record_arrival(recorder: Recorder, edit tx: Tx, arrival: Arrival) {
  move = Move { at: arrival.at, lot: arrival.lot }
  moving.move_wafers(recorder, edit tx, arrival.wafers, none, move)
}

// Which of a lot's wafers a move or a departure takes.
type Selection = listed(Wafers<Name>) | whole_lot

// A request says that by sending just one of two fields. Each form declares them itself, since
// sharing them in a format.Flat changes which field is named when a body has several faults.
fn Selection.of(listed: Wafers<Name>?, is_whole_lot: Bool) -> Selection {
  match (listed, is_whole_lot) {
    (some(wafers), false) => :listed(wafers)
    (none, true) => :whole_lot
    (none, false) => fail error.with_field(error.bad_request("is needed"), "wafers")
    (some(_), true) =>
      fail error.with_field(error.bad_request("can't be sent with whole_lot"), "wafers")
  }
}

// It's a split if `to` is a new lot, and a regrouping if that has wafers already.
data Transfer {
  at: Moment,
  from: Name,
  to: NewName,
  wafers: Wafers<Name>? = none,
  whole_lot: Bool = false,
}

Transfer is Json { null_is_none = false }

fn record_move(recorder: Recorder, edit tx: Tx, transfer: Transfer) -> http.Response {
  selection = Selection.of(transfer.wafers, transfer.whole_lot)
  if transfer.to == transfer.from {
    fail error.with_field(error.bad_request("must be another lot", code: "same_lot"), "to")
  }

  leave_lot(recorder, edit tx, selection, transfer.from, Move { at: transfer.at, lot: transfer.to })
}

data Departure { at: Moment, lot: Name, wafers: Wafers<Name>? = none, whole_lot: Bool = false }
Departure is Json { null_is_none = false }

fn record_departure(recorder: Recorder, edit tx: Tx, departure: Departure) -> http.Response {
  selection = Selection.of(departure.wafers, departure.whole_lot)
  leave_lot(recorder, edit tx, selection, departure.lot, Move { at: departure.at, lot: none })
}

fn leave_lot(
  recorder: Recorder,
  edit tx: Tx,
  selection: Selection,
  lot: Text,
  move: Move,
) -> http.Response {
  match selection {
    :listed(wafers) => {
      moving.move_wafers(recorder, edit tx, wafers, lot, move)
      http.empty(204)
    }
    :whole_lot => {
      taken = moving.move_whole_lot(recorder, edit tx, lot, move)

      // A retry with the same key has no other way to learn which wafers were taken.
      http.json(200, json.encode(taken)).any_repeat()
    }
  }
}

// `to` is the lot that the wafer joined, and is left out for a departure. Two moves in a row never
// have the same one, so a request that's sent twice doesn't withdraw the move before as well.
data WhichMove is http.Query { wafer: Name, at: Moment, to: Name? = none }

fn withdraw_move(recorder: Recorder, edit tx: Tx, query: Strict<WhichMove>) {
  which = query.fields
  moving.withdraw(recorder, edit tx, which.wafer, Move { at: which.at, lot: which.to })
}
