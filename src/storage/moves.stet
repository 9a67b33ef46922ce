// The statements for reporting and withdrawing moves.
import sql { Row }
import server/db { Tx }
import /src/access { Recorder }
import /src/core/lineage { Move }
import ./stays

// A wafer's moves are numbered from 1. If a whole-lot report made this one, `taken_lot` is the lot
// that it took.
pub data SavedMove { wafer: Text, step: Int, move: Move, taken_lot: Text? }
pub SavedMove is Row { taken_lot as "whole_lot" }

// Each wafer's moves, in order. One that has never been in a lot has no entry.
pub type Recent = Map<Text, List<SavedMove>>

// Returns all that a move at this time is checked against, in order: each wafer's latest move, any
// that it made at that very moment, and the one before those.
pub fn recent_moves(edit tx: Tx, wafers: [Text], at: Moment) -> Recent {
  rows = tx.all<SavedMove>("""
    select wafer, step, at, lot, whole_lot from {stays.of_wafers(wafers)} stay
    where until is null or until = {at} order by wafer, step
    """)
  rows.group_by(row => row.wafer)
}

// Returns up to `limit` of the wafers that were in the lot at that time, in no particular order.
pub fn wafers_in(edit tx: Tx, lot: Str, at: Moment, limit: Size) -> List<Text> {
  joined = access.moves().where("move.lot = {lot}")
  tx.all<Text>("select wafer from {stays.covering(joined, at)} limit {limit}")
}

// Whether any move stands that was made by a whole-lot report with these lots and this time.
pub fn was_taken_whole(edit tx: Tx, lot: Text, move: Move) -> Bool {
  tx.one<Text>("""
    select wafer from {access.moves()}
    where whole_lot = {lot} and at = {move.at} and lot is not distinct from {move.lot} limit 1
    """)
    is not none
}

pub fn latest_move(edit tx: Tx, wafer: Str) -> SavedMove? {
  tx.one<SavedMove>(
    "select * from {access.moves()} where wafer = {wafer} order by step desc limit 1"
  )
}

pub fn delete_move(recorder: Recorder, edit tx: Tx, saved: SavedMove) {
  tx.must_change(
    "delete from {access.moves_for(recorder)} where wafer = {saved.wafer} and step = {saved.step}"
  )
}
