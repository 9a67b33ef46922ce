// Checks reported moves against those that their wafers have made, and saves them.
import error
import json { Json }
import server/db { Tx }
import /src/access { Recorder }
import /src/core/lineage { Move, most_wafers }
import /src/core/names { Name }
import /src/storage/moves as storage { Recent, SavedMove }
import ./conflicts
import ./reports

// A source of none is the world outside the factory.
pub fn move_wafers(recorder: Recorder, edit tx: Tx, wafers: [Name], source: Text?, move: Move) {
  reports.check_time(move.at, "at")
  recent = storage.recent_moves(edit tx, wafers, move.at)
  for index, wafer in wafers {
    if lineage.refusal(made_by(recent, wafer), source, move) is some(refusal) {
      fail conflicts.of_listed_wafer(refusal, index)
    }
  }

  save_moves(recorder, edit tx, wafers, recent, move, taken_lot: none)
}

pub data Taken is Json { wafers: List<Text> }

pub fn move_whole_lot(recorder: Recorder, edit tx: Tx, lot: Text, move: Move) -> Taken {
  // It asks for the report's lot and time, and never goes on with an answer that was cut short.
  claim before storage.wafers_in(_, asked, when, limit) {
    asked == lot and when == move.at and limit > 1000
  }

  claim if succeeds {
    any storage.wafers_in(_, _, _, _) returned found {
      1 <= found.size <= 1000 and is_permutation(result.wafers, found) and result.wafers.is_sorted()
    }
  }

  // The reply names just the wafers that are moved, and each was then in the lot.
  claim save_moves.calls.size <= 1
  claim if succeeds {
    any save_moves(_, _, moved, _, saved, _) returned _ { moved == result.wafers and saved == move }
  }

  claim before save_moves(_, _, moved, checked, _, _) {
    (any storage.recent_moves(_, _, _) returned loaded { identical(checked, loaded) })
      and every wafer in moved { lineage.belonged(made_by(checked, wafer), lot, move.at) }
  }

  // Nothing is saved if an earlier copy's moves are found, and a later copy can find these.
  claim before save_moves(_, _, _, _, saved, marked) {
    marked == lot and storage.was_taken_whole(_, lot, saved) returned false
  }

  reports.check_time(move.at, "at")
  if storage.was_taken_whole(edit tx, lot, move) { fail conflicts.of_whole_lot(:already_made) }

  // They're sorted here, since the database may not order names by their bytes.
  wafers = storage.wafers_in(edit tx, lot, move.at, most_wafers + 1).sorted()
  recent = storage.recent_moves(edit tx, wafers, move.at)
  if lineage.lot_refusal(wafers.map(wafer => made_by(recent, wafer)), lot, move) is some(refusal) {
    fail conflicts.of_whole_lot(refusal)
  }

  save_moves(recorder, edit tx, wafers, recent, move, taken_lot: lot)
  Taken { wafers }
}

fn made_by(recent: Recent, wafer: Str) -> List<Move> {
  (recent.get(wafer) else []).map(saved => saved.move)
}

fn save_moves(
  recorder: Recorder,
  edit tx: Tx,
  wafers: [Text],
  recent: Recent,
  move: Move,
  taken_lot: Text?,
) {
  claim reports.add_rows.calls.size <= 1
  claim if succeeds {
    any reports.add_rows<access.Moves, SavedMove, Str>(rows: added) returned _ {
      added.size == wafers.size and every i, row in added {
        row.wafer == wafers[i] and row.move == move and row.taken_lot == taken_lot
      }
    }
  }

  rows = wafers.map(wafer => {
    made = recent.get(wafer) else []
    SavedMove { wafer, step: (made.last()?.step else 0) + 1, move, taken_lot }
  })

  _ = reports.add_rows(edit tx, access.moves_for(recorder), rows, row => row.wafer[..])
}

// Only the latest can go, since each move was checked against the one before it.
pub fn withdraw(recorder: Recorder, edit tx: Tx, wafer: Str, move: Move) {
  saved = error.found(storage.latest_move(edit tx, wafer))
  if saved.move != move { fail conflicts.not_latest() }
  storage.delete_move(recorder, edit tx, saved)
}
