// The routes for handling records, which may come late and in any order.
import error
import json { Json }
import server/db { Tx }
import server/http
import server/verbs { Verbs }
import /src/access { Recorder }
import /src/core/handling { Equipment, Handling, Kind }
import /src/core/names { Name, NewName }
import ./queries { Strict }
import ./reports { Batch, Receipt }

pub fn add_routes(edit router: http.Router<Text>) {
  router.with(reports.batch_options(), group => group.change("POST /handlings", record_handlings))
  router.change("DELETE /handlings", withdraw_handling)
}

data NewHandling is Json { lot: Name, at: Moment, kind: Kind, name: NewName }
data NewHandlings is Json { handlings: Batch<NewHandling> }

fn NewHandling.to_handling(self) -> Handling {
  Handling { lot: @lot, at: @at, equipment: Equipment { kind: @kind, name: @name } }
}

fn record_handlings(recorder: Recorder, edit tx: Tx, report: NewHandlings) -> Receipt {
  known = known_lots(edit tx, report.handlings.map(each => each.lot))
  for index, new in report.handlings {
    reports.check_time(new.at, "handlings[{index}].at")

    // A misspelled lot would quietly take this equipment out of the real lot's journey.
    if not known.has(new.lot) {
      unknown = error.conflict("has never had a wafer", code: "unknown_lot")
      fail error.with_field(unknown, "handlings[{index}].lot")
    }
  }

  rows = report.handlings.map(new => new.to_handling())
  added = reports.add_rows(
    edit tx,
    access.handlings_for(recorder),
    rows,
    row => (row.lot[..], row.at, Int(row.equipment.kind), row.equipment.name[..]),
    on_conflict: "do nothing",
  )
  Receipt { added, repeated: rows.size - added }
}

fn known_lots(edit tx: Tx, lots: [Name]) -> Set<Text> {
  Set.of(tx.all<Text>("""
    select wanted.name from (select distinct unnest({lots}::text[]) as name) wanted
    where exists (select 1 from {access.moves()} where move.lot = wanted.name)
    """))
}

data WhichHandling is http.Query { lot: Name, at: Moment, kind: Kind, name: Name }

fn withdraw_handling(recorder: Recorder, edit tx: Tx, query: Strict<WhichHandling>) {
  which = query.fields
  tx.must_change("""
    delete from {access.handlings_for(recorder)}
    where lot = {which.lot} and at = {which.at} and kind = {which.kind} and name = {which.name}
    """)
}
