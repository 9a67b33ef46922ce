// The routes for inspectors' reports, which may come late and in any order.
import error
import json { Json }
import sql { Row }
import server/db { Tx }
import server/http
import server/verbs { Verbs }
import /src/access { Recorder }
import /src/core/findings { Outcome }
import /src/core/names { Name }
import ./queries { Strict }
import ./reports { Batch, Receipt }

pub fn add_routes(edit router: http.Router<Text>) {
  router.with(
    reports.batch_options(),
    group => group.change("POST /inspections", record_inspections),
  )
  router.change("DELETE /inspections", withdraw_inspection)
}

data NewInspection is Json, Row { wafer: Name, at: Moment, result: Outcome }
data NewInspections is Json { inspections: Batch<NewInspection> }

fn record_inspections(recorder: Recorder, edit tx: Tx, report: NewInspections) -> Receipt {
  rows = report.inspections
  known = known_wafers(edit tx, rows.map(each => each.wafer))
  for index, new in rows {
    reports.check_time(new.at, "inspections[{index}].at")
    if not known.has(new.wafer) {
      unknown = error.conflict("has never been in a lot", code: "unknown_wafer")
      fail error.with_field(unknown, "inspections[{index}].wafer")
    }
  }

  added = reports.add_rows(
    edit tx,
    access.inspections_for(recorder),
    rows,
    row => (row.wafer[..], row.at, Int(row.result)),
    on_conflict: "do nothing",
  )
  Receipt { added, repeated: rows.size - added }
}

fn known_wafers(edit tx: Tx, wafers: [Name]) -> Set<Text> {
  Set.of(
    tx.all<Text>("select wafer from {access.moves()} where wafer = any({wafers}) and step = 1")
  )
}

data WhichInspection is http.Query { wafer: Name, at: Moment, result: Outcome }

fn withdraw_inspection(recorder: Recorder, edit tx: Tx, query: Strict<WhichInspection>) {
  which = query.fields
  tx.must_change("""
    delete from {access.inspections_for(recorder)}
    where wafer = {which.wafer} and at = {which.at} and result = {which.result}
    """)
}
