// What the two analyses have in common as they load a period's records.
import error
import sql { Row }
import server/db { Tx }
import /src/access
import /src/core/factories { InspectionRow, MoveRow, Records }
import /src/core/handling { Handling }
import ./stays

// It includes `from`, and not `to`. An end that's none is open.
pub data Period { from: Moment?, to: Moment? }

pub fn Period.is_all_time(self) -> Bool { @from is none and @to is none }

internal fn handling_in(period: Period) -> sql.Rows<access.Handlings> {
  var handled = access.handlings()
  if period.from is some(from) { handled = handled.where("at >= {from}") }
  if period.to is some(to) { handled = handled.where("at < {to}") }
  handled
}

// The moves that put a wafer in one of the handled lots for some of the period. A lot can be
// refilled for years, so its other wafers mustn't count toward the limit.
internal fn joins_during(
  period: Period,
  handled: sql.Rows<access.Handlings>,
) -> sql.Rows<access.Moves> {
  joined = access.moves().where("move.lot in (select handling.lot from {handled})")
  stays.overlapping(joined, period.from, period.to)
}

internal data Member is Row { wafer: Text }

// Reads that handling, and the whole history of each of those wafers. An inspection often comes
// long after the handling that it speaks of.
//
// It fails if a table has more than `most_rows` to give, since an answer from just some of them
// could name the wrong suspect, or leave out a wafer that's at risk.
internal fn load_rows(
  edit tx: Tx,
  handled: sql.Rows<access.Handlings>,
  members: sql.Rows<Member>,
  most_rows: Size,
) -> Records {
  handlings = tx.all<Handling>("select * from {handled} limit {most_rows + 1}")
  check_size(handlings.size, most_rows)

  moves = tx.all<MoveRow>("""
    select wafer, at, lot from {access.moves()}
    where move.wafer in (select member.wafer from {members} member)
    order by move.wafer, move.step limit {most_rows + 1}
    """)
  check_size(moves.size, most_rows)

  inspections = tx.all<InspectionRow>("""
    select * from {access.inspections()}
    where inspection.wafer in (select member.wafer from {members} member) limit {most_rows + 1}
    """)
  check_size(inspections.size, most_rows)

  Records { handlings, moves, inspections }
}

fn check_size(rows: Int, most_rows: Size) {
  if rows > most_rows {
    fail error.new(
      422,
      "there are too many records, so narrow from and to",
      code: "period_too_long",
    )
  }
}
