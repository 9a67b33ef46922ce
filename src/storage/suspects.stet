// The statements for GET /suspects.
import server/db { Tx }
import /src/access
import /src/core/factories { Records }
import /src/core/handling { Equipment }
import ./periods { Period, handling_in, joins_during, load_rows }
import ./stays

// Reads the period's handling, and each wafer that was in one of those lots during the period.
pub fn load(edit tx: Tx, period: Period, most_rows: Size) -> Records {
  handled = handling_in(period)
  load_rows(edit tx, handled, "select wafer from {joins_during(period, handled)}", most_rows)
}

// Returns those of the wafers that have this equipment anywhere in their journeys.
//
// There's no limit to how much handling that spans, so it reads just one record for each stay: the
// next in handling_by_equipment's order, which is the equipment's first for that lot since the
// wafer joined, if it has any. Given a plain `exists`, Postgres may choose to scan instead.
pub fn that_ever_met(edit tx: Tx, equipment: Equipment, wafers: [Str]) -> List<Text> {
  var found = List<Text>()
  for batch in wafers.chunks(1000) {
    found.append(tx.all<Text>("""
      select distinct stay.wafer
      from {stays.of_wafers(batch)} stay
      cross join lateral (
        select * from {access.handlings()}
        where (handling.kind, handling.name, handling.lot, handling.at)
          >= ({equipment.kind}, {equipment.name}, stay.lot, stay.at)
        order by handling.kind, handling.name, handling.lot, handling.at limit 1) next
      where stay.lot is not null
        and (next.kind, next.name, next.lot) = ({equipment.kind}, {equipment.name}, stay.lot)
        and (stay.until is null or next.at < stay.until)
      """))
  }

  found
}
