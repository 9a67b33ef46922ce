// The statements for GET /exposure.
import sql { Row }
import server/db { Tx }
import /src/access
import /src/core/factories { Records }
import /src/core/handling { Equipment }
import ./periods { Member, Period, handling_in, joins_during, load_rows }
import ./stays

// Reads one carrier or station's handling in the period, and just the wafers that it touched.
pub fn load(edit tx: Tx, equipment: Equipment, period: Period, most_rows: Size) -> Records {
  handled = handling_in(period).where("kind = {equipment.kind} and name = {equipment.name}")
  joined = stays.begun_by(joins_during(period, handled))

  // It goes back through each lot's handling and stays together, so `met` is the first handling at
  // or after a stay's start. That's one sort, where a lookup for each stay took five times as long.
  touched: sql.Rows<Member> = """
    select wafer
    from (
      select wafer, until, min(handled_at) over (partition by lot order by at desc) as met
      from (
        select lot, at, at as handled_at, null as wafer, null as until from {handled}
        union all
        select lot, at, null, wafer, until from {joined} joined) event) stay
    where wafer is not null and met < coalesce(until, 'infinity')
    """
  load_rows(edit tx, handled, touched, most_rows)
}

pub fn has_any_handling(edit tx: Tx, equipment: Equipment) -> Bool {
  tx.one<Moment>("""
    select at from {access.handlings()} where kind = {equipment.kind} and name = {equipment.name}
    order by lot, at limit 1
    """)
    is not none
}

data LotSize is Row { lot: Text, size: Int }

// Returns how many wafers each of these lots has now. The database counts them, since there's no
// limit to how many there are.
pub fn lot_sizes(edit tx: Tx, lots: [Str]) -> Map<Text, Int> {
  current = stays.not_ended(access.moves())
  rows = tx.all<LotSize>("""
    select wanted.lot, count(*) as size
    from unnest({lots}::text[]) as wanted (lot) join {current} on move.lot = wanted.lot
    group by wanted.lot
    """)
  Map.of(rows, row => (row.lot, row.size))
}
