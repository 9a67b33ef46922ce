// The statements for GET /journey.
import server/db { Tx }
import /src/access
import /src/core/findings { Inspection }
import /src/core/handling { Handling }
import /src/core/lineage { Move, Moves }

pub fn moves_of(edit tx: Tx, wafer: Str) -> Moves {
  // allow(slow-guard): The database keeps this order, and one more pass over a few moves is cheap.
  tx.all<Move>("select * from {access.moves()} where wafer = {wafer} order by step")
}

pub fn inspections_of(edit tx: Tx, wafer: Str) -> List<Inspection> {
  tx.all<Inspection>(
    "select * from {access.inspections()} where wafer = {wafer} order by at, result"
  )
}

// Reads the handling that a wafer with these moves inherited. It goes stay by stay, since there's
// no limit to how much a lot has at other times.
pub fn inherited(edit tx: Tx, moves: Moves) -> List<Handling> {
  stays = lineage.stays(moves)
  lots = stays.map(stay => stay.lot)
  (starts, ends) = (stays.map(stay => stay.since), stays.map(stay => stay.until))
  tx.all<Handling>("""
    select during.*
    from unnest({lots}::text[], {starts}::timestamptz[], {ends}::timestamptz[])
      as stay (lot, since, until)
    cross join lateral (
      select * from {access.handlings()}
      where handling.lot = stay.lot
        and handling.at >= stay.since and handling.at < coalesce(stay.until, 'infinity')
      order by handling.at) during
    order by during.at, during.kind, during.name
    """)
}
