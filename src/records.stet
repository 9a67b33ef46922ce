// Reads all that an analysis needs from the database.

import error
import sql { Row }
import server/db { Tx }
import ./access
import ./core/factories { InspectionRow, MoveRow, Records }
import ./core/handling { Equipment, Handling }
import ./core/lineage { Moves }

// It includes `from`, and not `to`. An end that's none is open.
pub data Period { from: Moment?, to: Moment? }

pub fn Period.is_all_time(self) -> Bool { @from is none and @to is none }

// Reads the period's handling, and the whole history of each wafer that was in one of those lots
// during the period. An inspection often comes long after the handling that it speaks of.
//
// It fails if a table has more than `most_rows` to give, since a ranking of just some of them could
// name the wrong suspect.
pub fn load(edit tx: Tx, period: Period, most_rows: Size) -> Records {
  handled = handling_in(period)
  load_rows(edit tx, handled, "select wafer from {joins_during(period, handled)}", most_rows)
}

// Like `load`, but for one carrier or station's handling, and just the wafers that it touched.
pub fn load_touched(edit tx: Tx, equipment: Equipment, period: Period, most_rows: Size) -> Records {
  handled = handling_in(period).where("kind = {equipment.kind} and name = {equipment.name}")

  // It goes back through each lot's handling and stays together, so `met` is the first handling at
  // or after a stay's start. That's one sort, where a lookup for each stay took five times as long.
  touched: sql.Rows<Member> = """
    select wafer
    from (
      select wafer, until, min(handled_at) over (partition by lot order by at desc) as met
      from (
        select lot, at, at as handled_at, null as wafer, null as until from {handled}
        union all
        select joined.lot, joined.at, null, joined.wafer, (
          select next.at from {access.moves()} next
          where next.wafer = joined.wafer and next.step = joined.step + 1)
        from {joins_during(period, handled)} joined) event) stay
    where wafer is not null and met < coalesce(until, 'infinity')
    """
  load_rows(edit tx, handled, touched, most_rows)
}

fn handling_in(period: Period) -> sql.Rows<access.Handlings> {
  var handled = access.handlings()
  if period.from is some(from) { handled = handled.where("at >= {from}") }
  if period.to is some(to) { handled = handled.where("at < {to}") }
  handled
}

// The moves that put a wafer in one of the handled lots for some of the period. A lot can be
// refilled for years, so its other wafers mustn't count toward the limit.
fn joins_during(period: Period, handled: sql.Rows<access.Handlings>) -> sql.Rows<access.Moves> {
  var joined = access.moves().where("""
    move.lot in (select handling.lot from {handled}) and not exists (
      select 1 from {access.moves()} next
      where next.wafer = move.wafer and next.step = move.step + 1
        and next.at <= greatest(move.at, {period.from}))
    """)
  if period.to is some(to) { joined = joined.where("at < {to}") }
  joined
}

data Member is Row { wafer: Text }

fn load_rows(
  edit tx: Tx,
  handled: sql.Rows<access.Handlings>,
  members: sql.Rows<Member>,
  most_rows: Size,
) -> Records {
  handlings = tx.all<Handling>("select * from {handled} limit {most_rows + 1}")
  check_size(handlings.size, most_rows)

  moves = tx.all<MoveRow>("""
    select wafer, at, lot from {access.moves()}
    where move.wafer in (select member.wafer from {members} member)
    order by move.wafer, move.step limit {most_rows + 1}
    """)
  check_size(moves.size, most_rows)

  inspections = tx.all<InspectionRow>("""
    select * from {access.inspections()}
    where inspection.wafer in (select member.wafer from {members} member) limit {most_rows + 1}
    """)
  check_size(inspections.size, most_rows)

  Records { handlings, moves, inspections }
}

fn check_size(rows: Int, most_rows: Size) {
  if rows > most_rows {
    fail error.new(
      422,
      "there are too many records, so narrow from and to",
      code: "period_too_long",
    )
  }
}

// Reads the handling that a wafer with these moves inherited. It goes stay by stay, since there's
// no limit to how much a lot has at other times.
pub fn inherited(edit tx: Tx, moves: Moves) -> List<Handling> {
  stays = lineage.stays(moves)
  lots = stays.map(stay => stay.lot)
  (starts, ends) = (stays.map(stay => stay.since), stays.map(stay => stay.until))
  tx.all<Handling>("""
    select during.*
    from unnest({lots}::text[], {starts}::timestamptz[], {ends}::timestamptz[])
      as stay (lot, since, until)
    cross join lateral (
      select * from {access.handlings()}
      where handling.lot = stay.lot
        and handling.at >= stay.since and handling.at < coalesce(stay.until, 'infinity')
      order by handling.at) during
    order by during.at, during.kind, during.name
    """)
}

// Returns those of the wafers that have this equipment anywhere in their journeys.
//
// There's no limit to how much handling that spans, so it reads just one record for each stay: the
// next in handling_by_equipment's order, which is the equipment's first for that lot since the
// wafer joined, if it has any. Given a plain `exists`, Postgres may choose to scan instead.
pub fn that_ever_met(edit tx: Tx, equipment: Equipment, wafers: [Str]) -> List<Text> {
  var found = List<Text>()
  for batch in wafers.chunks(1000) {
    found.append(tx.all<Text>("""
      select distinct stay.wafer
      from (
        select wafer, lot, at as since, lead(at) over (partition by wafer order by step) as until
        from {access.moves()} where wafer = any({batch})) stay
      cross join lateral (
        select * from {access.handlings()}
        where (handling.kind, handling.name, handling.lot, handling.at)
          >= ({equipment.kind}, {equipment.name}, stay.lot, stay.since)
        order by handling.kind, handling.name, handling.lot, handling.at limit 1) next
      where stay.lot is not null
        and (next.kind, next.name, next.lot) = ({equipment.kind}, {equipment.name}, stay.lot)
        and (stay.until is null or next.at < stay.until)
      """))
  }

  found
}

pub fn has_any_handling(edit tx: Tx, equipment: Equipment) -> Bool {
  tx.one<Moment>("""
    select at from {access.handlings()} where kind = {equipment.kind} and name = {equipment.name}
    order by lot, at limit 1
    """)
    is not none
}

data LotSize is Row { lot: Text, size: Int }

// Returns how many wafers each of these lots has now. The database counts them, since there's no
// limit to how many there are.
pub fn lot_sizes(edit tx: Tx, lots: [Str]) -> Map<Text, Int> {
  rows = tx.all<LotSize>("""
    select wanted.lot, count(*) as size
    from unnest({lots}::text[]) as wanted (lot) join {access.moves()} on move.lot = wanted.lot
    where not exists (
      select 1 from {access.moves()} next where next.wafer = move.wafer and next.step = move.step + 1)
    group by wanted.lot
    """)
  Map.of(rows, row => (row.lot, row.size))
}
