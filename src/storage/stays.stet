// When a stay ends. No row says so: a move begins a stay, which lasts until the wafer's next move.
//
// There are two ways to find that next move, and speed needs both. A statement that starts from
// wafers reads all of their moves anyway, so a window is about twice as fast as a lookup for each.
// One that starts from lots has to look it up, since a window would first read the whole table.
import sql { Row }
import /src/access

// A move's columns, and the time of the next move if there is one. A departure has a row too.
internal data StayRow is Row {
  wafer: Text,
  step: Int,
  at: Moment,
  lot: Text?,
  whole_lot: Text?,
  until: Moment?,
}

// ## Starting from wafers

internal fn of_wafers(wafers: [Str]) -> sql.Rows<StayRow> {
  """
    select *, lead(at) over (partition by wafer order by step) as until
    from {access.moves()} where wafer = any({wafers})
    """
}

// ## Starting from lots

type MoveRows = sql.Rows<access.Moves>

const is_next: Sql = "next.wafer = move.wafer and next.step = move.step + 1"

internal fn begun_by(moves: MoveRows) -> sql.Rows<StayRow> {
  "select *, (select next.at from {access.moves()} next where {is_next}) as until from {moves}"
}

// The rest pick out the moves whose stays pass a test. They don't use `until`, since Postgres can
// turn a `not exists` into a join, but has to run that subquery once for each row.

internal fn not_ended(moves: MoveRows) -> MoveRows { unless_next(moves, "true") }

internal fn covering(moves: MoveRows, at: Moment) -> MoveRows {
  unless_next(moves.where("move.at <= {at}"), "next.at <= {at}")
}

// The stay covers some moment from `from` until just before `to`. An end that's none is open.
internal fn overlapping(moves: MoveRows, from: Moment?, to: Moment?) -> MoveRows {
  // `greatest` ignores a null. So with no `from`, this only leaves out a stay that took no time.
  lasting = unless_next(moves, "next.at <= greatest(move.at, {from})")
  if to is some(end) { lasting.where("move.at < {end}") } else { lasting }
}

type NextMove {}

fn unless_next(moves: MoveRows, condition: sql.Fragment<NextMove>) -> MoveRows {
  moves.where("not exists (select 1 from {access.moves()} next where {is_next} and {condition})")
}
