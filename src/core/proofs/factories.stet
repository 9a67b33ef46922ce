// Why cutting the moves into runs gives each wafer all of its own.
part of factories

spec fn runs_of(rows: [MoveRow]) -> List<List<MoveRow>> { rows.chunks_by(MoveRow.wafer_name) }

proof fn first_run(rows: [MoveRow]) {
  require rows.size > 0

  claim runs_of(rows) == [rows[..runs_of(rows)[0].size]] + runs_of(rows[runs_of(rows)[0].size..])
  claim every row in runs_of(rows)[0] { row.wafer == rows[0].wafer }
}

proof fn every_row_has_a_run(rows: [MoveRow]) {
  decreases rows.size
  claim every row in rows {
    any run in runs_of(rows) { run[0].wafer == row.wafer }
  }

  if rows.size > 0 { every_row_has_a_run(rows[runs_of(rows)[0].size..]) }
}

// If no wafer has two runs of rows, each run has all of its wafer's.
proof fn runs_are_whole(rows: [MoveRow]) {
  require runs_of(rows).all_distinct(run => run[0].wafer)
  decreases rows.size

  claim every run in runs_of(rows) { run == rows.filter(row => row.wafer == run[0].wafer) }

  if rows.size > 0 {
    first_run(rows)
    (first, rest) = (runs_of(rows)[0], rows[runs_of(rows)[0].size..])
    runs_are_whole(rest)
    every_row_has_a_run(rest)
    prove first == rows.filter(row => row.wafer == first[0].wafer) by {
      filter_none(rest, row => row.wafer == first[0].wafer)
    }
  }
}

proof fn runs_make_whole_wafers(rows: [MoveRow], wafers: [Wafer]) {
  require wafers.size == runs_of(rows).size, wafers.all_distinct(wafer => wafer.name)
  require every i, run in runs_of(rows) {
    wafers[i].name == run[0].wafer and wafers[i].moves == run.map(row => row.move)
  }

  claim every row in rows {
    any wafer in wafers { wafer.name == row.wafer }
  }

  claim every wafer in wafers {
    not wafer.moves.is_empty() and wafer.moves == moves_of(rows, wafer.name)
  }

  every_row_has_a_run(rows)
  runs_are_whole(rows)
}
