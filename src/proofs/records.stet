// Why cutting the moves into runs gives each wafer all of its own.
part of records

spec fn runs_of(rows: [MoveRow]) -> List<List<MoveRow>> { rows.chunks_by(MoveRow.wafer_name) }

proof fn first_run(rows: [MoveRow]) {
  require rows.size > 0

  claim runs_of(rows) == [rows[..runs_of(rows)[0].size]] + runs_of(rows[runs_of(rows)[0].size..])
  claim every row in runs_of(rows)[0] { row.wafer == rows[0].wafer }
}

proof fn every_row_has_a_run(rows: [MoveRow]) {
  decreases rows.size
  claim every row in rows {
    any run in runs_of(rows) { run[0].wafer == row.wafer }
  }

  if rows.size > 0 {
    first_run(rows)
    every_row_has_a_run(rows[runs_of(rows)[0].size..])
  }
}

// If no wafer has two runs of rows, each run has all of its wafer's.
proof fn runs_are_whole(rows: [MoveRow]) {
  require runs_of(rows).all_distinct(run => run[0].wafer)
  decreases rows.size

  claim every run in runs_of(rows) { run == rows.filter(row => row.wafer == run[0].wafer) }

  if rows.size > 0 {
    first_run(rows)
    (first, rest) = (runs_of(rows)[0], rows[runs_of(rows)[0].size..])
    prove rows == first + rest
    prove every i, run in runs_of(rest) { run == runs_of(rows)[i + 1] }
    runs_are_whole(rest)
    every_row_has_a_run(rest)
    prove every run in runs_of(rest) { run[0].wafer != first[0].wafer }
    prove every row in rest { row.wafer != first[0].wafer }
    prove first == rows.filter(row => row.wafer == first[0].wafer) by {
      filter_join(first, rest, row => row.wafer == first[0].wafer)
      filter_all(first, row => row.wafer == first[0].wafer)
      filter_none(rest, row => row.wafer == first[0].wafer)
    }

    prove every run in runs_of(rest) { run == rows.filter(row => row.wafer == run[0].wafer) } by {
      filter_join(first, rest, row => row.wafer == run[0].wafer)
      filter_none(first, row => row.wafer == run[0].wafer)
    }
  }
}
