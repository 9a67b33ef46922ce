import ./samples { clean, scratched }

fn at(second: Int) -> Moment { Moment.from_seconds(second) }

// The seconds from 0 to 9 whose handling the inspections say something about.
fn seconds_covered(inspections: [Inspection]) -> List<Int> {
  findings = Findings.of(inspections)
  [0, 1, 2, 3, 4, 5, 6, 7, 8, 9].filter(second => findings.bears_on(at(second)))
}

expect seconds_covered([]).is_empty()
expect seconds_covered([clean(3), clean(1)]) == [0, 1, 2, 3]
expect seconds_covered([scratched(2)]) == [0, 1, 2]
expect seconds_covered([scratched(8), clean(3), scratched(6), clean(1)]) == [4, 5, 6]

test "a scratch stands, whatever is seen at the same time or later" {
  expect Findings.of([clean(2), scratched(2), clean(5)]) == :damaged(none, at(2))
}
