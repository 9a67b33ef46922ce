import ./samples { clean, factory, scratched, station }

test "a wafer counts once, however often it comes by" {
  found =
    factory([("w1", "AAA", [scratched(2)]), ("w2", "AAA", [clean(2)]), ("w3", "AA", [])]).tally()
  counts = Counts { touched: 3, damaged: 1, clean: 1, uninspected: 1, implicated: 1 }
  expect found.by_equipment[station("A")] == counts and found.overall == counts
}

test "only what came between the last clean look and the scratch is implicated" {
  found = factory([("w1", "ABC", [clean(1), scratched(2)])]).tally()
  expect found.by_equipment[station("A")] == Counts { touched: 1, damaged: 1 }
  expect found.by_equipment[station("B")] == Counts { touched: 1, damaged: 1, implicated: 1 }
  expect found.by_equipment[station("C")] == Counts { touched: 1, damaged: 1 }
  expect found.overall == Counts { touched: 1, damaged: 1, implicated: 1 }
}

test "a clean look says nothing of what came after it" {
  found = factory([("w1", "AB", [clean(1)]), ("idle", "", [clean(1)])]).tally()
  expect found.by_equipment[station("A")] == Counts { touched: 1, clean: 1 }
  expect found.by_equipment[station("B")] == Counts { touched: 1, uninspected: 1 }
  expect found.overall == Counts { touched: 1, clean: 1 }
}
