import ./samples { clean, factory, scratched, station }

test "a wafer counts once, however often it comes by" {
  found =
    Tally.of(factory([("w1", "AAA", [scratched(2)]), ("w2", "AAA", [clean(2)]), ("w3", "AA", [])]))
  counts = Counts { touched: 3, damaged: 1, clean: 1, uninspected: 1, implicated: 1 }
  expect found.by_equipment[station("A")] == counts and found.overall == counts
}

test "only what came between the last clean look and the scratch is implicated" {
  found = Tally.of(factory([("w1", "ABC", [clean(1), scratched(2)])]))
  expect found.by_equipment[station("A")] == Counts { touched: 1, damaged: 1 }
  expect found.by_equipment[station("B")] == Counts { touched: 1, damaged: 1, implicated: 1 }
  expect found.by_equipment[station("C")] == Counts { touched: 1, damaged: 1 }
  expect found.overall == Counts { touched: 1, damaged: 1, implicated: 1 }
}

test "a clean look says nothing of what came after it" {
  found = Tally.of(factory([("w1", "AB", [clean(1)]), ("idle", "", [clean(1)])]))
  expect found.by_equipment[station("A")] == Counts { touched: 1, clean: 1 }
  expect found.by_equipment[station("B")] == Counts { touched: 1, uninspected: 1 }
  expect found.overall == Counts { touched: 1, clean: 1 }
}

test "a wafer that suspects touched is only clean in total if it's clean for one of them" {
  found = Tally.of(factory([
    ("damaged", "NXY", [clean(1), scratched(3)]),
    ("before both", "NXY", [clean(1)]),
    ("between them", "NXY", [clean(2)]),
    ("met neither", "NM", [clean(1)]),
  ]))
  expect found.overall == Counts { touched: 4, damaged: 1, clean: 2, uninspected: 1, implicated: 1 }
  expect found.by_equipment[station("N")] == Counts { touched: 4, damaged: 1, clean: 3 }
}

test "an early result still counts if what came before it is a suspect too" {
  found = Tally.of(factory([("early", "NX", [clean(1)]), ("damaged", "NX", [scratched(2)])]))
  expect found.overall == Counts { touched: 2, damaged: 1, clean: 1, implicated: 1 }
}
