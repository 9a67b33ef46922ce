import ./samples { clean, factory, scratched, station }
import ./findings { Inspection }

fn exposure_to_a(samples: [(Str, Str, List<Inspection>)]) -> Exposure {
  Exposure.of(factory(samples), station("A"))
}

test "only a clean look at or after the last handling clears a wafer" {
  found = exposure_to_a([
    ("between", "ABA", [clean(2)]),
    ("at", "ABA", [clean(3)]),
    ("after", "ABAB", [clean(4), clean(0)]),
    ("never", "A", []),
    ("untouched", "B", [scratched(5)]),
  ])
  expect found.totals == Totals { touched: 4, damaged: 0, cleared: 2, at_risk: 2 }
}

test "damage is listed by its first scratch and then by name, whoever did it" {
  found = exposure_to_a([
    ("w2", "A", [scratched(9), clean(7), scratched(5)]),
    ("w10", "AB", [clean(1), scratched(5)]),
    ("w3", "BBA", [scratched(2)]),
  ])
  expect found.totals == Totals { touched: 3, damaged: 3, cleared: 0, at_risk: 0 }
  expect found.damaged.map(each => "{each.wafer} {each.found.seconds()} {each.implicated}")
    == ["w3 2 false", "w10 5 false", "w2 5 true"]
}
