import ./findings { Inspection }
import ./samples { clean, factory, scratched }

fn ranked(samples: [(Str, Str, List<Inspection>)]) -> Text {
  found = Tally.of(factory(samples))
  rank(found).map(each => "{each.equipment.name}={each.score(found.overall)}").join(" ")
}

test "what only the damaged wafers share comes before what everyone shares" {
  expect ranked([
    ("d1", "AXP", [scratched(9)]),
    ("d2", "AXQ", [scratched(9)]),
    ("c1", "AYP", [clean(9)]),
    ("c2", "AYP", [clean(9)]),
  ]) == "X=1 Q=0.5 A=0 P=-0.5"
}

test "a rework station that only sees scratched wafers isn't a suspect" {
  expect ranked([("d1", "XR", [scratched(1)]), ("c1", "Y", [clean(9)])]) == "X=1"
}

test "uninspected wafers change no score, and there needn't be a clean one" {
  expect ranked([("d1", "XY", [scratched(9)]), ("d2", "Y", [scratched(9)]), ("u", "Y", [])])
    == "Y=1 X=0.5"
}

test "a tie goes to whichever explains more damage, and then by name" {
  expect ranked([
    ("d1", "ZBA", [scratched(9)]),
    ("d2", "Z", [scratched(9)]),
    ("c1", "Z", [clean(9)]),
    ("c2", "Y", [clean(9)]),
  ]) == "Z=0.5 A=0.5 B=0.5"
}

expect ranked([]) == ""
expect ranked([("c1", "A", [clean(9)])]) == ""
