import ./findings { Inspection }
import ./samples { clean, factory, scratched }
import ./tally { Tally }

// A and B tie at the top, R is a weaker suspect, and N is no suspect at all.
fn suggested(others: List<(Str, Str, List<Inspection>)>, met_both: List<Text> = []) -> Text {
  whole = factory(others + [("d1", "ABR", [scratched(9)]), ("d2", "AB", [scratched(9)])])
  shortlist = Shortlist.of(whole, ranking.rank(Tally.of(whole))) else panic("A and B are suspects")
  shortlist.suggest(Set.of(met_both)).map(each => "{each.wafer}:{each.tests.name}").join(" ")
}

test "a wafer that met both suspects or neither can't tell them apart" {
  expect suggested([("both", "AB", []), ("neither", "R", []), ("one", "BB", [])]) == "one:B"
}

test "an inspection only rules a wafer out if it came after the suspect" {
  expect suggested([("before", "NA", [clean(1)]), ("after", "B", [clean(1)])]) == "before:A"
  expect suggested([("ruined", "NA", [scratched(1)]), ("w", "B", [])]) == "w:B"
}

test "the suspects take turns, and a wafer that a third suspect had comes last" {
  expect suggested([("a1", "AR", []), ("a2", "AN", []), ("a3", "A", []), ("b1", "RB", [])])
    == "a2:A b1:B a3:A a1:A"
}

test "a wafer that met the other suspect outside the period doesn't use up a turn" {
  expect suggested([("a1", "A", []), ("a2", "A", []), ("b1", "B", []), ("b2", "B", [])], ["a1"])
    == "a2:A b1:B b2:B"
}

test "nothing is suggested unless there are two suspects" {
  whole = factory([("d", "A", [scratched(9)]), ("u", "A", [])])
  expect Shortlist.of(whole, ranking.rank(Tally.of(whole))) is none
}
