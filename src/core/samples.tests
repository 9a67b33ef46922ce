// Builds small factories for the core's tests, with times in seconds.
import ./evidence { Wafer }
import ./factories { Factory }
import ./findings { Inspection }
import ./handling { Equipment, Handling, HandlingLog }
import ./lineage { Move }

pub fn station(name: Str) -> Equipment { Equipment { kind: :station, name } }

pub fn clean(second: Int) -> Inspection {
  Inspection { at: Moment.from_seconds(second), result: :clean }
}

pub fn scratched(second: Int) -> Inspection {
  Inspection { at: Moment.from_seconds(second), result: :scratched }
}

// Each wafer has a lot of its own. Its route has a letter for each station, and it visits the first
// at second 1, the next at second 2, and so on.
pub fn factory(samples: [(Str, Str, List<Inspection>)]) -> Factory {
  var wafers = List<Wafer>(), records = List<Handling>()
  for (name, route, inspections) in samples {
    wafers.push(Wafer { name, moves: [Move { at: Moment.epoch(), lot: name }], inspections })
    for index, letter in route.char_list() {
      at = Moment.from_seconds(index + 1)
      records.push(Handling { lot: name, at, equipment: station("{letter}") })
    }
  }

  Factory { wafers, log: HandlingLog.of(records) }
}
