// The route that shows where one wafer has been.
import error
import json { Json }
import server/db { Tx }
import server/http { SignedIn }
import server/verbs { Verbs }
import /src/core/findings { Inspection }
import /src/core/handling { Handling, HandlingLog, Kind }
import /src/core/lineage { Stay }
import /src/core/names { Name }
import /src/storage/journeys as storage
import ./queries { Strict }

pub fn add_routes(edit router: http.Router<Text>) {
  router.with(
    http.Options { cpu: 5s, memory: 1 << 30 },
    group => group.query("GET /journey", show_journey),
  )
}

// A name goes in the query, where it can have slashes and dots.
data OfWafer is http.Query { wafer: Name }

data Step is Json { lot: Text, at: Moment, kind: Kind, name: Text }

data Journey is Json {
  wafer: Text,
  stays: List<Stay>,
  handlings: List<Step>,
  inspections: List<Inspection>,
}

fn show_journey(_: SignedIn<Text>, edit tx: Tx, query: Strict<OfWafer>) -> Journey {
  wafer = query.fields.wafer
  moves = storage.moves_of(edit tx, wafer)
  if moves.is_empty() { fail error.not_found() }
  log = HandlingLog.of(storage.inherited(edit tx, moves))

  Journey {
    wafer,
    stays: lineage.stays(moves),
    handlings: log.journey(moves).map(record => step_of(record)),
    inspections: storage.inspections_of(edit tx, wafer),
  }
}

fn step_of(record: Handling) -> Step {
  Step { lot: record.lot, at: record.at, kind: record.equipment.kind, name: record.equipment.name }
}
