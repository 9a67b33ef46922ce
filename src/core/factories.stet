// The part of the factory that an analysis is about, and how it's built from the database's rows.
part proofs/factories

import sql { Row }
import ./evidence { Wafer }
import ./findings { Inspection }
import ./handling { Handling, HandlingLog }
import ./lineage { Move }

pub data Factory { wafers: List<Wafer>, log: HandlingLog }
  where Set.of(wafers.map(wafer => wafer.name)).size == wafers.size

pub data MoveRow is Row { wafer: Text, move: Move }
pub data InspectionRow is Row { wafer: Text, inspection: Inspection }

fn MoveRow.wafer_name(self) -> Str { @wafer }

// The rows that were loaded for one analysis. Each wafer's moves are together, and in order.
pub data Records {
  handlings: List<Handling>,
  moves: List<MoveRow>,
  inspections: List<InspectionRow>,
}

pub fn Records.to_factory(self) -> Factory {
  claim @describe(result)

  var inspections = Map<Text, List<Inspection>>()
  for index, row in @inspections {
    invariant every name: Text {
      (inspections.get(name) else []) == inspections_of(@inspections[..index], name)
    }

    inspections.get_or_insert(row.wafer, []).push(row.inspection)
  }

  runs = @moves.chunks_by(MoveRow.wafer_name)
  prove identical(runs, runs_of(@moves))
  wafers = runs.map(rows => Wafer {
    name: rows[0].wafer,
    // allow(slow-guard): The database keeps this order, and one more pass is cheap.
    moves: rows.map(row => row.move),
    inspections: inspections.get(rows[0].wafer) else [],
  })

  factory = Factory { wafers, log: HandlingLog.of(@handlings) }
  proof runs_make_whole_wafers(@moves, factory.wafers)
  factory
}

// ## For claims

// The factory has every record, and no others. Each wafer has its own, in the order that they came.
pub spec fn Records.describe(self, factory: Factory) -> Bool {
  (every record: Handling { factory.log.has(record) == @handlings.has(record) })
    and (every row in @moves {
      any wafer in factory.wafers { wafer.name == row.wafer }
    })
    and every wafer in factory.wafers {
      not wafer.moves.is_empty()
        and wafer.moves == moves_of(@moves, wafer.name)
        and wafer.inspections == inspections_of(@inspections, wafer.name)
    }
}

spec fn moves_of(rows: [MoveRow], wafer: Str) -> [Move] {
  rows.filter(row => row.wafer == wafer).map(row => row.move)
}

spec fn inspections_of(rows: [InspectionRow], wafer: Str) -> [Inspection] {
  rows.filter(row => row.wafer == wafer).map(row => row.inspection)
}
