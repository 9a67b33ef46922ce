// What became of the wafers that one carrier or station touched.
import json { Json }
import ./evidence { Standing, Wafer }
import ./handling { Equipment }
import ./tally { Factory }

pub data Totals is Json { touched: Int, damaged: Int, cleared: Int, at_risk: Int }

// `lot` is where it is now, and is none if it has left.
pub data Damage is Json { wafer: Text, lot: Text?, found: Moment, implicated: Bool }

pub data Exposure { totals: Totals, damaged: List<Damage> }

pub fn Exposure.of(factory: Factory, equipment: Equipment) -> Exposure {
  var damaged = List<Damage>(), cleared = 0, at_risk = 0
  for wafer in factory.wafers {
    match wafer.standing(factory.log, equipment) else continue {
      :damaged(found, implicated) => {
        damaged.push(Damage { wafer: wafer.name, lot: wafer.moves.last()?.lot, found, implicated })
      }
      :cleared => cleared += 1
      :at_risk => at_risk += 1
    }
  }

  damaged.sort_by(each => (each.found, each.wafer[..]))
  totals = Totals {
    touched: damaged.size + cleared + at_risk,
    damaged: damaged.size,
    cleared,
    at_risk,
  }

  Exposure { totals, damaged }
}
