// What became of the wafers that one carrier or station touched.
import json { Json }
import ./evidence { Standing, Wafer }
import ./handling { Equipment }
import ./lineage { Place }
import ./tally { Day, Factory }

pub data Totals is Json { touched: Int = 0, damaged: Int = 0, cleared: Int = 0, at_risk: Int = 0 }

// `lot` is where it is now, and is none if it has left.
pub data Damage is Json { wafer: Text, lot: Text?, found: Moment, implicated: Bool }

// The at-risk wafers that are now in this lot.
pub data Hold { lot: Text, wafers: List<Text> }

// The at-risk wafers whose latest departure was from this lot at this time.
pub data Recall is Json { lot: Text, left: Moment, wafers: List<Text> }

pub data Exposure {
  totals: Totals,
  hold: List<Hold>,
  recall: List<Recall>,
  damaged: List<Damage>,
  days: List<Day>,
}

pub fn Exposure.of(factory: Factory, equipment: Equipment) -> Exposure {
  var totals = Totals {}, damaged = List<Damage>(), at_risk = Map<Place, List<Text>>()
  for wafer in factory.wafers {
    standing = wafer.standing(factory.log, equipment) else continue
    totals.touched += 1
    match standing {
      :damaged(found, implicated) => {
        totals.damaged += 1
        damaged.push(Damage { wafer: wafer.name, lot: wafer.moves.last()?.lot, found, implicated })
      }
      :cleared => totals.cleared += 1
      :at_risk => {
        totals.at_risk += 1
        place = lineage.place(wafer.moves) else panic("a wafer that was touched has been in a lot")
        at_risk.get_or_insert(place, []).push(wafer.name)
      }
    }
  }

  damaged.sort_by(each => (each.found, each.wafer[..]))
  Exposure {
    totals,
    hold: to_hold(at_risk),
    recall: to_recall(at_risk),
    damaged,
    days: factory.days(equipment),
  }
}

fn to_hold(at_risk: Map<Place, List<Text>>) -> List<Hold> {
  var hold = List<Hold>()
  for place, names in at_risk {
    if place is :in_lot(lot) { hold.push(Hold { lot, wafers: names.sorted() }) }
  }

  hold.sort_by(each => each.lot[..])
  hold
}

fn to_recall(at_risk: Map<Place, List<Text>>) -> List<Recall> {
  var recall = List<Recall>()
  for place, names in at_risk {
    if place is :left(left, lot) { recall.push(Recall { lot, left, wafers: names.sorted() }) }
  }

  recall.sort_by(each => (each.left, each.lot[..]))
  recall
}
