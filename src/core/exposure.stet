// What became of the wafers that one carrier or station touched.
import json { Json }
import ./daily { Day }
import ./evidence { Standing, Wafer }
import ./factories { Factory }
import ./findings
import ./handling { Equipment, Handling, HandlingLog }
import ./lineage { Place }
import ./tally { Tally }

pub data Totals is Json { touched: Int = 0, damaged: Int = 0, cleared: Int = 0, at_risk: Int = 0 }

pub data Departure is Json { lot: Text, left: Moment }

// It has the `lot` that it's in now, or else its latest `departure`.
pub data Damage is Json {
  wafer: Text,
  lot: Text?,
  departure: Departure?,
  found: Moment,
  implicated: Bool,
}

// The at-risk wafers that are now in this lot.
pub data Hold { lot: Text, wafers: List<Text> }

// The at-risk wafers whose latest departure was from this lot at this time.
pub data Recall is Json { lot: Text, left: Moment, wafers: List<Text> }

pub data Exposure {
  totals: Totals,
  hold: List<Hold>,
  recall: List<Recall>,
  damaged: List<Damage>,
  days: List<Day>,
}

pub fn Exposure.of(factory: Factory, equipment: Equipment) -> Exposure {
  claim result.is_of(factory, equipment)

  var totals = Totals {}, damaged = List<Damage>(), at_risk = Map<Place, List<Text>>()
  for index, wafer in factory.wafers {
    invariant totals.are_of(factory.wafers[..index], factory.log, equipment)
    invariant are_all_damaged(damaged, factory.wafers[..index], factory.log, equipment)
    invariant every place, names in at_risk {
      names.size > 0 and every name in names {
        is_at_risk_in(place, name, factory.wafers[..index], factory.log, equipment)
      }
    }

    invariant every name: Text {
      at_risk.entry_list().sum(each => each.value.count_of(name)) == factory.wafers[..index].count(
        each => each.name == name and each.is_at_risk(factory.log, equipment)
      )
    }

    standing = wafer.standing(factory.log, equipment) else continue
    totals.touched += 1
    match standing {
      :damaged(found, implicated) => {
        totals.damaged += 1
        damaged.push(Damage.of(wafer, found, implicated))
      }
      :cleared => totals.cleared += 1
      :at_risk => {
        totals.at_risk += 1
        at_risk.get_or_insert(place_of(wafer), []).push(wafer.name)
      }
    }
  }

  damaged.sort_by(each => (each.found, each.wafer[..]))
  prove are_all_damaged(damaged, factory.wafers, factory.log, equipment)
  (hold, recall) = (to_hold(at_risk), to_recall(at_risk))
  prove every name: Text {
    hold.sum(each => each.wafers.count_of(name)) + recall.sum(each => each.wafers.count_of(name))
      == at_risk.entry_list().sum(each => each.value.count_of(name))
  }

  prove every each in hold {
    each.wafers.size > 0 and every name in each.wafers {
      is_at_risk_in(:in_lot(each.lot), name, factory.wafers, factory.log, equipment)
    }
  }

  prove every each in recall {
    each.wafers.size > 0 and every name in each.wafers {
      is_at_risk_in(:left(each.left, each.lot), name, factory.wafers, factory.log, equipment)
    }
  }

  Exposure { totals, hold, recall, damaged, days: daily.days_of(factory, equipment) }
}

fn place_of(touched: Wafer) -> Place {
  lineage.place(touched.moves) else panic("a wafer that was touched has been in a lot")
}

fn Damage.of(wafer: Wafer, found: Moment, implicated: Bool) -> Damage {
  var damage = Damage { wafer: wafer.name, lot: none, departure: none, found, implicated }
  match place_of(wafer) {
    :in_lot(lot) => damage.lot = lot
    :left(left, lot) => damage.departure = Departure { lot, left }
  }

  damage
}

fn to_hold(at_risk: Map<Place, List<Text>>) -> List<Hold> {
  claim every each in result {
    at_risk.get(:in_lot(each.lot)) is some(names) and is_permutation(each.wafers, names)
  }

  claim every name: Text {
    result.sum(each => each.wafers.count_of(name))
      == at_risk.entry_list()
        .sum(each => if each.key is :in_lot(_) { each.value.count_of(name) } else { 0 })
  }

  claim is_hold_in_order(result)

  var hold = List<Hold>()
  for place, names in at_risk {
    invariant hold.all_distinct(each => each.lot)
    invariant every each in hold { not _rest.has(:in_lot(each.lot)) }

    if place is :in_lot(lot) { hold.push(Hold { lot, wafers: names.sorted() }) }
  }

  hold.sort_by(each => each.lot[..])
  hold
}

fn to_recall(at_risk: Map<Place, List<Text>>) -> List<Recall> {
  claim every each in result {
    at_risk.get(:left(each.left, each.lot)) is some(names) and is_permutation(each.wafers, names)
  }

  claim every name: Text {
    result.sum(each => each.wafers.count_of(name))
      == at_risk.entry_list()
        .sum(each => if each.key is :left(_, _) { each.value.count_of(name) } else { 0 })
  }

  claim is_recall_in_order(result)

  var recall = List<Recall>()
  for place, names in at_risk {
    invariant recall.all_distinct(each => (each.left, each.lot))
    invariant every each in recall { not _rest.has(:left(each.left, each.lot)) }

    if place is :left(left, lot) { recall.push(Recall { lot, left, wafers: names.sorted() }) }
  }

  recall.sort_by(each => (each.left, each.lot[..]))
  recall
}

// ## For claims

// An at-risk wafer is named exactly once in `hold` or `recall`, and no other wafer is named at all.
pub proof fn each_at_risk_wafer_is_named_once(
  found: Exposure,
  factory: Factory,
  equipment: Equipment,
) {
  require found.is_of(factory, equipment)

  claim every wafer in factory.wafers {
    found.times_named(wafer.name) == Int(wafer.is_at_risk(factory.log, equipment))
  }

  claim every wafer in factory.wafers {
    found.damaged.count(each => each.wafer == wafer.name)
      == Int(wafer.is_damaged(factory.log, equipment))
  }
}

// A wafer only escapes all three lists if it was inspected after each time that the equipment had
// it.
pub proof fn no_wafer_slips_through(found: Exposure, factory: Factory, record: Handling) {
  require found.is_of(factory, record.equipment), factory.log.has(record)

  claim every wafer in factory.wafers {
    if lineage.belonged(wafer.moves, record.lot, record.at) {
      found.times_named(wafer.name) > 0
        or found.damaged.count(each => each.wafer == wafer.name) > 0
        or any seen in wafer.inspections { seen.result == :clean and record.at <= seen.at }
    }
  }

  each_at_risk_wafer_is_named_once(found, factory, record.equipment)
}

// The same records give a suspect the same `touched` and `damaged`.
pub proof fn totals_agree_with_the_ranking(
  found: Exposure,
  ranked: Tally,
  factory: Factory,
  equipment: Equipment,
) {
  require found.is_of(factory, equipment), ranked.is_of(factory)

  claim found.totals.touched == tally.counts_in(ranked.by_equipment, equipment).touched
  claim found.totals.damaged == tally.counts_in(ranked.by_equipment, equipment).damaged

  damaged_are_the_rest(factory.wafers, factory.log, equipment)
}

proof fn damaged_are_the_rest(wafers: [Wafer], log: HandlingLog, equipment: Equipment) {
  decreases wafers.size
  claim wafers.count(wafer => wafer.is_damaged(log, equipment))
    == wafers.count(wafer => wafer.passed_through(log, equipment))
      - wafers.count(wafer => wafer.verdict(log, equipment) is some(:clean))
      - wafers.count(wafer => wafer.verdict(log, equipment) is some(:uninspected))

  if wafers.size > 0 {
    damaged_are_the_rest(wafers[..wafers.size - 1], log, equipment)
  }
}

pub spec fn Exposure.is_of(self, factory: Factory, equipment: Equipment) -> Bool {
  (wafers, log) = (factory.wafers, factory.log)
  @totals.are_of(wafers, log, equipment)
    and (every name: Text {
      @times_named(name)
        == wafers.count(wafer => wafer.name == name and wafer.is_at_risk(log, equipment))
    })
    and (every each in @hold {
      each.wafers.size > 0 and every name in each.wafers {
        is_at_risk_in(:in_lot(each.lot), name, wafers, log, equipment)
      }
    })
    and (every each in @recall {
      each.wafers.size > 0 and every name in each.wafers {
        is_at_risk_in(:left(each.left, each.lot), name, wafers, log, equipment)
      }
    })
    and is_hold_in_order(@hold)
    and is_recall_in_order(@recall)
    and are_all_damaged(@damaged, wafers, log, equipment)
    and @damaged.sorted((a, b) => a.found < b.found or (a.found == b.found and a.wafer < b.wafer))
    and daily.are_days_of(@days, factory, equipment)
}

spec fn Exposure.times_named(self, name: Text) -> Int {
  @hold.sum(each => each.wafers.count_of(name)) + @recall.sum(each => each.wafers.count_of(name))
}

spec fn Totals.are_of(self, wafers: [Wafer], log: HandlingLog, equipment: Equipment) -> Bool {
  @touched == wafers.count(wafer => wafer.passed_through(log, equipment))
    and @touched == @damaged + @cleared + @at_risk
    and @damaged == wafers.count(wafer => wafer.is_damaged(log, equipment))
    and @cleared == wafers.count(wafer => wafer.is_cleared(log, equipment))
    and @at_risk == wafers.count(wafer => wafer.is_at_risk(log, equipment))
}

spec fn is_at_risk_in(
  place: Place,
  name: Text,
  wafers: [Wafer],
  log: HandlingLog,
  equipment: Equipment,
) -> Bool {
  any wafer in wafers {
    wafer.name == name and wafer.is_at_risk(log, equipment) and lineage.is_at(wafer.moves, place)
  }
}

spec fn is_hold_in_order(hold: [Hold]) -> Bool {
  hold.all_distinct(each => each.lot)
    and hold.sorted((a, b) => a.lot < b.lot)
    and every each in hold { each.wafers.sorted((a, b) => a < b) }
}

spec fn is_recall_in_order(recall: [Recall]) -> Bool {
  recall.all_distinct(each => (each.left, each.lot))
    and recall.sorted((a, b) => a.left < b.left or (a.left == b.left and a.lot < b.lot))
    and every each in recall { each.wafers.sorted((a, b) => a < b) }
}

spec fn are_all_damaged(
  damaged: [Damage],
  wafers: [Wafer],
  log: HandlingLog,
  equipment: Equipment,
) -> Bool {
  (every name: Text {
    damaged.count(each => each.wafer == name)
      == wafers.count(wafer => wafer.name == name and wafer.is_damaged(log, equipment))
  })
    and every each in damaged {
      any wafer in wafers {
        wafer.name == each.wafer
          and each.says_where(wafer)
          and findings.is_first_scratch(wafer.inspections, each.found)
          and each.implicated == (wafer.verdict(log, equipment) is some(:implicated))
      }
    }
}

// Every damaged wafer can be traced, to the lot that it's in or to its latest departure.
spec fn Damage.says_where(self, wafer: Wafer) -> Bool {
  match (@lot, @departure) {
    (some(lot), none) => lineage.is_at(wafer.moves, :in_lot(lot))
    (none, some(departure)) => lineage.is_at(wafer.moves, :left(departure.left, departure.lot))
    else => false
  }
}
