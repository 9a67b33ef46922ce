// Counts the wafers that each carrier and station touched.
import json { Json }
import ./evidence { Verdict, Wafer }
import ./factories { Factory }
import ./findings
import ./handling { Equipment, Handling, HandlingLog }

// The implicated wafers are among the damaged ones.
pub data Counts is Json {
  touched: Int = 0,
  damaged: Int = 0,
  clean: Int = 0,
  uninspected: Int = 0,
  implicated: Int = 0,
}

fn Counts.add(edit self, verdict: Verdict) {
  @touched += 1
  match verdict {
    :implicated => {
      @damaged += 1
      @implicated += 1
    }
    :damaged_elsewhere => @damaged += 1
    :clean => @clean += 1
    :uninspected => @uninspected += 1
  }
}

// `overall` counts each wafer that anything touched, once.
pub data Tally { overall: Counts, by_equipment: Map<Equipment, Counts> }

pub fn Tally.of(factory: Factory) -> Tally {
  claim result.is_of(factory)

  // The suspects that the totals go by are the ones that are ranked.
  claim every equipment: Equipment {
    is_suspect(equipment, factory) == (counts_in(result.by_equipment, equipment).implicated > 0)
  }

  // No suspect has more than its whole share of the implicated wafers, or of the clean ones.
  claim every _, counts in result.by_equipment {
    counts.implicated == 0 or counts.are_within(result.overall)
  }

  // A look that came before all of a wafer's suspects never adds it to the clean total.
  claim result.overall.clean <= factory.wafers.count(wafer => may_count_as_clean(wafer, factory))

  suspects = suspects_in(factory)
  var overall = Counts {}, by_equipment = Map<Equipment, Counts>()
  for index, wafer in factory.wafers {
    invariant every equipment: Equipment {
      are_counts_of(
        counts_in(by_equipment, equipment),
        equipment,
        factory.wafers[..index],
        factory.log,
      )
    }

    invariant are_totals_of(overall, factory.wafers[..index], factory)
    invariant overall.clean
      <= factory.wafers[..index].count(each => may_count_as_clean(each, factory))
    invariant every equipment: Equipment {
      counts = counts_in(by_equipment, equipment)
      if suspects.has(equipment) { counts.are_within(overall) } else { counts.implicated == 0 }
    }

    verdicts = wafer.verdicts(factory.log)
    add_each(edit by_equipment, verdicts)
    in_totals = verdict_for_totals(verdicts, suspects)
    prove in_totals == overall_verdict(wafer, factory)
    if in_totals is some(verdict) { overall.add(verdict) }
  }

  Tally { overall, by_equipment }
}

// How a wafer counts in the totals, given its verdict on each piece of equipment that touched it.
//
// If it met any suspects, only they can make it clean. A clean result from before all of them would
// shrink each one's share of the clean wafers, though it says nothing about them.
fn verdict_for_totals(verdicts: Map<Equipment, Verdict>, suspects: Set<Equipment>) -> Verdict? {
  if verdicts.is_empty() { return none }
  if verdicts.any((_, verdict) => verdict == :implicated) { return :implicated }
  if verdicts.any((_, verdict) => verdict == :damaged_elsewhere) { return :damaged_elsewhere }

  is_clean = if verdicts.any((equipment, _) => suspects.has(equipment)) {
    verdicts.any((equipment, verdict) => verdict == :clean and suspects.has(equipment))
  } else {
    verdicts.any((_, verdict) => verdict == :clean)
  }

  if is_clean { :clean } else { :uninspected }
}

// The equipment that may have scratched a wafer.
fn suspects_in(factory: Factory) -> Set<Equipment> {
  claim every equipment: Equipment { result.has(equipment) == is_suspect(equipment, factory) }

  var found = Set<Equipment>()
  for wafer in factory.wafers {
    if not wafer.inspections.any(each => each.result == :scratched) { continue }
    for equipment, verdict in wafer.verdicts(factory.log) {
      if verdict == :implicated { found.add(equipment) }
    }
  }

  found
}

// Counts one wafer under each key that it has a verdict for.
pub fn add_each<K: Key + Copy + Owned>(edit counts: Map<K, Counts>, verdicts: Map<K, Verdict>) {
  claim every key: K {
    grew_by(counts_in(old counts, key), counts_in(counts, key), verdicts.get(key))
  }

  for key, verdict in verdicts {
    invariant every other: K {
      grew_by(
        counts_in(old counts, other),
        counts_in(counts, other),
        if _rest.has(other) { none } else { verdicts.get(other) },
      )
    }

    counts.get_or_insert(key, Counts {}).add(verdict)
  }
}

// ## For claims

pub spec fn Tally.is_of(self, factory: Factory) -> Bool {
  are_totals_of(@overall, factory.wafers, factory) and every equipment: Equipment {
    are_counts_of(counts_in(@by_equipment, equipment), equipment, factory.wafers, factory.log)
  }
}

spec fn is_suspect(equipment: Equipment, factory: Factory) -> Bool {
  any wafer in factory.wafers { wafer.implicates(factory.log, equipment) }
}

// The verdict on all the equipment together. If this wafer met any of the factory's suspects, it's
// only clean if it's clean for one of those.
spec fn overall_verdict(wafer: Wafer, factory: Factory) -> Verdict? {
  log = factory.log
  if not any equipment: Equipment { wafer.passed_through(log, equipment) } { return none }
  if any equipment: Equipment { wafer.implicates(log, equipment) } { return :implicated }
  if findings.is_scratched(wafer.inspections) { return :damaged_elsewhere }
  if any equipment: Equipment {
    wafer.vouches_for(log, equipment) and is_suspect(equipment, factory)
  } {
    return :clean
  }

  if any equipment: Equipment {
    wafer.passed_through(log, equipment) and is_suspect(equipment, factory)
  } {
    return :uninspected
  }

  if any equipment: Equipment { wafer.vouches_for(log, equipment) } { :clean } else { :uninspected }
}

spec fn may_count_as_clean(wafer: Wafer, factory: Factory) -> Bool {
  (any record: Handling { wafer.inherits(factory.log, record) })
    and not findings.is_scratched(wafer.inspections)
    and not wafer.inspections.is_empty()
    and not was_only_seen_before_suspects(wafer, factory)
}

// Suspects touched the wafer, and it was only inspected before the first of them had it.
spec fn was_only_seen_before_suspects(wafer: Wafer, factory: Factory) -> Bool {
  (any record: Handling {
    wafer.inherits(factory.log, record) and is_suspect(record.equipment, factory)
  })
    and every record: Handling {
      if wafer.inherits(factory.log, record) and is_suspect(record.equipment, factory) {
        every seen in wafer.inspections { seen.at < record.at }
      }
    }
}

pub spec fn Counts.are_within(self, overall: Counts) -> Bool {
  0 <= @implicated <= overall.implicated and 0 <= @clean <= overall.clean
}

pub spec fn counts_in<K: Key>(counts: Map<K, Counts>, key: K) -> Counts {
  counts.get(key) else Counts {}
}

spec fn grew_by(before: Counts, after: Counts, verdict: Verdict?) -> Bool {
  after.touched == before.touched + Int(verdict is not none)
    and after.damaged == before.damaged + Int(verdict is some(:implicated | :damaged_elsewhere))
    and after.clean == before.clean + Int(verdict is some(:clean))
    and after.uninspected == before.uninspected + Int(verdict is some(:uninspected))
    and after.implicated == before.implicated + Int(verdict is some(:implicated))
}

pub spec fn are_counts_of(
  counts: Counts,
  equipment: Equipment,
  wafers: [Wafer],
  log: HandlingLog,
) -> Bool {
  counts.touched == wafers.count(wafer => wafer.passed_through(log, equipment))
    and counts.touched == counts.damaged + counts.clean + counts.uninspected
    and counts.implicated
      == wafers.count(wafer => wafer.verdict(log, equipment) is some(:implicated))
    and counts.clean == wafers.count(wafer => wafer.verdict(log, equipment) is some(:clean))
    and counts.uninspected
      == wafers.count(wafer => wafer.verdict(log, equipment) is some(:uninspected))
}

// `wafers` are the ones that have been counted, which partway through aren't yet all of the
// factory's. It still takes all of those to say which equipment is a suspect.
spec fn are_totals_of(counts: Counts, wafers: [Wafer], factory: Factory) -> Bool {
  counts.touched == wafers.count(wafer => overall_verdict(wafer, factory) is not none)
    and counts.touched == counts.damaged + counts.clean + counts.uninspected
    and counts.implicated
      == wafers.count(wafer => overall_verdict(wafer, factory) is some(:implicated))
    and counts.clean == wafers.count(wafer => overall_verdict(wafer, factory) is some(:clean))
    and counts.uninspected
      == wafers.count(wafer => overall_verdict(wafer, factory) is some(:uninspected))
}
