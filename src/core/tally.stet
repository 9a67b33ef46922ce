// Counts the wafers that each carrier and station touched.
import json { Json }
import ./evidence { Verdict, Wafer }
import ./findings
import ./handling { Equipment, Handling, HandlingLog }

pub data Factory { wafers: List<Wafer>, log: HandlingLog }
  where Set.of(wafers.map(wafer => wafer.name)).size == wafers.size

// The implicated wafers are among the damaged ones.
pub data Counts is Json {
  touched: Int = 0,
  damaged: Int = 0,
  clean: Int = 0,
  uninspected: Int = 0,
  implicated: Int = 0,
}

fn Counts.add(edit self, verdict: Verdict) {
  @touched += 1
  match verdict {
    :implicated => {
      @damaged += 1
      @implicated += 1
    }
    :damaged_elsewhere => @damaged += 1
    :clean => @clean += 1
    :uninspected => @uninspected += 1
  }
}

// `overall` counts each wafer that anything touched, once.
pub data Tally { overall: Counts, by_equipment: Map<Equipment, Counts> }

pub fn Factory.tally(self) -> Tally {
  claim result.is_of(self)

  // The suspects that the totals go by are the ones that are ranked.
  claim every equipment: Equipment {
    @is_suspect(equipment) == (counts_in(result.by_equipment, equipment).implicated > 0)
  }

  // No suspect has more than its whole share of the implicated wafers, or of the clean ones.
  claim every _, counts in result.by_equipment {
    counts.implicated == 0 or counts.are_within(result.overall)
  }

  // A look that came before all of a wafer's suspects never adds it to the clean total.
  claim result.overall.clean <= @wafers.count(wafer => @may_count_as_clean(wafer))

  suspects = @suspects()
  var overall = Counts {}, by_equipment = Map<Equipment, Counts>()
  for index, wafer in @wafers {
    invariant every equipment: Equipment {
      are_counts_of(counts_in(by_equipment, equipment), equipment, @wafers[..index], @log)
    }

    invariant are_totals_of(overall, @wafers[..index], self)
    invariant overall.clean <= @wafers[..index].count(each => @may_count_as_clean(each))
    invariant every equipment: Equipment {
      counts = counts_in(by_equipment, equipment)
      if suspects.has(equipment) { counts.are_within(overall) } else { counts.implicated == 0 }
    }

    verdicts = wafer.verdicts(@log)
    add_each(edit by_equipment, verdicts)
    telling = most_telling(verdicts, suspects)
    prove telling == wafer.overall_verdict(@wafers, @log)
    if telling is some(verdict) { overall.add(verdict) }
  }

  Tally { overall, by_equipment }
}

// The equipment that may have scratched a wafer.
fn Factory.suspects(self) -> Set<Equipment> {
  claim every equipment: Equipment { result.has(equipment) == @is_suspect(equipment) }

  var found = Set<Equipment>()
  for wafer in @wafers {
    if not wafer.inspections.any(each => each.result == :scratched) { continue }
    for equipment, verdict in wafer.verdicts(@log) {
      if verdict == :implicated { found.add(equipment) }
    }
  }

  found
}

// `day` is the first moment of a UTC day.
pub data Day is Json { day: Moment, wafers: Counts }

// Counts one piece of equipment's wafers for each day that it touched any, earliest first.
pub fn Factory.days(self, equipment: Equipment) -> List<Day> {
  claim are_days_of(result, self, equipment)

  var by_day = Map<Moment, Counts>()
  for index, wafer in @wafers {
    invariant every day: Moment {
      are_counts_on(counts_in(by_day, day), day, equipment, @wafers[..index], @log)
    }

    invariant every _, counts in by_day { counts.touched > 0 }

    add_each(edit by_day, wafer.daily_verdicts(@log, equipment))
  }

  var days = by_day.map((day, wafers) => Day { day, wafers })
  days.sort_by(each => each.day)
  days
}

fn add_each<K: Key + Copy + Owned>(edit counts: Map<K, Counts>, verdicts: Map<K, Verdict>) {
  claim every key: K {
    grew_by(counts_in(old counts, key), counts_in(counts, key), verdicts.get(key))
  }

  for key, verdict in verdicts {
    invariant every other: K {
      grew_by(
        counts_in(old counts, other),
        counts_in(counts, other),
        if _rest.has(other) { none } else { verdicts.get(other) },
      )
    }

    counts.get_or_insert(key, Counts {}).add(verdict)
  }
}

// It goes by the suspects that the wafer met, if there are any. A clean result from before all of
// them would shrink each one's share of the clean wafers, though it says nothing about them.
fn most_telling(verdicts: Map<Equipment, Verdict>, suspects: Set<Equipment>) -> Verdict? {
  on_suspects = Verdict.all.first_where(wanted => {
    verdicts.any((equipment, verdict) => verdict == wanted and suspects.has(equipment))
  })

  on_suspects
    else Verdict.all.first_where(wanted => verdicts.any((_, verdict) => verdict == wanted))
}

// ## For claims

pub spec fn Tally.is_of(self, factory: Factory) -> Bool {
  are_totals_of(@overall, factory.wafers, factory) and every equipment: Equipment {
    are_counts_of(counts_in(@by_equipment, equipment), equipment, factory.wafers, factory.log)
  }
}

spec fn Factory.is_suspect(self, equipment: Equipment) -> Bool {
  evidence.is_suspect(equipment, @wafers, @log)
}

spec fn Factory.may_count_as_clean(self, wafer: Wafer) -> Bool {
  (any record: Handling { wafer.inherits(@log, record) })
    and not findings.is_scratched(wafer.inspections)
    and not wafer.inspections.is_empty()
    and not @was_only_seen_before_suspects(wafer)
}

// Suspects touched the wafer, and it was only inspected before the first of them had it.
spec fn Factory.was_only_seen_before_suspects(self, wafer: Wafer) -> Bool {
  (any record: Handling {
    wafer.inherits(@log, record) and @is_suspect(record.equipment)
  })
    and every record: Handling {
      if wafer.inherits(@log, record) and @is_suspect(record.equipment) {
        every seen in wafer.inspections { seen.at < record.at }
      }
    }
}

pub spec fn Counts.are_within(self, overall: Counts) -> Bool {
  0 <= @implicated <= overall.implicated and 0 <= @clean <= overall.clean
}

pub spec fn counts_in<K: Key>(counts: Map<K, Counts>, key: K) -> Counts {
  counts.get(key) else Counts {}
}

spec fn grew_by(before: Counts, after: Counts, verdict: Verdict?) -> Bool {
  after.touched == before.touched + Int(verdict is not none)
    and after.damaged == before.damaged + Int(verdict is some(:implicated | :damaged_elsewhere))
    and after.clean == before.clean + Int(verdict is some(:clean))
    and after.uninspected == before.uninspected + Int(verdict is some(:uninspected))
    and after.implicated == before.implicated + Int(verdict is some(:implicated))
}

pub spec fn are_counts_of(
  counts: Counts,
  equipment: Equipment,
  wafers: [Wafer],
  log: HandlingLog,
) -> Bool {
  counts.touched == wafers.count(wafer => wafer.passed_through(log, equipment))
    and counts.touched == counts.damaged + counts.clean + counts.uninspected
    and counts.implicated
      == wafers.count(wafer => wafer.verdict(log, equipment) is some(:implicated))
    and counts.clean == wafers.count(wafer => wafer.verdict(log, equipment) is some(:clean))
    and counts.uninspected
      == wafers.count(wafer => wafer.verdict(log, equipment) is some(:uninspected))
}

pub spec fn are_totals_of(counts: Counts, wafers: [Wafer], factory: Factory) -> Bool {
  (all, log) = (factory.wafers, factory.log)
  counts.touched == wafers.count(wafer => wafer.overall_verdict(all, log) is not none)
    and counts.touched == counts.damaged + counts.clean + counts.uninspected
    and counts.implicated
      == wafers.count(wafer => wafer.overall_verdict(all, log) is some(:implicated))
    and counts.clean == wafers.count(wafer => wafer.overall_verdict(all, log) is some(:clean))
    and counts.uninspected
      == wafers.count(wafer => wafer.overall_verdict(all, log) is some(:uninspected))
}

// Each day on which the equipment touched a wafer is there once, with its own counts, in order.
pub spec fn are_days_of(days: [Day], factory: Factory, equipment: Equipment) -> Bool {
  (every each in days {
    each.wafers.touched > 0
      and are_counts_on(each.wafers, each.day, equipment, factory.wafers, factory.log)
  })
    and (every day: Moment {
      factory.wafers.count(wafer => wafer.verdict_on(factory.log, equipment, day) is not none) == 0
        or any each in days { each.day == day }
    })
    and days.all_distinct(each => each.day)
    and days.sorted((a, b) => a.day < b.day)
}

spec fn are_counts_on(
  counts: Counts,
  day: Moment,
  equipment: Equipment,
  wafers: [Wafer],
  log: HandlingLog,
) -> Bool {
  counts.touched == wafers.count(wafer => wafer.verdict_on(log, equipment, day) is not none)
    and counts.touched == counts.damaged + counts.clean + counts.uninspected
    and counts.implicated
      == wafers.count(wafer => wafer.verdict_on(log, equipment, day) is some(:implicated))
    and counts.clean == wafers.count(wafer => wafer.verdict_on(log, equipment, day) is some(:clean))
    and counts.uninspected
      == wafers.count(wafer => wafer.verdict_on(log, equipment, day) is some(:uninspected))
}
