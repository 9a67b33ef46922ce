// What one wafer says about each carrier and station that it passed through.
import ./findings { Findings, Inspection }
import ./handling { Equipment, Handling, HandlingLog }
import ./lineage { Moves }

pub data Wafer { name: Text, moves: Moves, inspections: List<Inspection> }

// What one wafer says about one carrier or station.
pub type Verdict =
  | implicated         // The wafer is scratched, and this equipment may have done it.
  | damaged_elsewhere  // It's scratched, but that happened before or after this equipment had it.
  | clean              // It was found clean after this equipment had it.
  | uninspected        // Nobody has looked since this equipment had it.

// Has an entry for each piece of equipment that touched the wafer, however often it did.
pub fn Wafer.verdicts(self, log: HandlingLog) -> Map<Equipment, Verdict> {
  claim every equipment: Equipment { result.get(equipment) == @verdict(log, equipment) }

  journey = log.journey(@moves)
  verdicts_by(journey, @inspections, record => record.equipment, record => record.at)
}

// Has an entry for each UTC day on which the equipment touched the wafer, by that day's first
// moment. Its verdict goes by that day's handling alone.
pub fn Wafer.daily_verdicts(self, log: HandlingLog, equipment: Equipment) -> Map<Moment, Verdict> {
  claim every day: Moment { result.get(day) == @verdict_on(log, equipment, day) }

  times = @times_with(log, equipment).map(at => TimeOnDay { day: at.round_down(24h), at })
  prove every each in times { is_on(each.at, each.day) }
  prove every record: Handling {
    if @inherits(log, record) and record.equipment == equipment {
      any each in times { each.at == record.at }
    }
  }

  prove every each in times {
    any record: Handling {
      @met_on(log, equipment, each.day, record) and record.at == each.at
    }
  }

  verdicts_by(times, @inspections, each => each.day, each => each.at)
}

data TimeOnDay { day: Moment, at: Moment }

// Groups a wafer's handling by `key`, and gives each group one verdict. The key is borrowed, since
// a ranking would otherwise copy a name for each record in each wafer's journey.
fn verdicts_by<T, K: Key + Copy + Owned>(
  handlings: [T],
  inspections: [Inspection],
  key: fn(T) -> read K,
  time: fn(T) -> Moment,
) -> Map<K, Verdict> {
  seen = Findings.of(inspections)
  (telling, otherwise) = possible_verdicts(seen)

  var verdicts = Map<K, Verdict>()
  for index, each in handlings {
    invariant every group: K {
      verdicts.get(group)
        == if any past in handlings[..index] { key(past) == group and seen.bears_on(time(past)) } {
          some(telling)
        } else if any past in handlings[..index] { key(past) == group } {
          some(otherwise)
        } else {
          none
        }
    }

    edit verdict = verdicts.get_or_insert(key(each), otherwise)
    if seen.bears_on(time(each)) { verdict = telling }
  }

  verdicts
}

// The verdict if the inspections bear on some of the handling, and the one if they bear on none.
fn possible_verdicts(seen: Findings) -> (Verdict, Verdict) {
  if seen is :damaged(_, _) { (:implicated, :damaged_elsewhere) } else { (:clean, :uninspected) }
}

// Whether a wafer is safe from equipment that's taken to be bad. Unlike a verdict, it goes by the
// last time that the equipment had the wafer.
pub type Standing =
  | damaged(found: Moment, is_implicated: Bool)  // It was first found scratched then.
  | cleared                                      // It was found clean at or after that last time.
  | at_risk

// It's none if the equipment never touched the wafer.
pub fn Wafer.standing(self, log: HandlingLog, equipment: Equipment) -> Standing? {
  claim (result is not none) == @passed_through(log, equipment)
  claim (result is some(:damaged(_, _))) == @is_damaged(log, equipment)
  claim (result is some(:cleared)) == @is_cleared(log, equipment)
  claim (result is some(:at_risk)) == @is_at_risk(log, equipment)
  claim if result is some(:damaged(found, is_implicated)) {
    findings.is_first_scratch(@inspections, found)
      and is_implicated == (@verdict(log, equipment) is some(:implicated))
  }

  times = @times_with(log, equipment)
  last = try times.max()
  seen = Findings.of(@inspections)
  match seen {
    :damaged(_, found) => :damaged(found, times.any(at => seen.bears_on(at)))
    :clean(last_clean) if last <= last_clean => :cleared
    :clean(_) | :uninspected => :at_risk
  }
}

fn Wafer.times_with(self, log: HandlingLog, equipment: Equipment) -> List<Moment> {
  claim every at: Moment {
    result.has(at) == any record: Handling {
      @inherits(log, record) and record.equipment == equipment and record.at == at
    }
  }

  log.journey(@moves)
    .filter_map(record => if record.equipment == equipment { record.at } else { none })
}

// ## The same in terms of the raw records, for claims

pub spec fn Wafer.inherits(self, log: HandlingLog, record: Handling) -> Bool {
  log.has(record) and lineage.belonged(@moves, record.lot, record.at)
}

pub spec fn Wafer.passed_through(self, log: HandlingLog, equipment: Equipment) -> Bool {
  any record: Handling { @inherits(log, record) and record.equipment == equipment }
}

pub spec fn Wafer.implicates(self, log: HandlingLog, equipment: Equipment) -> Bool {
  any record: Handling {
    @inherits(log, record)
      and record.equipment == equipment
      and findings.may_have_scratched(@inspections, record.at)
  }
}

pub spec fn Wafer.vouches_for(self, log: HandlingLog, equipment: Equipment) -> Bool {
  any record: Handling {
    @inherits(log, record)
      and record.equipment == equipment
      and findings.did_no_harm(@inspections, record.at)
  }
}

pub spec fn Wafer.verdict(self, log: HandlingLog, equipment: Equipment) -> Verdict? {
  if not @passed_through(log, equipment) { return none }
  if @implicates(log, equipment) { return :implicated }
  if findings.is_scratched(@inspections) { return :damaged_elsewhere }
  if @vouches_for(log, equipment) { :clean } else { :uninspected }
}

pub spec fn is_on(at: Moment, day: Moment) -> Bool { at.round_down(24h) == day }

// The verdict if only that day's handling counted.
pub spec fn Wafer.verdict_on(
  self,
  log: HandlingLog,
  equipment: Equipment,
  day: Moment,
) -> Verdict? {
  if not any record: Handling { @met_on(log, equipment, day, record) } { return none }
  if any record: Handling {
    @met_on(log, equipment, day, record) and findings.may_have_scratched(@inspections, record.at)
  } {
    return :implicated
  }

  if findings.is_scratched(@inspections) { return :damaged_elsewhere }
  if any record: Handling {
    @met_on(log, equipment, day, record) and findings.did_no_harm(@inspections, record.at)
  } {
    :clean
  } else {
    :uninspected
  }
}

spec fn Wafer.met_on(
  self,
  log: HandlingLog,
  equipment: Equipment,
  day: Moment,
  record: Handling,
) -> Bool {
  @inherits(log, record) and record.equipment == equipment and is_on(record.at, day)
}

// That's the verdict that a ranking would give, with that day as its period.
pub proof fn a_day_is_a_period(
  wafer: Wafer,
  log: HandlingLog,
  that_day: HandlingLog,
  equipment: Equipment,
  day: Moment,
) {
  require every record: Handling {
    that_day.has(record) == (log.has(record) and is_on(record.at, day))
  }

  claim wafer.verdict_on(log, equipment, day) == wafer.verdict(that_day, equipment)
}

pub spec fn Wafer.is_damaged(self, log: HandlingLog, equipment: Equipment) -> Bool {
  @passed_through(log, equipment) and findings.is_scratched(@inspections)
}

// It was never found scratched, and one inspection came at or after all of the equipment's
// handling.
pub spec fn Wafer.is_cleared(self, log: HandlingLog, equipment: Equipment) -> Bool {
  @passed_through(log, equipment)
    and not findings.is_scratched(@inspections)
    and any seen in @inspections {
      every record: Handling {
        if @inherits(log, record) and record.equipment == equipment { record.at <= seen.at }
      }
    }
}

// It was never found scratched, and the equipment has had it since anyone last looked.
pub spec fn Wafer.is_at_risk(self, log: HandlingLog, equipment: Equipment) -> Bool {
  not findings.is_scratched(@inspections) and any record: Handling {
    @inherits(log, record)
      and record.equipment == equipment
      and every seen in @inspections { seen.at < record.at }
  }
}

// Nothing is blamed for a scratch that was seen before it had the wafer.
pub proof fn blame_needs_an_opportunity(wafer: Wafer, log: HandlingLog, equipment: Equipment) {
  claim if wafer.verdict(log, equipment) is some(:implicated) {
    any record: Handling {
      wafer.inherits(log, record)
        and record.equipment == equipment
        and every seen in wafer.inspections { seen.result == :clean or record.at <= seen.at }
    }
  }
}

// Nothing is cleared by a wafer that was ever scratched, or was only inspected beforehand.
pub proof fn clearing_needs_a_later_look(wafer: Wafer, log: HandlingLog, equipment: Equipment) {
  claim if wafer.verdict(log, equipment) is some(:clean) {
    (every seen in wafer.inspections { seen.result == :clean }) and any record: Handling {
      wafer.inherits(log, record)
        and record.equipment == equipment
        and any seen in wafer.inspections { record.at <= seen.at }
    }
  }
}
