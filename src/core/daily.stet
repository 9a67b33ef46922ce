// Counts one carrier or station's wafers day by day, so that an exposure shows when trouble began.
import json { Json }
import ./evidence { Wafer }
import ./factories { Factory }
import ./handling { Equipment, HandlingLog }
import ./tally { Counts, add_each, counts_in }

// `day` is the first moment of a UTC day.
pub data Day is Json { day: Moment, wafers: Counts }

// Returns each day on which the equipment touched a wafer, earliest first.
pub fn days_of(factory: Factory, equipment: Equipment) -> List<Day> {
  claim are_days_of(result, factory, equipment)

  var by_day = Map<Moment, Counts>()
  for index, wafer in factory.wafers {
    invariant every day: Moment {
      are_counts_on(counts_in(by_day, day), day, equipment, factory.wafers[..index], factory.log)
    }

    invariant every _, counts in by_day { counts.touched > 0 }

    add_each(edit by_day, wafer.daily_verdicts(factory.log, equipment))
  }

  var days = by_day.map((day, wafers) => Day { day, wafers })
  days.sort_by(each => each.day)
  days
}

// ## For claims

// Each day on which the equipment touched a wafer is there once, with its own counts, in order.
pub spec fn are_days_of(days: [Day], factory: Factory, equipment: Equipment) -> Bool {
  (every each in days {
    each.wafers.touched > 0
      and are_counts_on(each.wafers, each.day, equipment, factory.wafers, factory.log)
  })
    and (every day: Moment {
      factory.wafers.count(wafer => wafer.verdict_on(factory.log, equipment, day) is not none) == 0
        or any each in days { each.day == day }
    })
    and days.all_distinct(each => each.day)
    and days.sorted((a, b) => a.day < b.day)
}

spec fn are_counts_on(
  counts: Counts,
  day: Moment,
  equipment: Equipment,
  wafers: [Wafer],
  log: HandlingLog,
) -> Bool {
  counts.touched == wafers.count(wafer => wafer.verdict_on(log, equipment, day) is not none)
    and counts.touched == counts.damaged + counts.clean + counts.uninspected
    and counts.implicated
      == wafers.count(wafer => wafer.verdict_on(log, equipment, day) is some(:implicated))
    and counts.clean == wafers.count(wafer => wafer.verdict_on(log, equipment, day) is some(:clean))
    and counts.uninspected
      == wafers.count(wafer => wafer.verdict_on(log, equipment, day) is some(:uninspected))
}
