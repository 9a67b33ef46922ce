// A plain model of the factory. It runs forward and marks each wafer as things happen to it, where
// the server works backward from records. It calls nothing in core/.
//
// Equipment is written as its kind and its name, as in "carrier P", so carriers sort first.

// A lot that's none is the world outside the factory.
pub type Event =
  | moved(at: Int, wafer: Text, from: Text?, to: Text?)
  | handled(at: Int, lot: Text, kind: Text, name: Text)
  | inspected(at: Int, wafer: Text, result: Text)

// A period of the day. An end that's none is open.
pub data Hours { from: Int? = none, to: Int? = none }

fn Hours.has(self, at: Int) -> Bool { (@from else at) <= at < (@to else at + 1) }

pub data ModelDeparture { lot: Text, left: Int }

// `journey` has all the equipment that it ever met, and the sets only what it met in the period.
// A scratch overrules `clean_for`.
pub data ModelWafer {
  name: Text,
  lot: Text? = none,
  departure: ModelDeparture? = none,
  journey: List<Text> = [],
  touched_by: Set<Text> = Set(),
  since_last_look: Set<Text> = Set(),  // What has had it since it was last inspected.
  clean_for: Set<Text> = Set(),        // What had it at any time before it was last found clean.
  implicates: Set<Text> = Set(),       // What had it between its first scratch and the look before.
  is_scratched: Bool = false,
  found: Int? = none,
}

fn ModelWafer.move(edit self, at: Int, to: Text?) {
  @departure = if to is none and @lot is some(lot) {
    ModelDeparture { lot, left: at }
  } else {
    none
  }

  @lot = to
}

fn ModelWafer.handle(edit self, equipment: Str, is_in_period: Bool) {
  @journey.push(equipment)
  if not is_in_period { return }
  @touched_by.add(equipment)
  @since_last_look.add(equipment)
}

fn ModelWafer.inspect(edit self, at: Int, is_scratched: Bool) {
  if @is_scratched { return }
  @is_scratched = is_scratched
  if is_scratched { @found = at }
  if is_scratched { @implicates = @since_last_look } else { @clean_for = @touched_by }
  @since_last_look = Set()
}

pub fn play(day: [Event], period: Hours) -> List<ModelWafer> {
  var wafers = Map<Text, ModelWafer>()
  for event in day {
    match event {
      :moved(at, name, _, to) => wafers.get_or_insert(name, ModelWafer { name }).move(at, to)
      :handled(at, lot, kind, name) => for _, edit wafer in wafers {
        if wafer.lot == lot { wafer.handle("{kind} {name}", period.has(at)) }
      }
      :inspected(at, name, result) => wafers[name].inspect(at, result == "scratched")
    }
  }

  wafers.values()
}

fn ModelWafer.is_clean_for(self, equipment: Str) -> Bool {
  not @is_scratched and @clean_for.has(equipment)
}

fn ModelWafer.is_uninspected_for(self, equipment: Str) -> Bool {
  not @is_scratched and @touched_by.has(equipment) and not @clean_for.has(equipment)
}

pub data ModelCounts { touched: Int, damaged: Int, clean: Int, uninspected: Int, implicated: Int }

// For a test that spells out the counts that it expects, as in "4/1/2/1/0".
pub ModelCounts is Shown {
  fn text(self) -> Text {
    "{@touched}/{@damaged}/{@clean}/{@uninspected}/{@implicated}"
  }
}

pub data ModelSuspect { name: Text, points: Int, score: F64, counts: ModelCounts }

pub fn totals(wafers: [ModelWafer]) -> ModelCounts {
  touched = wafers.filter(wafer => wafer.touched_by.size > 0)
  unharmed = touched.filter(wafer => not wafer.is_scratched)
  suspected = Set.of(wafers.flat_map(wafer => wafer.implicates.keys()))
  clean = unharmed.count(wafer => {
    if wafer.touched_by.has_any(suspected) {
      wafer.clean_for.has_any(suspected)
    } else {
      wafer.clean_for.size > 0
    }
  })

  ModelCounts {
    touched: touched.size,
    damaged: touched.count(wafer => wafer.is_scratched),
    clean,
    uninspected: unharmed.size - clean,
    implicated: touched.count(wafer => wafer.implicates.size > 0),
  }
}

fn counts_for(wafers: [ModelWafer], equipment: Str) -> ModelCounts {
  touched = wafers.filter(wafer => wafer.touched_by.has(equipment))
  ModelCounts {
    touched: touched.size,
    damaged: touched.count(wafer => wafer.is_scratched),
    clean: touched.count(wafer => wafer.is_clean_for(equipment)),
    uninspected: touched.count(wafer => wafer.is_uninspected_for(equipment)),
    implicated: touched.count(wafer => wafer.implicates.has(equipment)),
  }
}

pub fn suspects(wafers: [ModelWafer]) -> List<ModelSuspect> {
  all_implicated = wafers.count(wafer => wafer.implicates.size > 0)
  all_clean = max(totals(wafers).clean, 1)

  var found = List<ModelSuspect>()
  for name in Set.of(wafers.flat_map(wafer => wafer.journey)) {
    counts = counts_for(wafers, name)
    if counts.implicated == 0 { continue }
    found.push(ModelSuspect {
      name,
      points: counts.implicated * all_clean - counts.clean * all_implicated,
      score: F64(counts.implicated) / F64(all_implicated) - F64(counts.clean) / F64(all_clean),
      counts,
    })
  }

  found.sorted_by(each => (-each.points, -each.counts.implicated, each.name[..]))
}

// `side` is 0 if it tests the top suspect, and 1 for the second. `turn` is its place on that side.
data ModelSuggestion { turn: Int, side: Int, line: Text }

// Each is written as "wafer in lot tests equipment".
pub fn to_inspect(wafers: [ModelWafer], ranked: [ModelSuspect]) -> List<Text> {
  if ranked.size < 2 { return [] }
  var suggested = List<ModelSuggestion>()
  for side in 0..2 {
    (tested, other) = (ranked[side].name, ranked[1 - side].name)
    useful = wafers.filter(wafer => {
      wafer.lot is not none and wafer.is_uninspected_for(tested) and not wafer.journey.has(other)
    })

    for turn, wafer in useful.sorted_by(each => (doubt(each, ranked[2..]), each.name[..])) {
      line = "{wafer.name} in {wafer.lot else ""} tests {tested}"
      suggested.push(ModelSuggestion { turn, side, line })
    }
  }

  suggested.sorted_by(each => (each.turn, each.side)).map(each => copy each.line)
}

fn doubt(wafer: ModelWafer, rivals: [ModelSuspect]) -> Int {
  rivals
    .filter(rival => rival.points > 0 and wafer.is_uninspected_for(rival.name))
    .sum(rival => rival.points)
}

// ## Whole lots

// The wafers in a lot at that time, going by the moves that have been reported. Those are in order
// for each wafer.
pub fn wafers_in(reported: [Event], lot: Text, at: Int) -> List<Text> {
  by_then = reported.filter(event => event is :moved(when, _, _, _) and when <= at)
  play(by_then, Hours {}).filter(wafer => wafer.lot == lot).map(wafer => copy wafer.name).sorted()
}

// The code that a report gets if it moves these wafers, which were all in `from` at that time.
pub fn refusal(reported: [Event], wafers: [Text], at: Int, from: Text, to: Text?) -> Text? {
  if wafers.is_empty() { return "empty_lot" }
  if wafers.size > 1000 { return "lot_too_large" }
  if reported.any(event => event is :moved(when, wafer, _, _) and when > at and wafers.has(wafer)) {
    return "moved_later"
  }

  if wafers.any(wafer => reported.has(:moved(at, wafer, from, to))) { return "already_made" }
  none
}

// Whether a whole-lot report repeats one that made any of these moves, which all still stand.
pub fn is_repeat(made_whole: [Event], at: Int, from: Text, to: Text?) -> Bool {
  made_whole.any(event => event is :moved(_, wafer, _, _) and event == :moved(at, wafer, from, to))
}

// Puts a day in the order that `play` needs. At one moment, moves come first and inspections last.
pub fn in_order(day: [Event]) -> List<Event> {
  day.sorted_by(event => match event {
    :moved(at, _, _, _) => (at, 0)
    :handled(at, _, _, _) => (at, 1)
    :inspected(at, _, _) => (at, 2)
  })
}

// ## The wafers that one piece of equipment has put at risk

// These have the fields of the answer from /exposure, with times in hours.
pub data ModelExposure {
  totals: ModelTotals,
  hold: List<ModelHold>,
  recall: List<ModelRecall>,
  damaged: List<ModelDamage>,
  days: List<ModelDay>,
}

pub data ModelTotals { touched: Int, damaged: Int, cleared: Int, at_risk: Int }
pub data ModelHold { lot: Text, size: Int, wafers: List<Text> }
pub data ModelRecall { departure: ModelDeparture, wafers: List<Text> }

pub data ModelDamage {
  wafer: Text,
  lot: Text?,
  departure: ModelDeparture?,
  found: Int,
  implicated: Bool,
}

pub data ModelDay { day: Int, counts: ModelCounts }

pub fn exposure(events: [Event], period: Hours, equipment: Str) -> ModelExposure {
  wafers = play(events, period).sorted_by(wafer => wafer.name[..])
  touched = wafers.filter(wafer => wafer.touched_by.has(equipment))
  unharmed = touched.filter(wafer => not wafer.is_scratched)
  at_risk = unharmed.filter(wafer => wafer.since_last_look.has(equipment))

  hold = Set.of(at_risk.filter_map(wafer => wafer.lot)).keys().map(lot => ModelHold {
    lot,
    size: wafers.count(wafer => wafer.lot == lot),
    wafers: at_risk.filter(wafer => wafer.lot == lot).map(wafer => copy wafer.name),
  })

  recall = Set.of(at_risk.filter_map(wafer => wafer.departure))
    .keys()
    .map(departure => ModelRecall {
      departure,
      wafers: at_risk.filter(wafer => wafer.departure == departure).map(wafer => copy wafer.name),
    })

  damaged = touched.filter_map(wafer => ModelDamage {
    wafer: wafer.name,
    lot: wafer.lot,
    departure: wafer.departure,
    found: try wafer.found,
    implicated: wafer.implicates.has(equipment),
  })

  ModelExposure {
    totals: ModelTotals {
      touched: touched.size,
      damaged: damaged.size,
      cleared: unharmed.size - at_risk.size,
      at_risk: at_risk.size,
    },
    hold: hold.sorted_by(each => each.lot[..]),
    recall: recall.sorted_by(each => (each.departure.left, each.departure.lot[..])),
    damaged: damaged.sorted_by(each => each.found),
    days: daily_counts(events, period, equipment),
  }
}

// It plays everything again for each day, with that day's part of the period as the period.
fn daily_counts(events: [Event], period: Hours, equipment: Str) -> List<ModelDay> {
  var days = List<ModelDay>()
  for midnight in -72..24 by 24 {
    from = max(midnight, period.from else midnight)
    to = min(midnight + 24, period.to else midnight + 24)
    counts = counts_for(play(events, Hours { from, to }), equipment)
    if counts.touched > 0 { days.push(ModelDay { day: midnight, counts }) }
  }

  days
}
