// A plain model of the factory. It runs forward and marks each wafer as things happen to it, where
// the server works backward from records. It calls nothing in core/.

// `ever_met` has its whole journey, and the other sets only what it met in the period.
pub data ModelWafer {
  name: Text,
  lot: Text? = none,
  ever_met: Set<Text> = Set(),
  touched_by: Set<Text> = Set(),
  since_last_look: Set<Text> = Set(),
  cleared: Set<Text> = Set(),
  blamed: Set<Text> = Set(),
  is_scratched: Bool = false,
}

pub fn ModelWafer.handle(edit self, station: Str, is_in_period: Bool) {
  @ever_met.add(station)
  if not is_in_period { return }
  @touched_by.add(station)
  @since_last_look.add(station)
}

pub fn ModelWafer.inspect(edit self, is_scratched: Bool) {
  if @is_scratched { return }
  @is_scratched = is_scratched
  if is_scratched { @blamed = @since_last_look } else { @cleared = @touched_by }
  @since_last_look = Set()
}

fn ModelWafer.is_clean_for(self, station: Str) -> Bool {
  not @is_scratched and @cleared.has(station)
}

fn ModelWafer.is_uninspected_for(self, station: Str) -> Bool {
  not @is_scratched and @touched_by.has(station) and not @cleared.has(station)
}

pub data ModelSuspect { name: Text, points: Int, score: F64, counts: List<Int> }

// The counts are of touched, damaged, clean, uninspected and implicated wafers.
pub fn suspects(wafers: [ModelWafer], stations: [Str]) -> List<ModelSuspect> {
  all_blaming = wafers.count(wafer => wafer.blamed.size > 0)
  all_clean = max(wafers.count(wafer => not wafer.is_scratched and wafer.cleared.size > 0), 1)

  var found = List<ModelSuspect>()
  for name in stations {
    touched = wafers.filter(wafer => wafer.touched_by.has(name))
    damaged = touched.count(wafer => wafer.is_scratched)
    clean = touched.count(wafer => wafer.is_clean_for(name))
    uninspected = touched.count(wafer => wafer.is_uninspected_for(name))
    blaming = touched.count(wafer => wafer.blamed.has(name))
    if blaming == 0 { continue }
    found.push(ModelSuspect {
      name,
      points: blaming * all_clean - clean * all_blaming,
      score: F64(blaming) / F64(all_blaming) - F64(clean) / F64(all_clean),
      counts: [touched.size, damaged, clean, uninspected, blaming],
    })
  }

  found.sorted_by(each => (-each.points, -each.counts[4], each.name[..]))
}

// Each is written as "wafer in lot tests station".
pub fn to_inspect(wafers: [ModelWafer], ranked: [ModelSuspect]) -> List<Text> {
  if ranked.size < 2 { return [] }
  var lines = List<(Int, Int, Text)>()
  for side in 0..2 {
    (tested, other) = (ranked[side].name, ranked[1 - side].name)
    useful = wafers.filter(wafer => {
      wafer.lot is not none and wafer.is_uninspected_for(tested) and not wafer.ever_met.has(other)
    })

    for turn, wafer in useful.sorted_by(each => (doubt(each, ranked[2..]), each.name[..])) {
      lines.push((turn, side, "{wafer.name} in {wafer.lot else ""} tests {tested}"))
    }
  }

  lines.sorted().map(line => line.2)
}

fn doubt(wafer: ModelWafer, rivals: [ModelSuspect]) -> Int {
  rivals
    .filter(rival => rival.points > 0 and wafer.is_uninspected_for(rival.name))
    .sum(rival => rival.points)
}
