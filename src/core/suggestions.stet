// Picks the wafers whose inspection would best tell the top two suspects apart.
import ./evidence { Verdict, Wafer }
import ./handling { Equipment, HandlingLog }
import ./ranking { Suspect }
import ./tally { Factory }

// The wafer is now in `lot`. It passed through `tests`, and not the other of the top two.
// `rival_points` says how readily a scratch on it could be put down to some third suspect instead.
pub data Suggestion { wafer: Text, lot: Text, tests: Equipment, rival_points: Int }

// The wafers that could tell the top two apart, going by the handling that was ranked. If that was
// one period's, some of them may have met the other suspect outside it.
pub data Shortlist { first: Equipment, second: Equipment, candidates: List<Suggestion> }

pub fn Shortlist.of(factory: Factory, ranked: [Suspect]) -> Shortlist? {
  claim (result is none) == (ranked.size < 2)
  claim if result is some(list) {
    list.first == ranked[0].equipment
      and list.second == ranked[1].equipment
      and are_all_that_separate(
        list.candidates, factory.wafers, factory.log, list.first, list.second,
      )
  }

  [first, second, ..] = ranked else return none
  rivals = Map.of(ranked[2..], suspect => (suspect.equipment, max(suspect.points, 0)))

  var found = List<Suggestion>()
  for index, wafer in factory.wafers {
    invariant are_all_that_separate(
      found,
      factory.wafers[..index],
      factory.log,
      first.equipment,
      second.equipment,
    )

    if consider(wafer, factory.log, first.equipment, second.equipment, rivals) is some(suggestion) {
      found.push(suggestion)
    }
  }

  Shortlist { first: first.equipment, second: second.equipment, candidates: found }
}

// Returns every candidate but those whose whole journeys have both suspects, the best first. The
// two suspects take turns, so that an inspector who only gets through the first few has tested
// both.
pub fn Shortlist.suggest(self, met_both: Set<Text>) -> List<Suggestion> {
  claim every each in result { @candidates.has(each) and not met_both.has(each.wafer) }
  claim every each in @candidates { met_both.has(each.wafer) or result.has(each) }

  var kept = @candidates.filter(each => not met_both.has(each.wafer))
  kept.sort_by(each => (each.rival_points, each.wafer[..]))
  take_turns(kept.filter(each => each.tests == @first), kept.filter(each => each.tests != @first))
}

fn consider(
  wafer: Wafer,
  log: HandlingLog,
  first: Equipment,
  second: Equipment,
  rivals: Map<Equipment, Int>,
) -> Suggestion? {
  claim match result {
    some(suggestion) => is_sound(suggestion, wafer, log, first, second)
    none => not separates(wafer, log, first, second) and not separates(wafer, log, second, first)
  }

  lot = try wafer.moves.last()?.lot
  verdicts = wafer.verdicts(log)
  tests = match (verdicts.get(first), verdicts.get(second)) {
    (some(:uninspected), none) => first
    (none, some(:uninspected)) => second
    else => return none
  }

  Suggestion { wafer: wafer.name, lot, tests, rival_points: rival_points(verdicts, rivals) }
}

fn rival_points(verdicts: Map<Equipment, Verdict>, rivals: Map<Equipment, Int>) -> Int {
  var total = 0
  for equipment, verdict in verdicts {
    if verdict == :uninspected and rivals.get(equipment) is some(points) { total += points }
  }

  total
}

fn take_turns(a: [Suggestion], b: [Suggestion]) -> List<Suggestion> {
  claim every each: Suggestion { result.has(each) == (a.has(each) or b.has(each)) }

  var merged = List<Suggestion>()
  for turn in 0..max(a.size, b.size) {
    if turn < a.size { merged.push(a[turn]) }
    if turn < b.size { merged.push(b[turn]) }
  }

  merged
}

// ## For claims

// The wafer is still in the factory, and has passed through `tested` but never `other`. It isn't
// known to be scratched, and nobody has inspected it since.
spec fn separates(wafer: Wafer, log: HandlingLog, tested: Equipment, other: Equipment) -> Bool {
  opaque
  wafer.moves.last()?.lot is not none
    and wafer.passed_through(log, tested)
    and not wafer.passed_through(log, other)
    and wafer.verdict(log, tested) is some(:uninspected)
}

spec fn is_sound(
  suggestion: Suggestion,
  wafer: Wafer,
  log: HandlingLog,
  first: Equipment,
  second: Equipment,
) -> Bool {
  suggestion.wafer == wafer.name
    and wafer.moves.last()?.lot == suggestion.lot
    and ((suggestion.tests == first and separates(wafer, log, first, second))
      or (suggestion.tests == second and separates(wafer, log, second, first)))
}

spec fn are_all_that_separate(
  suggestions: [Suggestion],
  wafers: [Wafer],
  log: HandlingLog,
  first: Equipment,
  second: Equipment,
) -> Bool {
  (every suggestion in suggestions {
    any wafer in wafers { is_sound(suggestion, wafer, log, first, second) }
  })
    and every wafer in wafers {
      if separates(wafer, log, first, second) or separates(wafer, log, second, first) {
        any suggestion in suggestions { suggestion.wafer == wafer.name }
      }
    }
}
