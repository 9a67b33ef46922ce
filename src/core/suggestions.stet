// Picks the wafers whose inspection would best tell the top two suspects apart.
part proofs/suggestions

import ./evidence { Verdict, Wafer }
import ./factories { Factory }
import ./handling { Equipment, HandlingLog }
import ./ranking { Suspect }

// The wafer is now in `lot`. It passed through `tests`, and not the other of the top two.
// `rival_points` says how readily a scratch on it could be put down to some third suspect instead.
pub data Suggestion { wafer: Text, lot: Text, tests: Equipment, rival_points: Int }

// The wafers that could tell the top two apart, going by the handling that was ranked. If that was
// one period's, some of them may have met the other suspect outside it.
pub data Shortlist { first: Equipment, second: Equipment, candidates: List<Suggestion> }

pub fn Shortlist.of(factory: Factory, ranked: [Suspect]) -> Shortlist? {
  proved require ranked.all_distinct(suspect => suspect.equipment)

  claim (result is none) == (ranked.size < 2)
  claim if result is some(list) { list.is_of(factory, ranked) }

  [first, second, ..] = ranked else return none
  rivals = Map.of(ranked[2..], suspect => (suspect.equipment, max(suspect.points, 0)))

  var found = List<Suggestion>()
  for index, wafer in factory.wafers {
    invariant are_all_that_separate(
      found,
      factory.wafers[..index],
      factory.log,
      first.equipment,
      second.equipment,
    )

    invariant are_different_wafers(found)
    invariant are_weighed(found, factory, ranked[2..])

    proof same_weights(wafer, factory.log, rivals.entry_list(), ranked[2..])
    if consider(wafer, factory.log, first.equipment, second.equipment, rivals) is some(suggestion) {
      found.push(suggestion)
    }
  }

  Shortlist { first: first.equipment, second: second.equipment, candidates: found }
}

// Returns every candidate but those whose whole journeys have both suspects, the best first. The
// two suspects take turns, so that an inspector who only gets through the first few has tested
// both.
pub fn Shortlist.suggest(self, met_both: Set<Text>) -> List<Suggestion> {
  claim @leads_to(result, met_both)

  var kept = @candidates.filter(each => not met_both.has(each.wafer))
  prove if are_different_wafers(@candidates) { are_different_wafers(kept) }
  spec unsorted = kept
  kept.sort_by(each => (each.rival_points, each.wafer[..]))
  firsts = kept.filter(each => each.tests == @first)
  seconds = kept.filter(each => each.tests != @first)
  suggested = take_turns(firsts, seconds)

  proof dealing_keeps_order(suggested, firsts, seconds, @first)
  prove is_permutation(firsts + seconds, kept)
  prove is_permutation(suggested, kept)
  proof permutation_distinct(kept, unsorted, each => each.wafer)
  proof permutation_distinct(suggested, kept, each => each.wafer)
  suggested
}

fn consider(
  wafer: Wafer,
  log: HandlingLog,
  first: Equipment,
  second: Equipment,
  rivals: Map<Equipment, Int>,
) -> Suggestion? {
  claim match result {
    some(suggestion) => is_sound(suggestion, wafer, log, first, second)
    none => not separates(wafer, log, first, second) and not separates(wafer, log, second, first)
  }

  claim if result is some(suggestion) {
    suggestion.rival_points
      == rivals.entry_list().sum(rival => weight(wafer.verdict(log, rival.key), rival.value))
  }

  lot = try wafer.moves.last()?.lot
  verdicts = wafer.verdicts(log)
  tests = match (verdicts.get(first), verdicts.get(second)) {
    (some(:uninspected), none) => first
    (none, some(:uninspected)) => second
    else => return none
  }

  Suggestion { wafer: wafer.name, lot, tests, rival_points: rival_points(verdicts, rivals) }
}

fn rival_points(verdicts: Map<Equipment, Verdict>, rivals: Map<Equipment, Int>) -> Int {
  claim result == rivals.entry_list().sum(rival => weight(verdicts.get(rival.key), rival.value))

  var total = 0
  for equipment, verdict in verdicts {
    invariant total == rivals.entry_list().sum(rival => {
      if _rest.has(rival.key) { 0 } else { weight(verdicts.get(rival.key), rival.value) }
    })

    if verdict == :uninspected and rivals.get(equipment) is some(points) { total += points }
  }

  total
}

fn take_turns(a: [Suggestion], b: [Suggestion]) -> List<Suggestion> {
  claim every each: Suggestion { result.has(each) == (a.has(each) or b.has(each)) }
  claim is_permutation(result, a + b)
  claim every place, each in result { is_dealt(each, place, a, b) }

  var merged = List<Suggestion>()
  for turn in 0..max(a.size, b.size) {
    invariant merged.size == min(turn, a.size) + min(turn, b.size)
    invariant is_permutation(merged, a.first_items(turn) + b.first_items(turn))

    if turn < a.size { merged.push(a[turn]) }
    if turn < b.size { merged.push(b[turn]) }
  }

  merged
}

// ## For claims

pub spec fn Shortlist.is_of(self, factory: Factory, ranked: [Suspect]) -> Bool {
  ranked.size >= 2
    and @first == ranked[0].equipment
    and @second == ranked[1].equipment
    and are_all_that_separate(@candidates, factory.wafers, factory.log, @first, @second)
    and are_different_wafers(@candidates)
    and are_weighed(@candidates, factory, ranked[2..])
}

pub spec fn Shortlist.leads_to(self, suggested: [Suggestion], met_both: Set<Text>) -> Bool {
  (every each in suggested { @candidates.has(each) and not met_both.has(each.wafer) })
    and (every each in @candidates { met_both.has(each.wafer) or suggested.has(each) })
    and (are_different_wafers(suggested) or not are_different_wafers(@candidates))
    and are_in_turns(suggested, @first)
    and are_best_first(suggested, @first)
}

spec fn are_different_wafers(suggestions: [Suggestion]) -> Bool {
  suggestions.all_distinct(each => each.wafer)
}

// The wafer is still in the factory, and has passed through `tested` but never `other`. It isn't
// known to be scratched, and nobody has inspected it since.
spec fn separates(wafer: Wafer, log: HandlingLog, tested: Equipment, other: Equipment) -> Bool {
  opaque
  wafer.moves.last()?.lot is not none
    and wafer.passed_through(log, tested)
    and not wafer.passed_through(log, other)
    and wafer.verdict(log, tested) is some(:uninspected)
}

spec fn is_sound(
  suggestion: Suggestion,
  wafer: Wafer,
  log: HandlingLog,
  first: Equipment,
  second: Equipment,
) -> Bool {
  suggestion.wafer == wafer.name
    and wafer.moves.last()?.lot == suggestion.lot
    and ((suggestion.tests == first and separates(wafer, log, first, second))
      or (suggestion.tests == second and separates(wafer, log, second, first)))
}

spec fn are_all_that_separate(
  suggestions: [Suggestion],
  wafers: [Wafer],
  log: HandlingLog,
  first: Equipment,
  second: Equipment,
) -> Bool {
  (every suggestion in suggestions {
    any wafer in wafers { is_sound(suggestion, wafer, log, first, second) }
  })
    and every wafer in wafers {
      if separates(wafer, log, first, second) or separates(wafer, log, second, first) {
        any suggestion in suggestions { suggestion.wafer == wafer.name }
      }
    }
}

// A third suspect weighs against a wafer that's uninspected for it, by its points if it has any.
spec fn are_weighed(suggestions: [Suggestion], factory: Factory, rivals: [Suspect]) -> Bool {
  every suggestion in suggestions {
    any wafer in factory.wafers {
      wafer.name == suggestion.wafer
        and suggestion.rival_points == doubt(wafer, factory.log, rivals)
    }
  }
}

spec fn doubt(wafer: Wafer, log: HandlingLog, rivals: [Suspect]) -> Int {
  rivals.sum(rival => weight(wafer.verdict(log, rival.equipment), max(rival.points, 0)))
}

spec fn weight(verdict: Verdict?, points: Int) -> Int {
  if verdict is some(:uninspected) { points } else { 0 }
}

// The likelier suspect has the even places, and the other has the odd ones, until one runs out.
spec fn are_in_turns(suggested: [Suggestion], first: Equipment) -> Bool {
  every later in 0..suggested.size {
    every place in 0..later {
      is_first = suggested[place].tests == first
      if is_first != (suggested[later].tests == first) { is_first == (place % 2 == 0) }
    }
  }
}

spec fn are_best_first(suggested: [Suggestion], first: Equipment) -> Bool {
  suggested.sorted((a, b) => (a.tests == first) == (b.tests == first) and is_better(a, b))
}

spec fn is_better(a: Suggestion, b: Suggestion) -> Bool {
  a.rival_points < b.rival_points or (a.rival_points == b.rival_points and a.wafer < b.wafer)
}

// Whether it would be at this place if `a` and `b` were dealt out in turn.
spec fn is_dealt(each: Suggestion, place: Int, a: [Suggestion], b: [Suggestion]) -> Bool {
  rounds = min(a.size, b.size)
  if place < 2 * rounds {
    if place % 2 == 0 { a.get(place / 2) == each } else { b.get(place / 2) == each }
  } else if a.size > rounds {
    a.get(place - rounds) == each
  } else {
    b.get(place - rounds) == each
  }
}
