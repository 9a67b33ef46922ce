// Ranks equipment by its share of the damaged wafers less its share of the clean ones, which is
// Youden's J. So a station that has all of both scores 0, however much damage it saw.
import ./handling { Equipment }
import ./tally { Counts, Tally }

// `points` is the score times `full_points`, so that scores are compared exactly.
pub data Suspect { equipment: Equipment, counts: Counts, points: Int }

// With no clean wafers, every share of them is 0 out of 1.
fn full_points(overall: Counts) -> Int { max(overall.implicated, 1) * max(overall.clean, 1) }

fn points(counts: Counts, overall: Counts) -> Int {
  counts.implicated * max(overall.clean, 1) - counts.clean * max(overall.implicated, 1)
}

// From -1 to 1.
pub fn Suspect.score(self, overall: Counts) -> F64 {
  claim if @points == exact_points(@counts, overall) {
    identical(result, exact_score(@counts, overall))
  }

  F64(@points) / F64(full_points(overall))
}

// Returns all the equipment that may have scratched a wafer, the likeliest first.
pub fn rank(found: Tally) -> List<Suspect> {
  claim is_ranking_of(result, found)
  claim result.sorted((a, b) => is_plainly_likelier(a.counts, b.counts))

  var suspects = List<Suspect>()
  for equipment, counts in found.by_equipment {
    invariant suspects.all_distinct(each => each.equipment)
    invariant every suspect in suspects { not _rest.has(suspect.equipment) }

    if counts.implicated > 0 {
      suspects.push(Suspect { equipment, counts, points: points(counts, found.overall) })
    }
  }

  suspects.sort_by(
    each => (
      -each.points,
      -each.counts.implicated,
      Int(each.equipment.kind),
      each.equipment.name[..],
    )
  )

  suspects
}

// ## For claims

// Each piece of equipment with an implicated wafer is there once, with its own counts, in order.
pub spec fn is_ranking_of(ranked: [Suspect], found: Tally) -> Bool {
  (every suspect in ranked {
    found.by_equipment.get(suspect.equipment) == suspect.counts
      and suspect.counts.implicated > 0
      and suspect.points == exact_points(suspect.counts, found.overall)
  })
    and (every equipment, counts in found.by_equipment {
      counts.implicated <= 0 or any suspect in ranked { suspect.equipment == equipment }
    })
    and ranked.all_distinct(suspect => suspect.equipment)
    and ranked.sorted((a, b) => outranks(a, b))
}

spec fn outranks(a: Suspect, b: Suspect) -> Bool {
  if a.points != b.points { return a.points > b.points }
  if a.counts.implicated != b.counts.implicated { return a.counts.implicated > b.counts.implicated }
  if a.equipment.kind != b.equipment.kind { return a.equipment.kind == :carrier }
  a.equipment.name < b.equipment.name
}

// The share of the implicated wafers less the share of the clean ones, as one fraction.
pub spec fn exact_score(counts: Counts, overall: Counts) -> F64 {
  F64(exact_points(counts, overall)) / F64(exact_full_points(overall))
}

pub spec fn exact_points(counts: Counts, overall: Counts) -> Int {
  counts.implicated * max(overall.clean, 1) - counts.clean * max(overall.implicated, 1)
}

spec fn exact_full_points(overall: Counts) -> Int {
  max(overall.implicated, 1) * max(overall.clean, 1)
}

// A score is from -1 to 1, and it's only 1 for a perfect fit.
pub proof fn only_a_perfect_fit_scores_one(counts: Counts, overall: Counts) {
  require counts.are_within(overall), counts.implicated > 0

  claim -exact_full_points(overall) <= exact_points(counts, overall) <= exact_full_points(overall)
  claim (exact_points(counts, overall) == exact_full_points(overall))
    == (counts.implicated == overall.implicated and counts.clean == 0)
}

// The evidence against `a` is stronger in one way, and no weaker in the other.
pub spec fn is_plainly_likelier(a: Counts, b: Counts) -> Bool {
  (a.implicated > b.implicated and a.clean <= b.clean)
    or (a.implicated >= b.implicated and a.clean < b.clean)
}
