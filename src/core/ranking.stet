// Ranks equipment by its share of the damaged wafers less its share of the clean ones, which is
// Youden's J. So a station that has all of both scores 0, however much damage it saw.
import ./handling { Equipment }
import ./tally { Counts, Tally }

// `points` is the score times `full_points`, so that scores are compared exactly.
pub data Suspect { equipment: Equipment, counts: Counts, points: Int }

// With no clean wafers, every share of them is 0 out of 1.
fn full_points(overall: Counts) -> Int { max(overall.implicated, 1) * max(overall.clean, 1) }

fn points(counts: Counts, overall: Counts) -> Int {
  counts.implicated * max(overall.clean, 1) - counts.clean * max(overall.implicated, 1)
}

// From -1 to 1.
pub fn Suspect.score(self, overall: Counts) -> F64 { F64(@points) / F64(full_points(overall)) }

// Returns all the equipment that may have scratched a wafer, the likeliest first.
pub fn rank(found: Tally) -> List<Suspect> {
  claim every suspect in result {
    found.by_equipment.get(suspect.equipment) == suspect.counts and suspect.counts.implicated > 0
  }

  claim every equipment, counts in found.by_equipment {
    counts.implicated <= 0 or any suspect in result { suspect.equipment == equipment }
  }

  claim every suspect in result {
    suspect.points == exact_points(suspect.counts, found.overall)
  }

  claim result.sorted((a, b) => a.points > b.points)
  claim result.sorted((a, b) => is_plainly_likelier(a.counts, b.counts))

  var suspects = List<Suspect>()
  for equipment, counts in found.by_equipment {
    if counts.implicated > 0 {
      suspects.push(Suspect { equipment, counts, points: points(counts, found.overall) })
    }
  }

  suspects.sort_by(
    each => (
      -each.points,
      -each.counts.implicated,
      Int(each.equipment.kind),
      each.equipment.name[..],
    )
  )

  suspects
}

// ## For claims

spec fn exact_points(counts: Counts, overall: Counts) -> Int {
  counts.implicated * max(overall.clean, 1) - counts.clean * max(overall.implicated, 1)
}

// The evidence against `a` is stronger in one way, and no weaker in the other.
pub spec fn is_plainly_likelier(a: Counts, b: Counts) -> Bool {
  (a.implicated > b.implicated and a.clean <= b.clean)
    or (a.implicated >= b.implicated and a.clean < b.clean)
}
