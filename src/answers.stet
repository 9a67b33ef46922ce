// Turns the records that were loaded into the answer to GET /suspects. It uses no database.
import json { Json }
import ./core/handling { Equipment, Kind }
import ./core/ranking { Suspect }
import ./core/suggestions { Shortlist, Suggestion }
import ./core/tally { Counts, Factory, Tally }
import ./records { Records }

// What the period's own handling says.
pub data Analysis { overall: Counts, ranked: List<Suspect>, shortlist: Shortlist? }

pub fn analyze(loaded: Records) -> Analysis {
  claim result.is_of(loaded)

  factory = loaded.to_factory()
  found = factory.tally()
  ranked = ranking.rank(found)
  Analysis { overall: found.overall, shortlist: Shortlist.of(factory, ranked), ranked }
}

pub type Limit = Int where 1 <= it <= 10_000

pub data RankedSuspect is Json { kind: Kind, name: Text, score: F64, wafers: Counts }
pub data WaferToInspect is Json { wafer: Text, lot: Text, tests: Equipment }

// `suspect_count` includes those that are past the limit.
pub data Answer is Json {
  wafers: Counts,
  suspect_count: Int,
  suspects: List<RankedSuspect>,
  inspect_next: List<WaferToInspect>,
}

pub fn answer(analysis: Analysis, met_both: Set<Text>, limit: Limit) -> Answer {
  claim result.shows(analysis, met_both, limit)

  suggested = analysis.shortlist.map(list => list.suggest(met_both)) else []
  Answer {
    wafers: analysis.overall,
    suspect_count: analysis.ranked.size,
    suspects: analysis.ranked.first_items(limit).map(suspect => shown(suspect, analysis.overall)),
    inspect_next: suggested.first_items(limit).map(each => to_inspect(each)),
  }
}

fn shown(suspect: Suspect, overall: Counts) -> RankedSuspect {
  RankedSuspect {
    kind: suspect.equipment.kind,
    name: suspect.equipment.name,
    score: suspect.score(overall),
    wafers: suspect.counts,
  }
}

fn to_inspect(suggestion: Suggestion) -> WaferToInspect {
  WaferToInspect { wafer: suggestion.wafer, lot: suggestion.lot, tests: suggestion.tests }
}

// ## For claims

spec fn Analysis.is_of(self, loaded: Records) -> Bool {
  opaque
  any factory: Factory, found: Tally {
    loaded.describe(factory)
      and found.is_of(factory)
      and @overall == found.overall
      and ranking.is_ranking_of(@ranked, found)
      and match @shortlist {
        some(list) => list.is_of(factory, @ranked)
        none => @ranked.size < 2
      }
  }
}

spec fn Answer.shows(self, analysis: Analysis, met_both: Set<Text>, limit: Int) -> Bool {
  @wafers == analysis.overall
    and @suspect_count == analysis.ranked.size
    and @suspects.size == min(analysis.ranked.size, limit)
    and (every place, each in @suspects { each.shows(analysis.ranked[place], analysis.overall) })
    and match analysis.shortlist {
      some(list) => any suggested: List<Suggestion> {
        list.leads_to(suggested, met_both)
          and @inspect_next.size == min(suggested.size, limit)
          and every place, each in @inspect_next { each.shows(suggested[place]) }
      }
      none => @inspect_next.is_empty()
    }
}

spec fn RankedSuspect.shows(self, suspect: Suspect, overall: Counts) -> Bool {
  @kind == suspect.equipment.kind
    and @name == suspect.equipment.name
    and @wafers == suspect.counts
    and if suspect.points == ranking.exact_points(suspect.counts, overall) {
      identical(@score, ranking.exact_score(suspect.counts, overall))
    } else {
      true
    }
}

spec fn WaferToInspect.shows(self, suggestion: Suggestion) -> Bool {
  @wafer == suggestion.wafer and @lot == suggestion.lot and @tests == suggestion.tests
}
