// Turns the records that were loaded into the answer to GET /suspects. It uses no database.
import json { Json }
import /src/core/evidence { Wafer }
import /src/core/factories { Factory, Records }
import /src/core/handling { Equipment, HandlingLog, Kind }
import /src/core/ranking { Suspect }
import /src/core/suggestions { Shortlist, Suggestion }
import /src/core/tally { Counts, Tally }

// What the period's own handling says.
pub data Analysis { overall: Counts, ranked: List<Suspect>, shortlist: Shortlist? }

pub fn analyze(loaded: Records) -> Analysis {
  claim any factory: Factory, found: Tally {
    loaded.describe(factory) and result.is_of(factory, found)
  }

  factory = loaded.to_factory()
  found = Tally.of(factory)
  ranked = ranking.rank(found)
  Analysis { overall: found.overall, shortlist: Shortlist.of(factory, ranked), ranked }
}

pub type Limit = Int where 1 <= it <= 10_000

pub data RankedSuspect is Json { kind: Kind, name: Text, score: F64, wafers: Counts }
pub data WaferToInspect is Json { wafer: Text, lot: Text, tests: Equipment }

// `suspect_count` includes those that are past the limit.
pub data Answer is Json {
  wafers: Counts,
  suspect_count: Int,
  suspects: List<RankedSuspect>,
  inspect_next: List<WaferToInspect>,
}

pub fn answer(analysis: Analysis, met_both: Set<Text>, limit: Limit) -> Answer {
  claim result.shows(analysis, met_both, limit)

  suggested = analysis.shortlist.map(list => list.suggest(met_both)) else []
  Answer {
    wafers: analysis.overall,
    suspect_count: analysis.ranked.size,
    suspects: analysis.ranked.first_items(limit).map(suspect => shown(suspect, analysis.overall)),
    inspect_next: suggested.first_items(limit).map(each => to_inspect(each)),
  }
}

fn shown(suspect: Suspect, overall: Counts) -> RankedSuspect {
  RankedSuspect {
    kind: suspect.equipment.kind,
    name: suspect.equipment.name,
    score: suspect.score(overall),
    wafers: suspect.counts,
  }
}

fn to_inspect(suggestion: Suggestion) -> WaferToInspect {
  WaferToInspect { wafer: suggestion.wafer, lot: suggestion.lot, tests: suggestion.tests }
}

// ## For claims

// The claims on `analyze` and `answer` follow the code's steps. These say what an engineer relies
// on, and use nothing but the answer and the wafers' journeys.
pub proof fn the_answer_keeps_the_rules(
  sent: Answer,
  analysis: Analysis,
  factory: Factory,
  found: Tally,
  met_both: Set<Text>,
  limit: Int,
) {
  require analysis.is_of(factory, found), sent.shows(analysis, met_both, limit)

  // A suspect's counts add up to the wafers that it touched, and its score follows from them.
  claim every each in sent.suspects {
    each.wafers.damaged + each.wafers.clean + each.wafers.uninspected
      == factory.wafers.count(wafer => wafer.passed_through(factory.log, each.equipment()))
  }

  claim every each in sent.suspects {
    identical(each.score, ranking.exact_score(each.wafers, sent.wafers))
  }

  // A suggested wafer passed through exactly one of the first two suspects, and tests that one.
  claim if sent.suspects.size >= 2 {
    every each in sent.inspect_next {
      any wafer in factory.wafers {
        wafer.name == each.wafer
          and tells_apart(
            wafer,
            factory.log,
            each.tests,
            sent.suspects[0].equipment(),
            sent.suspects[1].equipment(),
          )
      }
    }
  }

  claim every each in sent.inspect_next { not met_both.has(each.wafer) }

  // Neither list repeats an entry.
  claim sent.suspects.all_distinct(each => each.equipment())
  claim sent.inspect_next.all_distinct(each => each.wafer)
}

spec fn tells_apart(
  wafer: Wafer,
  log: HandlingLog,
  tested: Equipment,
  first: Equipment,
  second: Equipment,
) -> Bool {
  (tested == first or tested == second)
    and wafer.passed_through(log, tested)
    and wafer.passed_through(log, first) != wafer.passed_through(log, second)
}

spec fn RankedSuspect.equipment(self) -> Equipment { Equipment { kind: @kind, name: @name } }

spec fn Analysis.is_of(self, factory: Factory, found: Tally) -> Bool {
  found.is_of(factory)
    and @overall == found.overall
    and ranking.is_ranking_of(@ranked, found)
    and match @shortlist {
      some(list) => list.is_of(factory, @ranked)
      none => @ranked.size < 2
    }
}

spec fn Answer.shows(self, analysis: Analysis, met_both: Set<Text>, limit: Int) -> Bool {
  @wafers == analysis.overall
    and @suspect_count == analysis.ranked.size
    and @suspects.size == min(analysis.ranked.size, limit)
    and (every place, each in @suspects { each.shows(analysis.ranked[place], analysis.overall) })
    and match analysis.shortlist {
      some(list) => any suggested: List<Suggestion> {
        list.leads_to(suggested, met_both)
          and @inspect_next.size == min(suggested.size, limit)
          and every place, each in @inspect_next { each.shows(suggested[place]) }
      }
      none => @inspect_next.is_empty()
    }
}

spec fn RankedSuspect.shows(self, suspect: Suspect, overall: Counts) -> Bool {
  has_its_points = suspect.points == ranking.exact_points(suspect.counts, overall)
  @equipment() == suspect.equipment
    and @wafers == suspect.counts
    and (identical(@score, ranking.exact_score(suspect.counts, overall)) or not has_its_points)
}

spec fn WaferToInspect.shows(self, suggestion: Suggestion) -> Bool {
  @wafer == suggestion.wafer and @lot == suggestion.lot and @tests == suggestion.tests
}
