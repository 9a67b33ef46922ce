// The route that ranks the suspects, and says which wafers to inspect next.
import error
import json { Json }
import semaphore
import tasks
import server/db
import server/http { SignedIn }
import server/verbs { Verbs }
import /src/core/handling { Equipment, Kind }
import /src/core/ranking { Suspect }
import /src/core/suggestions { Suggestion }
import /src/core/tally { Counts, Factory }
import /src/records { Period }

// An analysis works in memory, so this bounds the rows that it reads from each table.
const most_rows = 1_000_000

// Analyses take turns, so that a burst of large ones leaves memory and connections for reports.
pub locked port Analyses = semaphore.Semaphore

pub const analyses_at_once = 2

pub fn add_routes(edit router: http.Router<Text>) {
  router.with(http.Options { time_limit: 120s, cpu: 5s, memory: 1 << 30 }, group => {
    group.read("GET /suspects", show_suspects)
  })
}

type Limit = Int where 1 <= it <= 10_000

// The limit applies to each of the answer's lists.
data Question is http.Query { from: Moment? = none, to: Moment? = none, limit: Limit = 20 }

data RankedSuspect is Json { kind: Kind, name: Text, score: F64, wafers: Counts }
data WaferToInspect is Json { wafer: Text, lot: Text, tests: Equipment }

// `suspect_count` includes those that are past the limit.
data Answer is Json {
  wafers: Counts,
  suspect_count: Int,
  suspects: List<RankedSuspect>,
  inspect_next: List<WaferToInspect>,
}

fn show_suspects(_: SignedIn<Text>, request: http.Request, question: Question) -> Answer {
  if question.from is some(from) and question.to is some(to) and to <= from {
    fail error.with_field(error.bad_request("must be later than from", code: "bad_time"), "to")
  }

  period = Period { from: question.from, to: question.to }
  semaphore.with_permit(Analyses, 60s, () => {
    loaded = db.snapshot(tx => records.load(edit tx, period, most_rows))
    request.compute(() => answer(loaded.to_factory(), question))
  }) catch tasks.CancelReason(_) {
    fail error.unavailable("other analyses are still running")
  }
}

fn answer(factory: Factory, question: Question) -> Answer {
  found = factory.tally()
  ranked = ranking.rank(found)
  suggested = suggestions.suggest(factory, ranked)
  Answer {
    wafers: found.overall,
    suspect_count: ranked.size,
    suspects: ranked.first_items(question.limit).map(suspect => shown(suspect, found.overall)),
    inspect_next: suggested.first_items(question.limit).map(each => to_inspect(each)),
  }
}

fn shown(suspect: Suspect, overall: Counts) -> RankedSuspect {
  RankedSuspect {
    kind: suspect.equipment.kind,
    name: suspect.equipment.name,
    score: suspect.score(overall),
    wafers: suspect.counts,
  }
}

fn to_inspect(suggestion: Suggestion) -> WaferToInspect {
  WaferToInspect { wafer: suggestion.wafer, lot: suggestion.lot, tests: suggestion.tests }
}
