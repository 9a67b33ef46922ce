// The route that lists the wafers that one carrier or station has put at risk.
import error
import json { Json }
import server/db { Tx }
import server/http { SignedIn }
import server/verbs { Verbs }
import /src/core/exposure { Damage, Exposure, Recall, Totals }
import /src/core/handling { Equipment, Kind }
import /src/core/names { Name }
import /src/core/tally { Day }
import /src/records { Period }
import ./analyses

pub fn add_routes(edit router: http.Router<Text>) {
  router.with(analyses.options(), group => group.read("GET /exposure", show_exposure))
}

data Question is http.Query { kind: Kind, name: Name, from: Moment? = none, to: Moment? = none }

// `size` counts all of the lot's wafers, and not just those that are named.
data LotToHold is Json { lot: Text, size: Int, wafers: List<Text> }

data Answer is Json {
  wafers: Totals,
  hold: List<LotToHold>,
  recall: List<Recall>,
  damaged: List<Damage>,
  days: List<Day>,
}

fn show_exposure(_: SignedIn<Text>, request: http.Request, question: Question) -> Answer {
  equipment = Equipment { kind: question.kind, name: question.name }
  period = analyses.checked_period(question.from, question.to)
  analyses.in_turn(() => {
    // Which lots to count depends on who is at risk, so the snapshot stays open while that's worked
    // out.
    var sizes = Map<Text, Int>()
    found = db.long_snapshot(edit sizes, (tx, counted) => {
      // A mistyped name mustn't pass for an all-clear.
      if not records.has_any_handling(edit tx, equipment) { fail error.not_found() }
      loaded = records.load_touched(edit tx, equipment, period, analyses.most_rows)
      assessed = request.compute(() => Exposure.of(loaded.to_factory(), equipment))
      counted = records.lot_sizes(edit tx, assessed.hold.map(each => each.lot[..]))
      assessed
    })

    answer(found, sizes)
  })
}

fn answer(take found: Exposure, sizes: Map<Text, Int>) -> Answer {
  hold =
    found.hold.map(each => LotToHold { lot: each.lot, size: sizes[each.lot], wafers: each.wafers })
  Answer {
    wafers: found.totals,
    hold,
    recall: found.recall,
    damaged: found.damaged,
    days: found.days,
  }
}
