// The route that lists the wafers that one carrier or station has put at risk.
import error
import json { Json }
import server/db { Tx }
import server/http { SignedIn }
import server/verbs { Verbs }
import /src/core/exposure { Damage, Exposure, Totals }
import /src/core/handling { Equipment, Kind }
import /src/core/names { Name }
import /src/records { Period }
import ./analyses

pub fn add_routes(edit router: http.Router<Text>) {
  router.with(analyses.options(), group => group.read("GET /exposure", show_exposure))
}

data Question is http.Query { kind: Kind, name: Name, from: Moment? = none, to: Moment? = none }

data Answer is Json { wafers: Totals, damaged: List<Damage> }

fn show_exposure(_: SignedIn<Text>, request: http.Request, question: Question) -> Answer {
  equipment = Equipment { kind: question.kind, name: question.name }
  period = analyses.checked_period(question.from, question.to)
  analyses.in_turn(() => {
    loaded = db.snapshot(tx => {
      // A mistyped name mustn't pass for an all-clear.
      if not records.has_any_handling(edit tx, equipment) { fail error.not_found() }
      records.load_touched(edit tx, equipment, period, analyses.most_rows)
    })

    found = request.compute(() => Exposure.of(loaded.to_factory(), equipment))
    Answer { wafers: found.totals, damaged: found.damaged }
  })
}
