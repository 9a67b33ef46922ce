// The route that lists the wafers that one carrier or station has put at risk.
import error
import server/db { Tx }
import server/http { SignedIn }
import server/verbs { Verbs }
import /src/answers/exposures { Answer, analyze, answer }
import /src/core/handling { Equipment, Kind }
import /src/core/names { Name }
import /src/storage/exposures as storage
import ./analyses
import ./queries { Strict }

pub fn add_routes(edit router: http.Router<Text>) {
  router.with(analyses.options(), group => group.read("GET /exposure", show_exposure))
}

data Question is http.Query { kind: Kind, name: Name, from: Moment? = none, to: Moment? = none }

fn show_exposure(_: SignedIn<Text>, request: http.Request, query: Strict<Question>) -> Answer {
  // It only loads for equipment that's known, and for the equipment and period in the question.
  claim before storage.load(_, wanted, asked, _) {
    query.fields.is_about(wanted)
      and asked.from == query.fields.from
      and asked.to == query.fields.to
      and storage.has_any_handling(equipment: wanted) returned true
  }

  // The reply is all of the exposure for what was loaded, with the sizes that the database counted.
  claim before analyze(given, wanted) {
    query.fields.is_about(wanted)
      and any storage.load(_, _, _, _) returned loaded { identical(given, loaded) }
  }

  claim before answer(found, sizes) {
    (any analyze(_, _) returned analyzed { identical(found, analyzed) })
      and any storage.lot_sizes(_, _) returned counted { identical(sizes, counted) }
  }

  claim if succeeds {
    any answer(_, _) returned sent { identical(result, sent) }
  }

  question = query.fields
  equipment = Equipment { kind: question.kind, name: question.name }
  period = analyses.checked_period(question.from, question.to)
  analyses.in_turn(() => {
    // Which lots to count depends on who is at risk, so the snapshot stays open while that's worked
    // out.
    var sizes = Map<Text, Int>()
    found = db.long_snapshot(edit sizes, (tx, counted) => {
      // A mistyped name mustn't pass for an all-clear.
      if not storage.has_any_handling(edit tx, equipment) { fail error.not_found() }
      loaded = storage.load(edit tx, equipment, period, analyses.most_rows)
      analyzed = request.compute(() => analyze(loaded, equipment))
      counted = storage.lot_sizes(edit tx, analyzed.hold.map(each => each.lot[..]))
      analyzed
    })

    // Unlike a ranking's, this answer has nothing left to sort. In `request.compute` it would hold
    // up other requests anyway, while all of its lists were copied out.
    answer(found, sizes)
  })
}

// ## For claims

spec fn Question.is_about(self, equipment: Equipment) -> Bool {
  equipment.kind == @kind and equipment.name == @name
}
