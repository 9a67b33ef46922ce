// The route that lists the wafers that one carrier or station has put at risk.
import error
import json { Json }
import server/db { Tx }
import server/http { SignedIn }
import server/verbs { Verbs }
import /src/core/daily { Day }
import /src/core/exposure { Damage, Exposure, Recall, Totals }
import /src/core/factories { Factory, Records }
import /src/core/handling { Equipment, Kind }
import /src/core/names { Name }
import /src/storage/exposures as storage
import ./analyses
import ./queries { Strict }

pub fn add_routes(edit router: http.Router<Text>) {
  router.with(analyses.options(), group => group.read("GET /exposure", show_exposure))
}

data Question is http.Query { kind: Kind, name: Name, from: Moment? = none, to: Moment? = none }

// `size` counts all of the lot's wafers, and not just those that are named.
data LotToHold is Json { lot: Text, size: Int, wafers: List<Text> }

data Answer is Json {
  wafers: Totals,
  hold: List<LotToHold>,
  recall: List<Recall>,
  damaged: List<Damage>,
  days: List<Day>,
}

fn show_exposure(_: SignedIn<Text>, request: http.Request, query: Strict<Question>) -> Answer {
  // It only loads for equipment that's known, and for the equipment and period in the question.
  claim before storage.load(_, wanted, asked, _) {
    query.fields.is_about(wanted)
      and asked.from == query.fields.from
      and asked.to == query.fields.to
      and storage.has_any_handling(equipment: wanted) returned true
  }

  // The reply is all of the exposure for what was loaded, with the sizes that the database counted.
  claim before assess(given, wanted) {
    query.fields.is_about(wanted)
      and any storage.load(_, _, _, _) returned loaded { identical(given, loaded) }
  }

  claim before answer(found, sizes) {
    (any assess(_, _) returned assessed { identical(found, assessed) })
      and any storage.lot_sizes(_, _) returned counted { identical(sizes, counted) }
  }

  claim if succeeds {
    any answer(_, _) returned sent { identical(result, sent) }
  }

  question = query.fields
  equipment = Equipment { kind: question.kind, name: question.name }
  period = analyses.checked_period(question.from, question.to)
  analyses.in_turn(() => {
    // Which lots to count depends on who is at risk, so the snapshot stays open while that's worked
    // out.
    var sizes = Map<Text, Int>()
    found = db.long_snapshot(edit sizes, (tx, counted) => {
      // A mistyped name mustn't pass for an all-clear.
      if not storage.has_any_handling(edit tx, equipment) { fail error.not_found() }
      loaded = storage.load(edit tx, equipment, period, analyses.most_rows)
      assessed = request.compute(() => assess(loaded, equipment))
      counted = storage.lot_sizes(edit tx, assessed.hold.map(each => each.lot[..]))
      assessed
    })

    answer(found, sizes)
  })
}

fn assess(loaded: Records, equipment: Equipment) -> Exposure {
  claim any factory: Factory {
    loaded.describe(factory) and result.is_of(factory, equipment)
  }

  Exposure.of(loaded.to_factory(), equipment)
}

fn answer(take found: Exposure, sizes: Map<Text, Int>) -> Answer {
  claim result.shows(old found, sizes)

  hold =
    found.hold.map(each => LotToHold { lot: each.lot, size: sizes[each.lot], wafers: each.wafers })
  Answer {
    wafers: found.totals,
    hold,
    recall: found.recall,
    damaged: found.damaged,
    days: found.days,
  }
}

// ## For claims

spec fn Question.is_about(self, equipment: Equipment) -> Bool {
  equipment.kind == @kind and equipment.name == @name
}

spec fn Answer.shows(self, found: Exposure, sizes: Map<Text, Int>) -> Bool {
  @wafers == found.totals
    and @hold.size == found.hold.size
    and (every i, each in @hold {
      each.lot == found.hold[i].lot
        and each.wafers == found.hold[i].wafers
        and sizes.get(each.lot) == each.size
    })
    and @recall == found.recall
    and @damaged == found.damaged
    and @days == found.days
}
