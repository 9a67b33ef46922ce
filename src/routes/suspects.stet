// The route that ranks the suspects, and says which wafers to inspect next.
import server/db { Tx }
import server/http { SignedIn }
import server/verbs { Verbs }
import /src/answers/suspects { Answer, Limit, analyze, answer }
import /src/core/handling { Equipment }
import /src/core/suggestions { Shortlist }
import /src/storage/suspects as storage
import ./analyses
import ./queries { Strict }

pub fn add_routes(edit router: http.Router<Text>) {
  router.with(analyses.options(), group => group.read("GET /suspects", show_suspects))
}

// The limit applies to each of the answer's lists.
data Question is http.Query { from: Moment? = none, to: Moment? = none, limit: Limit = 20 }

fn show_suspects(_: SignedIn<Text>, request: http.Request, query: Strict<Question>) -> Answer {
  // The reply is the answer for the analysis of what was loaded, for the period that was asked
  // about.
  claim before storage.load(_, asked, _) {
    asked.from == query.fields.from and asked.to == query.fields.to
  }

  claim before analyze(given) {
    any storage.load(_, _, _) returned loaded { identical(given, loaded) }
  }

  claim before answer(analysis, _, limit) {
    limit == query.fields.limit
      and any analyze(_) returned analyzed { identical(analysis, analyzed) }
  }

  claim if succeeds {
    any answer(_, _, _) returned sent { identical(result, sent) }
  }

  // A period's shortlist is always looked up, and what's found is what the answer leaves out.
  claim before answer(analysis, met_both, _) {
    if (query.fields.from is not none or query.fields.to is not none)
        and analysis.shortlist is some(list) {
      any that_met_both(_, asked) returned found { asked == list and found == met_both }
    } else {
      met_both.is_empty()
    }
  }

  question = query.fields
  period = analyses.checked_period(question.from, question.to)
  analyses.in_turn(() => {
    // Which journeys to look up depends on the ranking, so the snapshot stays open while that's
    // worked out. An ordinary one only allows 3 s between reads.
    var met_both = Set<Text>()
    analysis = db.long_snapshot(edit met_both, (tx, found) => {
      loaded = storage.load(edit tx, period, analyses.most_rows)
      analyzed = request.compute(() => analyze(loaded))
      if not period.is_all_time() and analyzed.shortlist is some(shortlist) {
        found = that_met_both(edit tx, shortlist)
      }

      analyzed
    })

    // This sorts every wafer on the shortlist, which may be a million, and returns just a few.
    request.compute(() => answer(analysis, met_both, question.limit))
  })
}

// Each candidate met the suspect that it tests, so only the other has to be looked for.
fn that_met_both(edit tx: Tx, shortlist: Shortlist) -> Set<Text> {
  // Each suspect is looked for in the journeys of the wafers that would test the other.
  claim before storage.that_ever_met(_, other, wafers) { are_to_look_up(wafers, other, shortlist) }
  claim if succeeds { storage.that_ever_met(equipment: shortlist.first) returned _ }
  claim if succeeds {
    storage.that_ever_met(equipment: shortlist.second) returned _
  }

  // It returns all that those lookups find, and no others.
  claim if succeeds {
    every storage.that_ever_met(_, _, _) returned met {
      every wafer in met { result.has(wafer) }
    }
  }

  claim if succeeds {
    every wafer in result {
      any storage.that_ever_met(_, _, _) returned met { met.has(wafer) }
    }
  }

  var found = Set<Text>()
  for other in [shortlist.first, shortlist.second] {
    wafers =
      shortlist.candidates.filter_map(each => if each.tests != other { each.wafer } else { none })
    found.extend(storage.that_ever_met(edit tx, other, wafers))
  }

  found
}

// ## For claims

spec fn are_to_look_up(wafers: [Str], other: Equipment, shortlist: Shortlist) -> Bool {
  (other == shortlist.first or other == shortlist.second)
    and (every each in shortlist.candidates { each.tests == other or wafers.has(each.wafer) })
    and every wafer in wafers {
      any each in shortlist.candidates { each.wafer == wafer and each.tests != other }
    }
}
