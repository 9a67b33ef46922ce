// What a wafer's inspections say about when it may have been scratched.
import json { Json }
import sql { Row }

pub type Outcome = clean | scratched
pub Outcome is Json
pub Outcome is Row

pub data Inspection is Json, Row { at: Moment, result: Outcome }

// A scratch doesn't heal, so a clean result at or after the first scratched one is taken for a
// miss.
pub type Findings =
  | uninspected
  | clean(last_clean: Moment)
  | damaged(last_clean: Moment?, first_scratched: Moment)

pub fn Findings.of(inspections: [Inspection]) -> Findings {
  claim (result is :damaged(_, _)) == is_scratched(inspections)
  claim if result is :damaged(_, found) { is_first_scratch(inspections, found) }
  claim (result is :uninspected) == inspections.is_empty()
  claim every at: Moment {
    result.bears_on(at) == (may_have_scratched(inspections, at) or did_no_harm(inspections, at))
  }

  scratch = inspections.filter(each => each.result == :scratched).min_by(each => each.at) else {
    latest = inspections.max_by(each => each.at) else return :uninspected
    return :clean(latest.at)
  }

  last_clean = inspections.filter(each => each.at < scratch.at).max_by(each => each.at)
  :damaged(last_clean?.at, scratch.at)
}

// Whether the inspections say anything of handling at this time: of a damaged wafer, that it may
// have made the scratch, and of a clean one, that it did no harm. Handling at the very moment of an
// inspection counts as before it.
pub fn Findings.bears_on(self, at: Moment) -> Bool {
  match self {
    :uninspected => false
    :clean(last_clean) => at <= last_clean
    :damaged(none, first_scratched) => at <= first_scratched
    :damaged(some(last_clean), first_scratched) => last_clean < at <= first_scratched
  }
}

// ## The same in the inspectors' terms, for claims

pub spec fn is_scratched(inspections: [Inspection]) -> Bool {
  any each in inspections { each.result == :scratched }
}

pub spec fn is_first_scratch(inspections: [Inspection], at: Moment) -> Bool {
  (any each in inspections { each.result == :scratched and each.at == at })
    and every each in inspections { each.result == :clean or at <= each.at }
}

// No scratch had been seen before then, and every inspection from then on saw one or followed one.
pub spec fn may_have_scratched(inspections: [Inspection], at: Moment) -> Bool {
  is_scratched(inspections) and every each in inspections {
    if each.at < at {
      each.result == :clean
    } else {
      any seen in inspections { seen.result == :scratched and seen.at <= each.at }
    }
  }
}

pub spec fn did_no_harm(inspections: [Inspection], at: Moment) -> Bool {
  not is_scratched(inspections) and any each in inspections { at <= each.at }
}
