// Turns the records that were loaded into the answer to GET /exposure. It uses no database.
import json { Json }
import /src/core/daily { Day }
import /src/core/exposure { Damage, Exposure, Recall, Totals }
import /src/core/factories { Factory, Records }
import /src/core/handling { Equipment }

pub fn analyze(loaded: Records, equipment: Equipment) -> Exposure {
  claim any factory: Factory {
    loaded.describe(factory) and result.is_of(factory, equipment)
  }

  Exposure.of(loaded.to_factory(), equipment)
}

// `size` counts all of the lot's wafers, and not just those that are named.
pub data LotToHold is Json { lot: Text, size: Int, wafers: List<Text> }

pub data Answer is Json {
  wafers: Totals,
  hold: List<LotToHold>,
  recall: List<Recall>,
  damaged: List<Damage>,
  days: List<Day>,
}

pub fn answer(take found: Exposure, sizes: Map<Text, Int>) -> Answer {
  claim result.shows(old found, sizes)

  hold =
    found.hold.map(each => LotToHold { lot: each.lot, size: sizes[each.lot], wafers: each.wafers })
  Answer {
    wafers: found.totals,
    hold,
    recall: found.recall,
    damaged: found.damaged,
    days: found.days,
  }
}

// ## For claims

spec fn Answer.shows(self, found: Exposure, sizes: Map<Text, Int>) -> Bool {
  @wafers == found.totals
    and @hold.size == found.hold.size
    and (every i, each in @hold {
      each.lot == found.hold[i].lot
        and each.wafers == found.hold[i].wafers
        and sizes.get(each.lot) == each.size
    })
    and @recall == found.recall
    and @damaged == found.damaged
    and @days == found.days
}
