// What carriers and stations did to lots. A record names the lot, and never its wafers.
import json { Json }
import sql { Row }
import ./lineage { Moves, Stay }

pub type Kind = carrier | station
pub Kind is Json
pub Kind is Row

// A carrier and a station that share a name are still two things.
pub data Equipment is Json, Row { kind: Kind, name: Text }

pub data Handling is Row { lot: Text, at: Moment, equipment: Equipment }

// Handling records by lot, and then by time, so that a stay's are found without a scan.
pub type HandlingLog { by_lot: Map<Text, List<Handling>> }
  claim every lot, records in @by_lot {
    is_oldest_first(records) and every record in records { record.lot == lot }
  }

spec fn is_oldest_first(records: [Handling]) -> Bool { records.sorted((a, b) => a.at < b.at) }

pub spec fn HandlingLog.has(self, record: Handling) -> Bool {
  @by_lot.get(record.lot) is some(records) and records.has(record)
}

pub fn HandlingLog.of(take records: List<Handling>) -> HandlingLog {
  claim every record: Handling { result.has(record) == (old records).has(record) }

  records.sort_by(record => record.at)
  spec sorted = records
  prove every record: Handling { sorted.has(record) == (old records).has(record) }
  var by_lot = Map<Text, List<Handling>>()
  for index, next in take records {
    invariant every lot, group in by_lot {
      is_oldest_first(group) and every record in group {
        record.lot == lot and (index == sorted.size or record.at <= sorted[index].at)
      }
    }

    invariant every record: Handling {
      (by_lot.get(record.lot) is some(group) and group.has(record)) == sorted[..index].has(record)
    }

    by_lot.get_or_insert(copy next.lot, []).push(next)
  }

  HandlingLog { by_lot }
}

fn HandlingLog.during(self, stay: Stay) -> [Handling] {
  from self
  claim every record: Handling {
    result.has(record) == (@has(record) and stay.covers(record.lot, record.at))
  }

  records = @by_lot.get(stay.lot) else return []
  later = records[records.partition_point(record => record.at < stay.since)..]
  until = stay.until else return later
  later[..later.partition_point(record => record.at < until)]
}

// All that a wafer inherited from its lots, oldest first.
pub fn HandlingLog.journey(self, moves: Moves) -> List<read Handling> {
  claim every record: Handling {
    result.has(record) == (@has(record) and lineage.belonged(moves, record.lot, record.at))
  }

  var inherited = List<read Handling>()
  stays = lineage.stays(moves)
  for index, stay in stays {
    invariant every record: Handling {
      inherited.has(record)
        == (@has(record) and any past in stays[..index] { past.covers(record.lot, record.at) })
    }

    for record in @during(stay) { inherited.push(record) }
  }

  inherited
}
