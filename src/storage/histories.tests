// Every small history of moves and of handling, for comparing statements with the proved rules.
import server/db
import /src/core/handling { Equipment, Handling, Kind }
import /src/core/lineage { Move, Moves }
import /src/scenes { moment }

pub type History = List<(Int, Text?)>

// Every way to make one to four moves in hours 1 to 3, among lots A and B and the world outside.
pub fn all_histories() -> List<History> {
  places: List<Text?> = ["A", "B", none]
  var all = List<History>(), longest: List<History> = [[]]
  for _ in 0..4 {
    var longer = List<History>()
    for history in longest {
      (since, lot) = history.last() else (1, none)
      for at in since..=3 {
        for place in places.filter(place => place != lot) { longer.push(history + [(at, place)]) }
      }
    }

    all.extend(longer)
    longest = longer
  }

  all
}

pub fn to_moves(history: History) -> Moves {
  history.map(((at, lot)) => Move { at: moment(at), lot })
}

// Gives each history a wafer, and returns them by its name. It writes the rows itself, since a
// database may hold repeated moves that the routes would refuse.
pub fn save_all_histories() -> Map<Text, History> {
  var histories = Map<Text, History>()
  for number, history in all_histories() {
    wafer = "w{number}"
    histories[wafer] = history
    for index, (at, lot) in history {
      expect db.execute("insert into move values ({wafer}, {index + 1}, {moment(at)}, {lot})") == 1
    }
  }

  histories
}

// There's a piece of equipment for every way to handle A and B in hours 0 to 3. A station handles
// them just when the carrier of the same name doesn't.
pub fn all_handling() -> List<Handling> {
  var records = List<Handling>()
  for pattern in 0..128 {
    for slot in 0..8 {
      kind: Kind = if ((pattern >> slot) & 1) == 1 { :carrier } else { :station }
      records.push(Handling {
        lot: if slot < 4 { "A" } else { "B" },
        at: moment(slot % 4),
        equipment: Equipment { kind, name: "{pattern}" },
      })
    }
  }

  records
}

pub fn report_handling(records: [Handling]) {
  report = records.map(each => {
    scenes.handling_record("{each.at}", each.lot, each.equipment.kind.name, each.equipment.name)
  })

  expect scenes.post_batch("handlings", report).int_at("added") == records.size
}
