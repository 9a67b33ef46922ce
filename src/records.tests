import json
import keys { KeyChecks }
import server/db
import server/scenarios
import server/test_db
import ./core/handling { HandlingLog, Kind }
import ./core/lineage { Move }
import ./scenes { admin, arrive, handle, hour, inspect, moment, move, with_server }
import ./storage/moves { wafers_in }

with scenarios
with Keys, KeyChecks = scenes.test_keys()
with db.Pool = db.new_pool(), db.Db = test_db.of_scene()

// ## Looking through whole journeys

type History = List<(Int, Text?)>

// Every way to make one to four moves in hours 1 to 3, among lots A and B and the world outside.
fn all_histories() -> List<History> {
  places: List<Text?> = ["A", "B", none]
  var all = List<History>(), longest: List<History> = [[]]
  for _ in 0..4 {
    var longer = List<History>()
    for history in longest {
      (since, lot) = history.last() else (1, none)
      for at in since..=3 {
        for place in places.filter(place => place != lot) { longer.push(history + [(at, place)]) }
      }
    }

    all.extend(longer)
    longest = longer
  }

  all
}

fn to_moves(history: History) -> Moves { history.map(((at, lot)) => Move { at: moment(at), lot }) }

// Gives each history a wafer, and returns them by its name. It writes the rows itself, since a
// database may hold repeated moves that the routes would refuse.
fn save_all_histories() -> Map<Text, History> {
  var histories = Map<Text, History>()
  for number, history in all_histories() {
    wafer = "w{number}"
    histories[wafer] = history
    for index, (at, lot) in history {
      expect db.execute("insert into move values ({wafer}, {index + 1}, {moment(at)}, {lot})") == 1
    }
  }

  histories
}

// There's a piece of equipment for every way to handle A and B in hours 0 to 3. A station handles
// them just when the carrier of the same name doesn't.
fn all_handling() -> List<Handling> {
  var records = List<Handling>()
  for pattern in 0..128 {
    for slot in 0..8 {
      kind: Kind = if ((pattern >> slot) & 1) == 1 { :carrier } else { :station }
      records.push(Handling {
        lot: if slot < 4 { "A" } else { "B" },
        at: moment(slot % 4),
        equipment: Equipment { kind, name: "{pattern}" },
      })
    }
  }

  records
}

fn report_handling(records: [Handling]) {
  report = records.map(each => {
    scenes.handling_record("{each.at}", each.lot, each.equipment.kind.name, each.equipment.name)
  })

  expect scenes.post_batch("handlings", report).int_at("added") == records.size
}

test "the lookup in SQL agrees with the proved journey, for every small history" {
  set_time_limit(120s)
  with_server(() => {
    records = all_handling()
    log = HandlingLog.of(records)
    histories = save_all_histories()
    wafers = histories.keys()
    var met = Map<Equipment, Set<Text>>()
    for wafer, history in histories {
      for record in log.journey(to_moves(history)) {
        met.get_or_insert(record.equipment, Set()).add(wafer)
      }
    }

    report_handling(records)
    expect wafers.size == 350 and met.size == 252  // Four carriers handle nothing after hour 0.
    for equipment in Set.of(records.map(each => each.equipment)) {
      found = db.snapshot(tx => that_ever_met(edit tx, equipment, wafers.map(each => each[..])))
      expect Set.of(found) == (met.get(equipment) else Set())
    }
  })
}

test "a journey reads just the handling that it shows, for every small history" {
  set_time_limit(120s)
  with_server(() => {
    expect arrive(0, "A", "a") == "204" and arrive(0, "B", "b") == "204"
    records = all_handling().filter(each => each.equipment.name == "0")
    report_handling(records)
    log = HandlingLog.of(records)
    for history in all_histories() {
      moves = to_moves(history)
      expect db.snapshot(tx => inherited(edit tx, moves))
        == log.journey(moves).map(record => copy record)
    }
  })
}

test "the next record in the index isn't taken for the one that's wanted" {
  with_server(() => {
    expect arrive(0, "A", "w") == "204" and arrive(0, "B", "other") == "204"
    (lot, kind, name) = each(("A", "station", "X"), ("A", "carrier", "Y"), ("B", "carrier", "X"))
    handle(1, lot, kind, name)
    wanted = Equipment { kind: :carrier, name: "X" }
    expect db.snapshot(tx => that_ever_met(edit tx, wanted, ["w"])).is_empty()
  })
}

fn fill(lot: Str, size: Int) {
  for batch in List.filled_by(size, i => "{lot}{i.zero_pad(4)}").chunks(1000) {
    expect arrive(0, lot, batch.join(" ")) == "204"
  }
}

test "every wafer is looked up, even if that takes several batches" {
  set_time_limit(120s)
  with_server(() => {
    expect arrive(0, "D", "damaged") == "204"
    fill("A", 1001)
    fill("B", 2500)
    for lot in ["D", "A"] { handle(1, lot, "carrier", "FOUP") }
    for lot in ["D", "B"] { handle(1, lot, "station", "CMP") }
    inspect(2, "scratched", "damaged")

    // After the period, each lot meets the other suspect. Three wafers have left by then.
    expect move(5, "A", "C", "A0500") == "204" and move(5, "B", "C", "B1500 B2400") == "204"
    path = "/suspects?to={hour(4)}&limit=10000"
    expect admin().get(path).int_at("inspect_next.size") == 3501
    handle(6, "A", "station", "CMP")
    handle(6, "B", "carrier", "FOUP")
    expect scenes.suggested(json.parse(admin().get(path).body))
      == ["A0500 in C tests FOUP", "B1500 in C tests CMP", "B2400 in C tests CMP"]
  })
}

// ## Periods

test "a period with too many records is refused, and not ranked in part" {
  with_server(() => {
    expect arrive(0, "A", "w1") == "204"
    handle(1, "A", "station", "ETCH")
    match each("handlings", "moves", "inspections") {
      "handlings" => handle(2, "A", "station", "ETCH")
      "moves" => expect move(2, "A", "B", "w1") == "204"
      else => for at in 2..=3 { inspect(at, "clean", "w1") }
    }

    ever = Period { from: none, to: none }
    expect db.snapshot(tx => load(edit tx, ever, 1)) fails error.Error { status: 422, .. }

    expect db.snapshot(tx => load(edit tx, ever, 2)).to_factory().wafers.size == 1
  })
}

test "nothing outside a period counts toward its limit" {
  with_server(() => {
    expect arrive(0, "A", "a") == "204" and arrive(0, "B", "b1 b2") == "204"
    for at in [1, 2, 4, 5] {
      for lot in ["A", "B"] { handle(at, lot, "station", "ETCH") }
    }

    handle(3, "A", "station", "ETCH")
    inspect(3, "clean", "a b1 b2")
    period = Period { from: moment(3), to: moment(4) }
    loaded = db.snapshot(tx => load(edit tx, period, 1))
    expect [loaded.handlings.size, loaded.moves.size, loaded.inspections.size] == [1, 1, 1]
  })
}

test "wafers that used a lot before or after a period don't get it refused" {
  with_server(() => {
    expect arrive(0, "REWORK", "early") == "204" and move(2, "REWORK", "A", "early") == "204"
    expect arrive(3, "REWORK", "w") == "204" and arrive(5, "REWORK", "late") == "204"
    handle(3, "REWORK", "station", "ETCH")
    inspect(6, "clean", "early w late")
    period = Period { from: moment(3), to: moment(4) }
    factory = db.snapshot(tx => load(edit tx, period, 1)).to_factory()
    expect factory.wafers.map(wafer => wafer.name) == ["w"]
  })
}

fn lot_at(history: History, at: Int) -> Text? {
  (_, lot) = try history.last_where(((since, _)) => since <= at)
  lot
}

test "a period loads just the wafers that were then in its lots, for every small history" {
  set_time_limit(120s)
  with_server(() => {
    histories = save_all_histories()
    inspect(5, "clean", histories.keys().join(" "))
    for at in 0..5 { handle(at, "A", "station", "ETCH") }

    ends: List<Int?> = [none, 1, 2, 3, 4]
    for from in ends {
      for to in ends {
        hours = [0, 1, 2, 3, 4].filter(at => (from else 0) <= at < (to else 5))
        present = histories.filter((_, history) => hours.any(at => lot_at(history, at) == "A"))
        period = Period { from: from.map(at => moment(at)), to: to.map(at => moment(at)) }
        loaded = db.snapshot(tx => load(edit tx, period, 10_000))
        expect loaded.inspections.map(row => row.wafer).sorted() == present.keys().sorted()
        expect loaded.to_factory().wafers.map(wafer => (wafer.name, wafer.moves.size)).sorted()
          == present.map((wafer, history) => (wafer, history.size)).sorted()
      }
    }
  })
}

test "times that are a microsecond apart stay apart" {
  with_server(() => {
    expect arrive(0, "A", "w") == "204"
    split = `{"at":"2026-06-01T01:00:00.000004Z","from":"A","to":"B","wafers":["w"]}`
    expect admin().post("/moves", split).status() == 204
    times = List.filled_by(6, n => "2026-06-01T01:00:00.00000{n}Z")
    report = List.filled_by(6, n => scenes.handling_record(times[n], "A", "station", "S{n}"))
    expect scenes.post_batch("handlings", report).status() == 200
    expect scenes.journey_of("w") == "S0 S1 S2 S3"

    looks = [(0, "clean"), (2, "scratched")].map(
      ((n, result)) => scenes.inspection_record(times[n], "w", result)
    )
    expect scenes.post_batch("inspections", looks).status() == 200
    for (query, names) in [("", "S1 S2"), ("from={times[2]}", "S2"), ("to={times[2]}", "S1")] {
      suspects = json.parse(admin().get("/suspects?{query}").body)
      expect suspects.at("suspects").items().map(each => each.at("name").text()).join(" ") == names
    }
  })
}

// ## One carrier or station's wafers

test "equipment loads just its handling and the wafers that it touched, for every small history" {
  set_time_limit(120s)
  with_server(() => {
    histories = save_all_histories()
    inspect(5, "clean", histories.keys().join(" "))

    // Between them, these handle a lot throughout, early, late, in the middle and with a gap.
    records = all_handling().filter(each => ["0", "74", "101"].has(each.equipment.name))
    report_handling(records)

    ends: List<Int?> = [none, 1, 2, 3]
    for equipment in Set.of(records.map(each => each.equipment)) {
      for from in ends {
        for to in ends.filter(to => (from else 0) < (to else 4)) {
          period = Period { from: from.map(at => moment(at)), to: to.map(at => moment(at)) }
          own = records.filter(each => {
            each.equipment == equipment and moment(from else 0) <= each.at < moment(to else 4)
          })

          log = HandlingLog.of(own)
          touched = histories.filter((_, history) => log.journey(to_moves(history)).size > 0)
          loaded = db.snapshot(tx => load_touched(edit tx, equipment, period, 10_000))
          expect Set.of(loaded.handlings) == Set.of(own)
          expect loaded.inspections.map(row => row.wafer).sorted() == touched.keys().sorted()
          expect loaded.to_factory().wafers.map(wafer => (wafer.name, wafer.moves.size)).sorted()
            == touched.map((wafer, history) => (wafer, history.size)).sorted()
        }
      }
    }
  })
}

test "only equipment's own handling in the period, and its wafers' records, count toward its limit" {
  with_server(() => {
    expect arrive(0, "A", "w early") == "204" and move(3, "A", "B", "early") == "204"
    expect arrive(4, "A", "late1 late2") == "204"
    for at in [1, 3, 5] { handle(at, "A", "station", "ETCH") }
    handle(3, "B", "carrier", "ETCH")
    handle(3, "B", "station", "WASH")
    inspect(6, "clean", "w early late1 late2")

    etch = Equipment { kind: :station, name: "ETCH" }
    period = Period { from: moment(2), to: moment(5) }
    factory = db.snapshot(tx => load_touched(edit tx, etch, period, 1)).to_factory()
    expect factory.wafers.map(wafer => wafer.name) == ["w"]

    // One more of any of them is too many, even if the move or the inspection is much later.
    match each("handlings", "moves", "inspections") {
      "handlings" => handle(2, "B", "station", "ETCH")
      "moves" => expect move(9, "A", "B", "w") == "204"
      else => inspect(9, "clean", "w")
    }

    expect db.snapshot(tx => load_touched(edit tx, etch, period, 1)) fails error.Error {
      status: 422,
      ..,
    }

    expect db.snapshot(tx => load_touched(edit tx, etch, period, 2)).to_factory().wafers.size == 1
  })
}

// ## A lot's wafers at one time

test "a lot has just the wafers that would inherit its handling then, for every small history" {
  set_time_limit(120s)
  with_server(() => {
    histories = save_all_histories()

    equipment = Equipment { kind: :station, name: "ETCH" }
    for lot in ["A", "B", "unknown"] {
      for at in 0..5 {
        log = HandlingLog.of([Handling { lot, at: moment(at), equipment }])
        present = histories.filter((_, history) => log.journey(to_moves(history)).size > 0)
        found = db.snapshot(tx => wafers_in(edit tx, lot, moment(at), 1000))
        expect found.sorted() == present.keys().sorted()

        // Wafers that had left, or hadn't joined yet, don't use up the limit.
        few = db.snapshot(tx => wafers_in(edit tx, lot, moment(at), 3))
        expect few.size == min(found.size, 3) and few.all(wafer => present.has(wafer))
      }
    }
  })
}
