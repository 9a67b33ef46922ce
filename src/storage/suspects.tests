import error
import json
import keys { KeyChecks }
import server/scenarios
import server/test_db
import /src/core/handling { HandlingLog }
import /src/scenes { admin, arrive, handle, hour, inspect, moment, move, with_server }
import ./histories { History, all_handling, report_handling, save_all_histories, to_moves }

with scenarios
with Keys, KeyChecks = scenes.test_keys()
with db.Pool = db.new_pool(), db.Db = test_db.of_scene()

// ## Looking through whole journeys

test "the lookup in SQL agrees with the proved journey, for every small history" {
  set_time_limit(120s)
  with_server(() => {
    records = all_handling()
    log = HandlingLog.of(records)
    histories = save_all_histories()
    wafers = histories.keys()
    var met = Map<Equipment, Set<Text>>()
    for wafer, history in histories {
      for record in log.journey(to_moves(history)) {
        met.get_or_insert(record.equipment, Set()).add(wafer)
      }
    }

    report_handling(records)
    expect wafers.size == 350 and met.size == 252  // Four carriers handle nothing after hour 0.
    for equipment in Set.of(records.map(each => each.equipment)) {
      found = db.snapshot(tx => that_ever_met(edit tx, equipment, wafers.map(each => each[..])))
      expect Set.of(found) == (met.get(equipment) else Set())
    }
  })
}

test "the next record in the index isn't taken for the one that's wanted" {
  with_server(() => {
    expect arrive(0, "A", "w") == "204" and arrive(0, "B", "other") == "204"
    (lot, kind, name) = each(("A", "station", "X"), ("A", "carrier", "Y"), ("B", "carrier", "X"))
    handle(1, lot, kind, name)
    wanted = Equipment { kind: :carrier, name: "X" }
    expect db.snapshot(tx => that_ever_met(edit tx, wanted, ["w"])).is_empty()
  })
}

fn fill(lot: Str, size: Int) {
  for batch in List.filled_by(size, i => "{lot}{i.zero_pad(4)}").chunks(1000) {
    expect arrive(0, lot, batch.join(" ")) == "204"
  }
}

test "every wafer is looked up, even if that takes several batches" {
  set_time_limit(120s)
  with_server(() => {
    expect arrive(0, "D", "damaged") == "204"
    fill("A", 1001)
    fill("B", 2500)
    for lot in ["D", "A"] { handle(1, lot, "carrier", "FOUP") }
    for lot in ["D", "B"] { handle(1, lot, "station", "CMP") }
    inspect(2, "scratched", "damaged")

    // After the period, each lot meets the other suspect. Three wafers have left by then.
    expect move(5, "A", "C", "A0500") == "204" and move(5, "B", "C", "B1500 B2400") == "204"
    path = "/suspects?to={hour(4)}&limit=10000"
    expect admin().get(path).int_at("inspect_next.size") == 3501
    handle(6, "A", "station", "CMP")
    handle(6, "B", "carrier", "FOUP")
    expect scenes.suggested(json.parse(admin().get(path).body))
      == ["A0500 in C tests FOUP", "B1500 in C tests CMP", "B2400 in C tests CMP"]
  })
}

// ## Periods

test "a period with too many records is refused, and not ranked in part" {
  with_server(() => {
    expect arrive(0, "A", "w1") == "204"
    handle(1, "A", "station", "ETCH")
    match each("handlings", "moves", "inspections") {
      "handlings" => handle(2, "A", "station", "ETCH")
      "moves" => expect move(2, "A", "B", "w1") == "204"
      else => for at in 2..=3 { inspect(at, "clean", "w1") }
    }

    ever = Period { from: none, to: none }
    expect db.snapshot(tx => load(edit tx, ever, 1)) fails error.Error { status: 422, .. }

    expect db.snapshot(tx => load(edit tx, ever, 2)).to_factory().wafers.size == 1
  })
}

test "nothing outside a period counts toward its limit" {
  with_server(() => {
    expect arrive(0, "A", "a") == "204" and arrive(0, "B", "b1 b2") == "204"
    for at in [1, 2, 4, 5] {
      for lot in ["A", "B"] { handle(at, lot, "station", "ETCH") }
    }

    handle(3, "A", "station", "ETCH")
    inspect(3, "clean", "a b1 b2")
    period = Period { from: moment(3), to: moment(4) }
    loaded = db.snapshot(tx => load(edit tx, period, 1))
    expect [loaded.handlings.size, loaded.moves.size, loaded.inspections.size] == [1, 1, 1]
  })
}

test "wafers that used a lot before or after a period don't get it refused" {
  with_server(() => {
    expect arrive(0, "REWORK", "early") == "204" and move(2, "REWORK", "A", "early") == "204"
    expect arrive(3, "REWORK", "w") == "204" and arrive(5, "REWORK", "late") == "204"
    handle(3, "REWORK", "station", "ETCH")
    inspect(6, "clean", "early w late")
    period = Period { from: moment(3), to: moment(4) }
    factory = db.snapshot(tx => load(edit tx, period, 1)).to_factory()
    expect factory.wafers.map(wafer => wafer.name) == ["w"]
  })
}

fn lot_at(history: History, at: Int) -> Text? {
  (_, lot) = try history.last_where(((since, _)) => since <= at)
  lot
}

test "a period loads just the wafers that were then in its lots, for every small history" {
  set_time_limit(120s)
  with_server(() => {
    histories = save_all_histories()
    inspect(5, "clean", histories.keys().join(" "))
    for at in 0..5 { handle(at, "A", "station", "ETCH") }

    ends: List<Int?> = [none, 1, 2, 3, 4]
    for from in ends {
      for to in ends {
        hours = [0, 1, 2, 3, 4].filter(at => (from else 0) <= at < (to else 5))
        present = histories.filter((_, history) => hours.any(at => lot_at(history, at) == "A"))
        period = Period { from: from.map(at => moment(at)), to: to.map(at => moment(at)) }
        loaded = db.snapshot(tx => load(edit tx, period, 10_000))
        expect loaded.inspections.map(row => row.wafer).sorted() == present.keys().sorted()
        expect loaded.to_factory().wafers.map(wafer => (wafer.name, wafer.moves.size)).sorted()
          == present.map((wafer, history) => (wafer, history.size)).sorted()
      }
    }
  })
}

test "times that are a microsecond apart stay apart" {
  with_server(() => {
    expect arrive(0, "A", "w") == "204"
    split = `{"at":"2026-06-01T01:00:00.000004Z","from":"A","to":"B","wafers":["w"]}`
    expect admin().post("/moves", split).status() == 204
    times = List.filled_by(6, n => "2026-06-01T01:00:00.00000{n}Z")
    report = List.filled_by(6, n => scenes.handling_record(times[n], "A", "station", "S{n}"))
    expect scenes.post_batch("handlings", report).status() == 200
    expect scenes.journey_of("w") == "S0 S1 S2 S3"

    looks = [(0, "clean"), (2, "scratched")].map(
      ((n, result)) => scenes.inspection_record(times[n], "w", result)
    )
    expect scenes.post_batch("inspections", looks).status() == 200
    for (query, names) in [("", "S1 S2"), ("from={times[2]}", "S2"), ("to={times[2]}", "S1")] {
      suspects = json.parse(admin().get("/suspects?{query}").body)
      expect suspects.at("suspects").items().map(each => each.at("name").text()).join(" ") == names
    }
  })
}
