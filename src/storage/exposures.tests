import error
import keys { KeyChecks }
import server/scenarios
import server/test_db
import /src/core/handling { HandlingLog }
import /src/scenes { arrive, handle, inspect, moment, move, with_server }
import ./histories { all_handling, report_handling, save_all_histories, to_moves }

with scenarios
with Keys, KeyChecks = scenes.test_keys()
with db.Pool = db.new_pool(), db.Db = test_db.of_scene()

test "equipment loads just its handling and the wafers that it touched, for every small history" {
  set_time_limit(120s)
  with_server(() => {
    histories = save_all_histories()
    inspect(5, "clean", histories.keys().join(" "))

    // Between them, these handle a lot throughout, early, late, in the middle and with a gap.
    records = all_handling().filter(each => ["0", "74", "101"].has(each.equipment.name))
    report_handling(records)

    ends: List<Int?> = [none, 1, 2, 3]
    for equipment in Set.of(records.map(each => each.equipment)) {
      for from in ends {
        for to in ends.filter(to => (from else 0) < (to else 4)) {
          period = Period { from: from.map(at => moment(at)), to: to.map(at => moment(at)) }
          own = records.filter(each => {
            each.equipment == equipment and moment(from else 0) <= each.at < moment(to else 4)
          })

          log = HandlingLog.of(own)
          touched = histories.filter((_, history) => log.journey(to_moves(history)).size > 0)
          loaded = db.snapshot(tx => load(edit tx, equipment, period, 10_000))
          expect Set.of(loaded.handlings) == Set.of(own)
          expect loaded.inspections.map(row => row.wafer).sorted() == touched.keys().sorted()
          expect loaded.to_factory().wafers.map(wafer => (wafer.name, wafer.moves.size)).sorted()
            == touched.map((wafer, history) => (wafer, history.size)).sorted()
        }
      }
    }
  })
}

test "only equipment's own handling in the period, and its wafers' records, count toward its limit" {
  with_server(() => {
    expect arrive(0, "A", "w early") == "204" and move(3, "A", "B", "early") == "204"
    expect arrive(4, "A", "late1 late2") == "204"
    for at in [1, 3, 5] { handle(at, "A", "station", "ETCH") }
    handle(3, "B", "carrier", "ETCH")
    handle(3, "B", "station", "WASH")
    inspect(6, "clean", "w early late1 late2")

    etch = Equipment { kind: :station, name: "ETCH" }
    period = Period { from: moment(2), to: moment(5) }
    factory = db.snapshot(tx => load(edit tx, etch, period, 1)).to_factory()
    expect factory.wafers.map(wafer => wafer.name) == ["w"]

    // One more of any of them is too many, even if the move or the inspection is much later.
    match each("handlings", "moves", "inspections") {
      "handlings" => handle(2, "B", "station", "ETCH")
      "moves" => expect move(9, "A", "B", "w") == "204"
      else => inspect(9, "clean", "w")
    }

    expect db.snapshot(tx => load(edit tx, etch, period, 1)) fails error.Error { status: 422, .. }

    expect db.snapshot(tx => load(edit tx, etch, period, 2)).to_factory().wafers.size == 1
  })
}
