import keys { KeyChecks }
import server/scenarios
import server/test_db
import /src/core/handling { Equipment, Handling, HandlingLog }
import /src/scenes { moment, with_server }
import ./histories { save_all_histories, to_moves }

with scenarios
with Keys, KeyChecks = scenes.test_keys()
with db.Pool = db.new_pool(), db.Db = test_db.of_scene()

test "a lot has just the wafers that would inherit its handling then, for every small history" {
  set_time_limit(120s)
  with_server(() => {
    histories = save_all_histories()

    equipment = Equipment { kind: :station, name: "ETCH" }
    for lot in ["A", "B", "unknown"] {
      for at in 0..5 {
        log = HandlingLog.of([Handling { lot, at: moment(at), equipment }])
        present = histories.filter((_, history) => log.journey(to_moves(history)).size > 0)
        found = db.snapshot(tx => wafers_in(edit tx, lot, moment(at), 1000))
        expect found.sorted() == present.keys().sorted()

        // Wafers that had left, or hadn't joined yet, don't use up the limit.
        few = db.snapshot(tx => wafers_in(edit tx, lot, moment(at), 3))
        expect few.size == min(found.size, 3) and few.all(wafer => present.has(wafer))
      }
    }
  })
}
