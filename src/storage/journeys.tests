import keys { KeyChecks }
import server/scenarios
import server/test_db
import /src/core/handling { HandlingLog }
import /src/scenes { arrive, with_server }
import ./histories { all_handling, all_histories, report_handling, to_moves }

with scenarios
with Keys, KeyChecks = scenes.test_keys()
with db.Pool = db.new_pool(), db.Db = test_db.of_scene()

test "a journey reads just the handling that it shows, for every small history" {
  set_time_limit(120s)
  with_server(() => {
    expect arrive(0, "A", "a") == "204" and arrive(0, "B", "b") == "204"
    records = all_handling().filter(each => each.equipment.name == "0")
    report_handling(records)
    log = HandlingLog.of(records)
    for history in all_histories() {
      moves = to_moves(history)
      expect db.snapshot(tx => inherited(edit tx, moves))
        == log.journey(moves).map(record => copy record)
    }
  })
}
