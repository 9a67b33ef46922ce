import json
import keys { KeyChecks }
import server/scenarios { Reply, TestClient }
import server/test_db
import /src/scenes { admin, arrive, hour, move, outcome, with_server }

with scenarios
with Keys, KeyChecks = scenes.test_keys()

type Report = moves | handlings | inspections

// Each has three records, and needs w1, w2 and w3 to be in lot A.
fn Report.send(self, client: TestClient) -> Reply {
  names = ["w1", "w2", "w3"]
  records = match self {
    :moves => {
      body = json.object().put("at", hour(2)).put("from", "A").put("to", "B")
      return client.post("/moves", body.put("wafers", names).finish())
    }
    :handlings => names.map(name => scenes.handling_record(hour(2), "A", "station", name))
    :inspections => names.map(name => scenes.inspection_record(hour(2), name, "clean"))
  }

  client.post("/{@name}", "\{\"{@name}\":[{records.join(",")}]\}")
}

fn Report.saved_rows(self) -> Int {
  match self {
    :moves => test_db.rows("select wafer from move where step > 1").size
    :handlings => test_db.rows("select lot from handling").size
    :inspections => test_db.rows("select wafer from inspection").size
  }
}

test "whatever fails, a report is saved whole or not at all, and once after a retry" {
  set_time_limit(5m)
  with_server(() => {
    expect arrive(1, "A", "w1 w2 w3") == "204"
    report = each(Report.all)
    client = admin().with_header("idempotency-key", "k")
    reply = simulate(() => report.send(client))
    saved = report.saved_rows()
    expect saved == 3 or (saved == 0 and reply.end is not :status(200 | 204))

    expect report.send(client).status() == if report == :moves { 204 } else { 200 }
    expect report.saved_rows() == 3
  })
}

test "a move that's sent again is refused, and its key protects it even if the wafers are back" {
  with_server(() => {
    expect arrive(1, "A", "w1 w2 w3") == "204"
    report = Report.moves
    client = admin().with_header("idempotency-key", "k")
    expect report.send(client).status() == 204
    expect outcome(report.send(admin())) == "409 not_in_that_lot wafers[0]"

    expect move(each(2, 3), "B", "A", "w1 w2 w3") == "204"
    expect report.send(client).status() == 204
    expect report.saved_rows() == 6
  })
}
