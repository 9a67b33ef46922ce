import json
import keys { KeyChecks }
import unicode
import server/scenarios { Reply, TestClient }
import server/test_db
import /src/scenes { admin, arrive, hour, move, outcome, row_count, with_server }

with scenarios
with Keys, KeyChecks = scenes.test_keys()
with db.Pool = db.new_pool(), db.Db = test_db.of_scene()

// `rows` are those that it saves.
table Report  | rows: Sql {
  moves       | "move where step > 1"
  handlings   | "handling"
  inspections | "inspection"
}

// Each has three records, and needs w1, w2 and w3 to be in lot A.
fn Report.send(self, client: TestClient) -> Reply {
  names = ["w1", "w2", "w3"]
  records = match self {
    :moves => {
      body = json.object().put("at", hour(2)).put("from", "A").put("to", "B")
      return client.post("/moves", body.put("wafers", names).finish())
    }
    :handlings => names.map(name => scenes.handling_record(hour(2), "A", "station", name))
    :inspections => names.map(name => scenes.inspection_record(hour(2), name, "clean"))
  }

  client.post("/{@name}", "\{\"{@name}\":[{records.join(",")}]\}")
}

test "whatever fails, a report is saved whole or not at all, and once after a retry" {
  set_time_limit(5m)
  with_server(() => {
    expect arrive(1, "A", "w1 w2 w3") == "204"
    report = each(Report.all)
    client = admin().with_header("idempotency-key", "k")
    reply = simulate(() => report.send(client))
    saved = row_count(report.rows)
    expect saved == 3 or (saved == 0 and reply.end is not :status(200 | 204))

    expect report.send(client).status() == if report == :moves { 204 } else { 200 }
    expect row_count(report.rows) == 3
  })
}

test "a move that's sent again is refused, and its key protects it even if the wafers are back" {
  with_server(() => {
    expect arrive(1, "A", "w1 w2 w3") == "204"
    report = Report.moves
    client = admin().with_header("idempotency-key", "k")
    expect report.send(client).status() == 204
    expect outcome(report.send(admin())) == "409 not_in_that_lot wafers[0]"

    expect move(each(2, 3), "B", "A", "w1 w2 w3") == "204"
    expect report.send(client).status() == 204
    expect row_count(report.rows) == 6
  })
}

test "for a day, a batch that's retried with its key doesn't bring back a withdrawn record" {
  with_server(() => {
    expect arrive(1, "A", "w1 w2 w3") == "204"
    (report, path) = each(
      (Report.handlings, "/handlings?lot=A&at={hour(2)}&kind=station&name=w1"),
      (Report.inspections, "/inspections?wafer=w1&at={hour(2)}&result=clean"),
    )
    client = admin().with_header("idempotency-key", "k")
    first = report.send(client).body
    expect admin().delete(path).status() == 204

    scenarios.wait(24h - 5m)
    expect report.send(client).body == first and row_count(report.rows) == 2
    scenarios.wait(10m)
    expect report.send(client).body == `{"added":1,"repeated":2}`
  })
}

test "an invisible character at the end of a name doesn't make one station look like two" {
  scenes.with_two_lots(() => {
    at = 10
    hidden = scenes.handling_record(hour(at), "B", "station", "S\u{2060}")
    expect outcome(scenes.post_batch("handlings", [hidden])) == "400 - handlings[0].name"
    expect arrive(at, "A", "\u{ad}w") == "400 - wafers[0]"
    expect move(at, "A", "C\u{2060}", "a1") == "400 - to"
    scenes.handle(at, "B", "station", "S\u{2060}2")
  })
}

fn format_characters() -> List<Char> {
  ranges = unicode.category_ranges("Cf") else panic("that's a category")
  ranges.chunks(2)
    .list()
    .flat_map(ends => List.filled_by(ends[1] - ends[0] + 1, n => u32(ends[0] + n)))
    .filter_map(n => Char.of(n))
}

expect ['\u{ad}', '\u{200b}', '\u{2060}', '\u{feff}', '\u{e007f}'].all(
  c => format_characters().has(c)
)

test "no report brings in a name with any space or format character at either end" {
  set_time_limit(120s)
  with_server(() => {
    expect arrive(1, "A", "w1") == "204"
    spaces =
      List.filled_by(0x3001, n => u32(n)).filter_map(n => Char.of(n)).filter(c => c.is_space())
    for unseen in spaces + format_characters() {
      for name in ["X{unseen}", "{unseen}X"] {
        expect arrive(1, name, "w2") == "400 - lot" and move(2, "A", name, "w1") == "400 - to"
        arrival = json.object().put("at", hour(1)).put("lot", "A").put("wafers", [name]).finish()
        expect outcome(admin().post("/arrivals", arrival)) == "400 - wafers[0]"
        record = scenes.handling_record(hour(2), "A", "carrier", name)
        expect outcome(scenes.post_batch("handlings", [record])) == "400 - handlings[0].name"
      }
    }

    expect move(2, "A", "ロット\u{3000}7", "w1") == "204"

    // Inside a name, only those that change the text's direction are refused, as they are anywhere.
    for c in format_characters() {
      expect arrive(1, "A", "w{c}2")
        == if c.is_unsafe_to_print() { "400 - wafers[0]" } else { "204" }
    }
  })
}

test "records that were saved with such a name can still be read, moved on and withdrawn" {
  with_server(() => {
    (name, in_query) =
      each(("X\u{a0}", "X%C2%A0"), ("X\u{2060}", "X%E2%81%A0"), ("\u{ad}X", "%C2%ADX"))
    expect db.execute("insert into move values ({name}, 1, '2026-06-01T01:00Z', {name})") == 1
    expect db.execute("insert into handling select lot, at, 'carrier', lot from move") == 1

    expect scenes.journey_of(in_query) == name
    expect admin().get("/exposure?kind=carrier&name={in_query}").text_at("hold.0.lot") == name
    scenes.handle(1, name, "station", "S")
    scenes.inspect(1, "clean", name)
    expect admin().delete("/inspections?wafer={in_query}&at={hour(1)}&result=clean").status() == 204
    path = "/handlings?lot={in_query}&at={hour(1)}&kind=carrier&name={in_query}"
    expect admin().delete(path).status() == 204
    expect move(2, name, "A", name) == "204" and scenes.depart(3, "A", name) == "204"
    for rest in ["at={hour(3)}", "at={hour(2)}&to=A"] {
      expect admin().delete("/moves?wafer={in_query}&{rest}").status() == 204
    }

    expect scenes.take_lot(2, name) == "200 {name}"
    for rest in ["at={hour(2)}", "at={hour(1)}&to={in_query}"] {
      expect admin().delete("/moves?wafer={in_query}&{rest}").status() == 204
    }
  })
}
