import json
import keys { KeyChecks }
import tasks
import server/scenarios
import /src/scenes { admin, arrive, depart, handle, hour, inspect, move, outcome, with_server }

with scenarios
with Keys, KeyChecks = scenes.test_keys()

// Carrier BAD holds lot MIX, which was gathered from A and B. Its wafers then go home, so by lot
// alone nothing sets the scratched ones apart.
fn scratch_in_a_mixed_lot() {
  expect arrive(0, "A", "a1 a2 a3") == "204" and arrive(0, "B", "b1 b2 b3") == "204"
  handle(1, "A", "station", "ETCH")
  handle(1, "B", "station", "POLISH")
  expect move(2, "A", "MIX", "a1") == "204" and move(2, "B", "MIX", "b1 b3") == "204"
  handle(3, "MIX", "carrier", "BAD")
  expect move(4, "MIX", "A", "a1") == "204" and move(4, "MIX", "B", "b1 b3") == "204"
  handle(5, "A", "station", "WASH")
  handle(5, "B", "station", "WASH")
  inspect(6, "scratched", "a1 b1")
  inspect(6, "clean", "a2 b2")
}

// Each is shown with its score, and its touched, damaged, clean, uninspected and implicated counts.
fn suspects(query: Str) -> List<Text> {
  reply = admin().get("/suspects?{query}")
  expect reply.status() == 200
  json.parse(reply.body).at("suspects").items().map(suspect => {
    "{suspect.at("name").text()} {suspect.at("score").float()} {scenes.counts_in(suspect)}"
  })
}

test "the carrier of a lot that has since been broken up ranks first" {
  with_server(() => {
    scratch_in_a_mixed_lot()
    expect suspects("")
      == ["BAD 1 3/2/0/1/2", "WASH 0 6/2/2/2/2", "ETCH 0 3/1/1/1/1", "POLISH 0 3/1/1/1/1"]

    reply = admin().get("/suspects?limit=1")
    expect reply.json_at("wafers")
      == `{"touched":6,"damaged":2,"clean":2,"uninspected":2,"implicated":2}`
    expect reply.int_at("suspect_count") == 4
    expect reply.json_at("suspects")
      == `[{"kind":"carrier","name":"BAD","score":1,`
        + `"wafers":{"touched":3,"damaged":2,"clean":0,"uninspected":1,"implicated":2}}]`
  })
}

test "a period has the handling at its start and not at its end, and any inspection counts" {
  with_server(() => {
    scratch_in_a_mixed_lot()
    expect suspects("from={hour(3)}&to={hour(5)}") == ["BAD 1 3/2/0/1/2"]
    expect suspects("from={hour(4)}") == ["WASH 0 6/2/2/2/2"]
    expect suspects("to={hour(1)}").is_empty()
    expect suspects("from=0000-01-01T00:00:00Z&to=9999-12-31T23:59:59Z") == suspects("")
    expect outcome(admin().get("/suspects?from={hour(3)}&to={hour(3)}")) == "400 bad_time to"
  })
}

test "a limit is from 1 to 10000" {
  scenes.with_two_lots(() => {
    for limit in [0, 10_001] {
      expect outcome(admin().get("/suspects?limit={limit}")) == "400 - limit"
    }

    expect admin().get("/suspects?limit=10000").status() == 200
  })
}

test "a suggested wafer is named with its present lot, until it's inspected or leaves" {
  with_server(() => {
    scratch_in_a_mixed_lot()
    expect move(7, "A", "HOLD", "a3") == "204"
    expect admin().get("/suspects").json_at("inspect_next")
      == `[{"wafer":"a3","lot":"HOLD","tests":{"kind":"station","name":"WASH"}}]`

    if each(true, false) {
      inspect(8, "clean", "a3")
    } else {
      expect depart(8, "HOLD", "a3") == "204"
    }

    expect admin().get("/suspects").json_at("inspect_next") == "[]"
  })
}

test "engineers who ask while a report comes in see all of it or none" {
  with_server(() => {
    scratch_in_a_mixed_lot()
    before = suspects("")
    answers = tasks.map_index(6, i => {
      if i == 3 { inspect(7, "scratched", "a3 b3") }
      suspects("")
    })

    after = suspects("")
    expect after != before and answers.all(each => each == before or each == after)
  })
}

// ## An inspection that comes before the suspects

fn names(prefix: Str, from: Int, to: Int) -> Text {
  List.filled_by(to - from, n => "{prefix}{from + n}").join(" ")
}

test "a routine early inspection doesn't put the station that every wafer passes first" {
  with_server(() => {
    expect arrive(8, "A", names("a", 0, 25)) == "204"
    expect arrive(8, "B", names("b", 0, 75)) == "204"
    for lot in ["A", "B"] { handle(9, lot, "station", "SCRIBE") }
    inspect(10, "clean", "{names("a", 0, 25)} {names("b", 0, 75)}")
    handle(11, "A", "carrier", "BAD")
    for lot in ["A", "B"] { handle(12, lot, "station", "PACK") }
    inspect(13, "scratched", "{names("a", 0, 4)} b0")
    inspect(13, "clean", names("b", 1, 11))
    expect suspects("") == ["BAD 0.8 25/4/0/21/4", "PACK 0 100/5/10/85/5"]
    expect suspects("limit=1") == ["BAD 0.8 25/4/0/21/4"]
    for query in ["", "limit=1"] {
      expect admin().get("/suspects?{query}").json_at("wafers")
        == `{"touched":100,"damaged":5,"clean":10,"uninspected":85,"implicated":5}`
    }

    // No suspect touches these, so their early results count.
    expect arrive(8, "C", names("c", 0, 10)) == "204"
    handle(9, "C", "station", "SCRIBE")
    inspect(10, "clean", names("c", 0, 10))
    expect admin().get("/suspects").json_at("wafers")
      == `{"touched":110,"damaged":5,"clean":20,"uninspected":85,"implicated":5}`
    expect suspects("") == ["BAD 0.8 25/4/0/21/4", "PACK 0.5 100/5/10/85/5"]
  })
}

// ## One morning's suspects, when wafers also meet them at other times

fn withdraw_polishing(at: Int, lot: Str) {
  path = "/handlings?lot={lot}&at={hour(at)}&kind=station&name=CMP-2"
  expect admin().delete(path).status() == 204
}

fn to_inspect_in(query: Str) -> List<Text> {
  scenes.suggested(json.parse(admin().get("/suspects?{query}").body))
}

test "a period's suggestions leave out a wafer that met the other suspect at any time" {
  with_server(() => {
    morning = "from={hour(8)}&to={hour(12)}"
    for index, lot in ["A", "B", "C", "D", "E"] { expect arrive(6, lot, "p{index + 1}") == "204" }

    // p2 meets the other suspect after the period.
    for lot in ["A", "B", "C"] { handle(9, lot, "carrier", "FOUP-7") }
    handle(9, "A", "station", "CMP-2", minute: 10)
    handle(13, "B", "station", "CMP-2")
    inspect(10, "scratched", "p1")
    expect suspects(morning) == ["FOUP-7 1 3/1/0/2/1", "CMP-2 1 1/1/0/0/1"]
    expect to_inspect_in(morning) == ["p3 in C tests FOUP-7"]
    expect to_inspect_in("{morning}&limit=1") == ["p3 in C tests FOUP-7"]

    // p4 meets it before the period, and is found clean in between.
    handle(7, "D", "carrier", "FOUP-7")
    inspect(7, "clean", "p4", minute: 30)
    handle(9, "D", "station", "CMP-2", minute: 30)
    expect suspects(morning) == ["FOUP-7 1 3/1/0/2/1", "CMP-2 1 2/1/0/1/1"]
    expect to_inspect_in(morning) == ["p3 in C tests FOUP-7"]

    // p3 meets it just as the period ends.
    handle(12, "C", "station", "CMP-2")
    expect suspects(morning) == ["FOUP-7 1 3/1/0/2/1", "CMP-2 1 2/1/0/1/1"]
    expect to_inspect_in(morning).is_empty()
    withdraw_polishing(12, "C")
    expect to_inspect_in(morning) == ["p3 in C tests FOUP-7"]

    // It handles the lot that p3 has left, and then the one that p3 has joined.
    expect move(14, "C", "F", "p3") == "204"
    for at in [14, 15] { handle(at, "C", "station", "CMP-2") }
    expect to_inspect_in(morning) == ["p3 in F tests FOUP-7"]
    handle(16, "F", "station", "CMP-2")
    expect to_inspect_in(morning).is_empty()
    withdraw_polishing(16, "F")

    // Neither its namesake nor the suspect that p3 tests rules p3 out.
    handle(16, "F", "carrier", "CMP-2")
    handle(17, "F", "carrier", "FOUP-7")
    expect to_inspect_in(morning) == ["p3 in F tests FOUP-7"]

    // The wafers that remain take turns.
    handle(11, "E", "station", "CMP-2")
    for query in [morning, "from={hour(8)}"] {
      expect to_inspect_in(query) == ["p3 in F tests FOUP-7", "p5 in E tests CMP-2"]
    }

    expect suspects("") == ["CMP-2 1 4/1/0/3/1", "FOUP-7 0 4/1/1/2/1"]
    expect to_inspect_in("") == ["p5 in E tests CMP-2", "p3 in F tests FOUP-7"]
  })
}

test "a period's ranking and its suggestions see the same reports" {
  with_server(() => {
    expect arrive(0, "A", "a") == "204" and arrive(0, "B", "b") == "204"
    expect arrive(0, "C", "c") == "204"
    for lot in ["A", "B"] { handle(1, lot, "carrier", "FOUP") }
    handle(2, "A", "station", "CMP")
    inspect(3, "scratched", "a")

    // One record is in the period and adds c. The other is outside it, and rules b out.
    report = [(2, "C"), (9, "B")].map(
      ((at, lot)) => scenes.handling_record(hour(at), lot, "station", "CMP")
    )
    turn = each(0..6)
    answers = tasks.map_index(6, i => {
      if i == turn {
        expect scenes.post_batch("handlings", report).status() == 200
      }

      to_inspect_in("to={hour(4)}")
    })

    expect answers[turn] == ["c in C tests CMP"]
    expect answers.all(each => each == ["b in B tests FOUP"] or each == ["c in C tests CMP"])
  })
}

test "whatever fails, an analysis gives the right answer or none, and later ones get their turns" {
  set_time_limit(5m)
  with_server(() => {
    expect arrive(0, "A", "a") == "204" and arrive(0, "B", "b") == "204"
    expect arrive(0, "C", "c") == "204"
    for lot in ["A", "B"] { handle(1, lot, "carrier", "FOUP") }
    for (at, lot) in [(2, "A"), (2, "C"), (9, "B")] { handle(at, lot, "station", "CMP") }
    inspect(3, "scratched", "a")
    path = "/suspects?to={hour(4)}"
    right = admin().get(path).body
    expect scenes.suggested(json.parse(right)) == ["c in C tests CMP"]

    replies = simulate(() => tasks.map_index(analyses.at_once, _ => admin().get(path)))
    for reply in replies {
      if reply.end is :status(status) and status < 500 { expect reply.body == right }
    }

    expect admin().get(path).body == right
  })
}

test "an analysis gives up after a minute in the queue, or after two in all" {
  set_time_limit(120s)
  with_server(() => {
    scratch_in_a_mixed_lot()

    // These leave a connection open for each turn, since a new one would give up much sooner.
    before = tasks.map_index(analyses.at_once, _ => suspects(""))[0]
    scenarios.set_peer("sql", :stall)
    ends = tasks.map_index(analyses.at_once + 1, _ => {
      began = Clock.monotonic()
      status = admin().with_timeout(5m).get("/suspects").status()
      (status, (Clock.monotonic() - began).seconds())
    })

    expect ends.sorted() == [(503, 60), (504, 120), (504, 120)]
    scenarios.set_peer("sql", :ok)
    expect suspects("") == before
  })
}
