import keys { KeyChecks }
import server/scenarios { kill, start }
import /src/scenes { admin, arrive, depart, handle, inspect, journey_of, move, with_server }

with scenarios
with Keys, KeyChecks = scenes.test_keys()

test "a wafer inherits a lot's handling only while it belongs to the lot" {
  with_server(() => {
    expect arrive(1, "A", "a1 a2") == "204" and arrive(1, "B", "b1") == "204"
    expect move(3, "A", "A.1", "a2") == "204" and move(5, "A.1", "B", "a2") == "204"
    expect depart(7, "B", "b1") == "204"

    // These come newest first, and some at the very moment of a move.
    for at in reverse 0..=8 {
      for lot in ["A", "A.1", "B"] { handle(at, lot, "station", "{lot}@{at}") }
    }

    expect journey_of("a1") == "A@1 A@2 A@3 A@4 A@5 A@6 A@7 A@8"
    expect journey_of("a2") == "A@1 A@2 A.1@3 A.1@4 B@5 B@6 B@7 B@8"
    expect journey_of("b1") == "B@1 B@2 B@3 B@4 B@5 B@6"
  })
}

test "a wafer that rejoins its lot misses what happened while it was away" {
  with_server(() => {
    expect arrive(1, "A", "w1 w2") == "204"
    for at in 1..=5 { handle(at, "A", "carrier", "C{at}") }
    expect move(2, "A", "rework", "w1") == "204" and move(4, "rework", "A", "w1") == "204"
    expect journey_of("w1") == "C1 C4 C5"
  })
}

test "a journey shows stays, handling and inspections, and outlasts a kill" {
  with_server(() => {
    expect arrive(1, "A", "A/01") == "204" and move(3, "A", "B", "A/01") == "204"
    handle(2, "A", "carrier", "C")
    inspect(4, "scratched", "A/01")
    kill()
    start([])
    expect admin().get("/journey?wafer=A/01").body
      == `{"wafer":"A/01","stays":[`
        + `{"lot":"A","since":"2026-06-01T01:00:00.000Z","until":"2026-06-01T03:00:00.000Z"},`
        + `{"lot":"B","since":"2026-06-01T03:00:00.000Z"}],`
        + `"handlings":[{"lot":"A","at":"2026-06-01T02:00:00.000Z","kind":"carrier","name":"C"}],`
        + `"inspections":[{"at":"2026-06-01T04:00:00.000Z","result":"scratched"}]}`
    expect admin().get("/journey?wafer=A/02").status() == 404
  })
}
