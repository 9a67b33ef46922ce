import keys { KeyChecks }
import tasks
import server/scenarios { Reply }
import /src/scenes {
  admin, arrive, handle, handling_record, hour, journey_of, move, outcome, row_count, with_server,
  with_two_lots,
}

with scenarios
with Keys, KeyChecks = scenes.test_keys()

fn post(records: [Text]) -> Reply { scenes.post_batch("handlings", records) }

test "a record that's sent again is only kept once" {
  with_server(() => {
    expect arrive(1, "A", "w1") == "204"
    carrier = handling_record(hour(2), "A", "carrier", "X")
    station = handling_record(hour(2), "A", "station", "X")
    expect post([carrier, carrier]).body == `{"added":1,"repeated":1}`
    expect post([station, carrier]).body == `{"added":1,"repeated":1}`

    in_another_zone = handling_record("2026-06-01T04:00:00+02:00", "A", "carrier", "X")
    expect post([in_another_zone]).body == `{"added":0,"repeated":1}`
  })
}

test "one bad record refuses its whole batch" {
  with_server(() => {
    expect arrive(1, "A", "w1") == "204"
    good = handling_record(hour(2), "A", "carrier", "X")
    misspelled = handling_record(hour(2), "a", "carrier", "X")
    expect outcome(post([good, misspelled])) == "409 unknown_lot handlings[1].lot"
    future = handling_record("2072-02-28T04:00:00Z", "A", "carrier", "X")
    expect outcome(post([good, future])) == "400 bad_time handlings[1].at"
    robot = handling_record(hour(2), "A", "robot", "X")
    expect outcome(post([good, robot])) == "400 - handlings[1].kind"
    expect row_count("handling") == 0
  })
}

test "senders of the same records at once add each of them once" {
  with_server(() => {
    expect arrive(1, "A", "w1") == "204"
    records = ["X", "Y", "Z"].map(name => handling_record(hour(2), "A", "station", name))
    added = tasks.map_index(3, i => post([records[i], records[(i + 1) % 3]]).int_at("added"))
    expect added.sum() == 3 and row_count("handling") == 3
  })
}

test "a mistaken record can be withdrawn, and only that one goes" {
  with_server(() => {
    expect arrive(1, "A", "w1") == "204" and arrive(1, "B", "w2") == "204"
    for (at, lot, kind, name) in [
      (2, "A", "carrier", "X"),
      (2, "A", "carrier", "Y"),
      (2, "A", "station", "X"),
      (3, "A", "carrier", "X"),
      (2, "B", "carrier", "X"),
    ] {
      handle(at, lot, kind, name)
    }

    path = "/handlings?lot=A&at={hour(2)}&kind=carrier&name=X"
    expect admin().delete(path).status() == 204 and admin().delete(path).status() == 404
    expect journey_of("w1") == "Y X X" and journey_of("w2") == "X"
  })
}

test "a carrier only has a wafer that joins its lot once it's recorded again" {
  with_two_lots(() => {
    path = "/exposure?kind=carrier&name=C"
    handle(9, "A", "carrier", "C")
    expect move(10, "B", "A", "b1") == "204"
    expect admin().get(path).json_at("hold") == `[{"lot":"A","size":3,"wafers":["a1","a2"]}]`

    handle(10, "A", "carrier", "C")
    expect admin().get(path).json_at("hold") == `[{"lot":"A","size":3,"wafers":["a1","a2","b1"]}]`
  })
}

test "a batch of over 10000 records is refused whole" {
  with_two_lots(() => {
    records = List.filled_by(10_001, n => handling_record(hour(9), "B", "station", "T{n}"))
    expect outcome(post(records)) == "400 - handlings"
    expect admin().get("/exposure?kind=station&name=T0").status() == 404
  })
}
