import keys { KeyChecks }
import server/scenarios { Reply }
import /src/scenes {
  admin, arrive, handle, hour, inspect, inspection_record, outcome, row_count, with_server,
  with_two_lots,
}

with scenarios
with Keys, KeyChecks = scenes.test_keys()

fn post(records: [Text]) -> Reply { scenes.post_batch("inspections", records) }

test "an inspection that's sent again is only kept once, and one that disagrees is kept too" {
  with_server(() => {
    expect arrive(1, "A", "w1") == "204"
    clean = inspection_record(hour(2), "w1", "clean")
    expect post([clean]).body == `{"added":1,"repeated":0}`
    expect post([clean, inspection_record(hour(2), "w1", "scratched")]).body
      == `{"added":1,"repeated":1}`
    expect post([]).body == `{"added":0,"repeated":0}`
  })
}

test "one bad inspection refuses its whole batch" {
  with_server(() => {
    expect arrive(1, "A", "w1") == "204"
    good = inspection_record(hour(2), "w1", "scratched")
    stranger = inspection_record(hour(2), "w2", "clean")
    expect outcome(post([good, stranger])) == "409 unknown_wafer inspections[1].wafer"
    future = inspection_record("2072-02-28T04:00:00Z", "w1", "clean")
    expect outcome(post([good, future])) == "400 bad_time inspections[1].at"
    expect row_count("inspection") == 0
  })
}

test "a false alarm can be withdrawn, and only that report goes" {
  with_server(() => {
    expect arrive(1, "A", "w1 w2") == "204"
    handle(1, "A", "station", "X")
    inspect(2, "scratched", "w1 w2")
    inspect(2, "clean", "w1")
    inspect(3, "scratched", "w2")
    for wafer in ["w1", "w2"] {
      path = "/inspections?wafer={wafer}&at={hour(2)}&result=scratched"
      expect admin().delete(path).status() == 204 and admin().delete(path).status() == 404
    }

    reply = admin().get("/suspects")
    expect reply.int_at("wafers.clean") == 1 and reply.int_at("wafers.damaged") == 1
  })
}

test "a scratch that's dated before its wafer arrived is damage, and implicates nothing" {
  with_two_lots(() => {
    inspect(7, "scratched", "a1")
    reply = admin().get("/suspects")
    expect reply.json_at("wafers")
      == `{"touched":2,"damaged":1,"clean":0,"uninspected":1,"implicated":0}`
    expect reply.json_at("suspects") == "[]"
    expect admin().get("/exposure?kind=station&name=S").json_at("damaged")
      == `[{"wafer":"a1","lot":"A","found":"2026-06-01T07:00:00.000Z","implicated":false}]`
  })
}

test "a scratch outlasts the withdrawal of its wafer's arrival, and counts once that's back" {
  with_two_lots(() => {
    inspect(10, "scratched", "a1")
    expect admin().delete("/moves?wafer=a1&at={hour(8)}&to=A").status() == 204
    expect admin().get("/journey?wafer=a1").status() == 404
    without = admin().get("/suspects")
    expect without.json_at("wafers")
      == `{"touched":1,"damaged":0,"clean":0,"uninspected":1,"implicated":0}`
    expect without.json_at("suspects") == "[]"

    expect arrive(8, "A", "a1") == "204"
    again = admin().get("/suspects")
    expect again.json_at("wafers")
      == `{"touched":2,"damaged":1,"clean":0,"uninspected":1,"implicated":1}`
    expect again.int_at("suspects.size") == 1 and again.text_at("suspects.0.name") == "S"
    expect again.json_at("suspects.0.score") == "1"
  })
}
