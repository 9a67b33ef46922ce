import json
import keys { KeyChecks }
import tasks
import server/scenarios { Reply, anonymous }
import /src/scenes {
  admin, arrive, depart, handle, hour, inspect, june, move, outcome, with_server,
}

with scenarios
with Keys, KeyChecks = scenes.test_keys()

// Station CMP-2 has lot A on two days. Then a1 moves to B, and a4 leaves.
fn with_two_days(scene: fn()) {
  with_server(() => {
    expect arrive(june(1, 8), "A", "a1 a2 a3 a4") == "204"
    expect arrive(june(1, 8), "B", "b1 b2 b3") == "204"
    for day in [1, 2] { handle(june(day, 9), "A", "station", "CMP-2") }
    inspect(june(1, 10), "clean", "a1 a2")
    inspect(june(2, 9), "clean", "a3")
    inspect(june(2, 10), "scratched", "a2")
    expect move(june(2, 11), "A", "B", "a1") == "204"
    expect depart(june(2, 12), "A", "a4") == "204"
    scene()
  })
}

const path: Str = "/exposure?kind=station&name=CMP-2"

fn ask(period: Str = "") -> Reply { admin().get("{path}&{period}") }

// Each is shown with its touched, damaged, clean, uninspected and implicated counts.
fn days_in(reply: Reply) -> List<Text> {
  json.parse(reply.body)
    .at("days")
    .items()
    .map(day => { "{day.at("day").text()} {scenes.counts_in(day)}" })
}

test "a clean result doesn't clear a wafer that the station had again" {
  with_two_days(() => {
    expect ask().body
      == `{"wafers":{"touched":4,"damaged":1,"cleared":1,"at_risk":2},`
        + `"hold":[{"lot":"B","size":4,"wafers":["a1"]}],`
        + `"recall":[{"lot":"A","left":"2026-06-02T12:00:00.000Z","wafers":["a4"]}],`
        + `"damaged":[{"wafer":"a2","lot":"A","found":"2026-06-02T10:00:00.000Z","implicated":true}],`
        + `"days":[{"day":"2026-06-01T00:00:00.000Z",`
        + `"wafers":{"touched":4,"damaged":1,"clean":2,"uninspected":1,"implicated":0}},`
        + `{"day":"2026-06-02T00:00:00.000Z",`
        + `"wafers":{"touched":4,"damaged":1,"clean":1,"uninspected":2,"implicated":1}}]}`
    expect admin().get("/suspects").int_at("suspects.0.wafers.clean") == 2
  })
}

test "equipment that isn't ranked in a period is still answered for" {
  with_two_days(() => {
    expect admin().get("/suspects?to={hour(june(2, 9))}").int_at("suspect_count") == 0
    reply = ask("to={hour(june(2, 9))}")
    expect reply.json_at("wafers") == `{"touched":4,"damaged":1,"cleared":2,"at_risk":1}`
    expect reply.json_at("hold") == "[]" and reply.json_at("recall") == ask().json_at("recall")
    expect days_in(reply) == ["{hour(june(1, 0))} 4/1/2/1/0"]
    expect reply.json_at("damaged.0.implicated") == "false"
  })
}

test "a wafer that has come back is held, and withdrawn reports don't count" {
  with_two_days(() => {
    before = ask().body
    expect arrive(june(3, 8), "R", "a4") == "204"
    expect ask().json_at("recall") == "[]"
    expect ask().json_at("hold")
      == `[{"lot":"B","size":4,"wafers":["a1"]},{"lot":"R","size":1,"wafers":["a4"]}]`

    expect admin().delete("/moves?wafer=a4&at={hour(june(3, 8))}&to=R").status() == 204
    expect ask().body == before

    expect admin().delete("/inspections?wafer=a3&at={hour(june(2, 9))}&result=clean").status()
      == 204
    reply = ask()
    expect reply.json_at("wafers") == `{"touched":4,"damaged":1,"cleared":0,"at_risk":3}`
    expect reply.json_at("hold")
      == `[{"lot":"A","size":2,"wafers":["a3"]},{"lot":"B","size":4,"wafers":["a1"]}]`
    expect days_in(reply) == ["{hour(june(1, 0))} 4/1/1/2/0", "{hour(june(2, 0))} 4/1/0/3/1"]
  })
}

test "a wafer that left twice is recalled by its latest departure, even if it stayed no time" {
  with_two_days(() => {
    expect arrive(june(3, 8), "R", "a4") == "204"
    expect depart(june(3, 8), "R", "a4") == "204"
    expect ask().json_at("recall")
      == `[{"lot":"R","left":"2026-06-03T08:00:00.000Z","wafers":["a4"]}]`
  })
}

fn names_in(list: Str) -> List<Text> {
  json.parse(ask().body).at(list).items().map(entry => {
    entry.at("wafers").items().map(name => name.text()).join(" ")
  })
}

test "names and lots are in order of their bytes, and departures in order of time first" {
  with_server(() => {
    for lot in ["b", "É", "C"] {
      wafers = ["w2", "é", "w10", "Z", "x", "y"].map(name => name + lot)
      expect arrive(june(1, 8), lot, wafers.join(" ")) == "204"
      handle(june(1, 9), lot, "station", "CMP-2")
      expect depart(june(1, 11), lot, "y{lot} x{lot}") == "204"
    }

    expect arrive(june(1, 8), "z", "first") == "204"
    handle(june(1, 9), "z", "station", "CMP-2")
    expect depart(june(1, 10), "z", "first") == "204"
    expect names_in("hold") == ["ZC w10C w2C éC", "Zb w10b w2b éb", "ZÉ w10É w2É éÉ"]
    expect names_in("recall") == ["first", "xC yC", "xb yb", "xÉ yÉ"]
  })
}

test "wafers that have left still count, and a damaged one keeps its first scratch" {
  with_two_days(() => {
    before = ask()
    expect depart(june(3, 7), "B", "a1") == "204"
    expect depart(june(3, 8), "A", "a2") == "204"
    inspect(june(3, 9), "scratched", "a2")
    reply = ask()
    expect reply.json_at("wafers") == before.json_at("wafers") and days_in(reply) == days_in(before)
    expect reply.json_at("hold") == "[]"
    expect reply.json_at("recall")
      == `[{"lot":"A","left":"2026-06-02T12:00:00.000Z","wafers":["a4"]},`
        + `{"lot":"B","left":"2026-06-03T07:00:00.000Z","wafers":["a1"]}]`
    expect reply.json_at("damaged")
      == `[{"wafer":"a2","departure":{"lot":"A","left":"2026-06-03T08:00:00.000Z"},`
        + `"found":"2026-06-02T10:00:00.000Z","implicated":true}]`
  })
}

test "a shipped wafer that's found scratched keeps its departure, until it comes back" {
  scenes.with_two_lots(() => {
    expect depart(june(1, 12), "A", "a1") == "204"
    inspect(june(1, 13), "scratched", "a1 a2")
    of_s = "/exposure?kind=station&name=S"
    reply = admin().get(of_s)
    expect reply.json_at("hold") == "[]" and reply.json_at("recall") == "[]"
    expect reply.json_at("damaged")
      == `[{"wafer":"a1","departure":{"lot":"A","left":"2026-06-01T12:00:00.000Z"},`
        + `"found":"2026-06-01T13:00:00.000Z","implicated":true},`
        + `{"wafer":"a2","lot":"A","found":"2026-06-01T13:00:00.000Z","implicated":true}]`

    expect arrive(june(1, 14), "R", "a1") == "204"
    expect admin().get(of_s).json_at("damaged.0")
      == `{"wafer":"a1","lot":"R","found":"2026-06-01T13:00:00.000Z","implicated":true}`

    expect depart(june(1, 15), "R", "a1") == "204"
    expect admin().get(of_s).json_at("damaged.0.departure")
      == `{"lot":"R","left":"2026-06-01T15:00:00.000Z"}`
  })
}

test "handling at the moment of a move touches the wafer that joins, and not the one that leaves" {
  with_two_days(() => {
    handle(june(2, 11), "B", "station", "CMP-2")
    handle(june(2, 12), "A", "station", "CMP-2")
    reply = ask("from={hour(june(2, 11))}")
    expect reply.json_at("wafers") == `{"touched":6,"damaged":1,"cleared":0,"at_risk":5}`
    expect reply.json_at("hold")
      == `[{"lot":"A","size":2,"wafers":["a3"]},{"lot":"B","size":4,"wafers":["a1","b1","b2","b3"]}]`
    expect reply.json_at("recall") == "[]"
    expect days_in(reply) == ["{hour(june(2, 0))} 6/1/0/5/0"]
    expect reply.json_at("damaged.0.implicated") == "false"
  })
}

test "a day runs from midnight UTC to a microsecond before the next, within the period" {
  with_server(() => {
    expect arrive(scenes.hour_of("1970-01-01T00:00:00.000Z"), "A", "w") == "204"
    for at in ["2026-06-01T23:59:59.999999Z", "2026-06-03T01:00:00+02:00", "1970-01-01T00:00:00Z"] {
      record = scenes.handling_record(at, "A", "station", "CMP-2")
      expect scenes.post_batch("handlings", [record]).status() == 200
    }

    handle(june(2, 0), "A", "station", "CMP-2")
    inspect(june(2, 0), "clean", "w")
    expect days_in(ask()) == [
      "1970-01-01T00:00:00.000Z 1/0/1/0/0",
      "{hour(june(1, 0))} 1/0/1/0/0",
      "{hour(june(2, 0))} 1/0/1/0/0",
    ]
    expect days_in(ask("from={hour(june(2, 1))}")) == ["{hour(june(2, 0))} 1/0/0/1/0"]
    expect ask("from=0000-01-01T00:00:00Z&to=9999-12-31T23:59:59Z").body == ask().body
  })
}

test "unknown equipment and bad questions are refused" {
  with_two_days(() => {
    for query in ["kind=carrier&name=CMP-2", "kind=station&name=cmp-2"] {
      expect admin().get("/exposure?{query}").status() == 404
    }

    for query in ["kind=robot&name=CMP-2", "name=CMP-2", "kind=station", "kind=station&name="] {
      expect admin().get("/exposure?{query}").status() == 400
    }

    for name in ["CMP-2%20", "CMP%002", "x".repeat(101)] {
      expect admin().get("/exposure?kind=station&name={name}").status() == 400
    }

    expect ask("from=June").status() == 400
    for to in [june(2, 9), june(1, 9)] {
      expect outcome(ask("from={hour(june(2, 9))}&to={hour(to)}")) == "400 bad_time to"
    }
  })
}

test "equipment that touched nothing gets zeros, for as long as it has any record" {
  with_two_days(() => {
    nothing = `{"wafers":{"touched":0,"damaged":0,"cleared":0,"at_risk":0},`
      + `"hold":[],"recall":[],"damaged":[],"days":[]}`
    expect ask("from={hour(june(5, 0))}").body == nothing

    handle(june(1, 7), "A", "station", "CMP-2")  // The lot was still empty.
    withdrawal = "/handlings?lot=A&kind=station&name=CMP-2"
    for day in [1, 2] {
      expect admin().delete("{withdrawal}&at={hour(june(day, 9))}").status() == 204
    }

    expect ask().body == nothing
    expect admin().delete("{withdrawal}&at={hour(june(1, 7))}").status() == 204
    expect ask().status() == 404
  })
}

test "every role may ask, and a stranger can't" {
  with_two_days(() => {
    for role in ["engineer", "recorder"] {
      expect scenes.add_account(role, role).get(path).body == ask().body
    }

    expect anonymous().get(path).status() == 401
  })
}

test "a hold list and its lots' sizes see the same reports" {
  with_two_days(() => {
    before = ask().body
    turn = each(0..6)
    answers = tasks.map_index(6, i => {
      if i == turn { expect depart(june(3, 8), "B", "a1 b1 b2 b3") == "204" }
      ask().body
    })

    after = ask().body
    expect after != before and answers[turn] == after
    expect answers.all(each => each == before or each == after)
  })
}

test "whatever fails, an exposure is complete or refused, and later ones get their turns" {
  set_time_limit(5m)
  with_two_days(() => {
    right = ask().body
    for reply in simulate(() => tasks.map_index(analyses.at_once, _ => ask())) {
      if reply.end is :status(status) and status < 500 { expect reply.body == right }
    }

    expect ask().body == right
  })
}

test "an exposure takes turns with rankings, and has their time limits" {
  set_time_limit(120s)
  with_two_days(() => {
    // These leave a connection open for each turn, since a new one would give up much sooner.
    before = tasks.map_index(analyses.at_once, _ => ask().body)[0]
    scenarios.set_peer("sql", :stall)
    (running, waiting) = each((path, "/suspects"), ("/suspects", path))
    ends = tasks.map_index(analyses.at_once + 1, i => {
      if i == analyses.at_once { scenarios.wait(1s) }
      began = Clock.monotonic()
      reply = admin().with_timeout(5m).get(if i < analyses.at_once { running } else { waiting })
      (reply.status(), (Clock.monotonic() - began).seconds())
    })

    expect ends == [(504, 120), (504, 120), (503, 60)]
    scenarios.set_peer("sql", :ok)
    expect ask().body == before
  })
}
