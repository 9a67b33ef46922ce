import keys { KeyChecks }
import tasks
import server/scenarios { Reply, anonymous }
import /src/scenes { admin, outcome, with_server }

with scenarios
with Keys, KeyChecks = scenes.test_keys()

fn june(day: Int, hour: Int) -> Text { "2026-06-{day.zero_pad(2)}T{hour.zero_pad(2)}:00:00.000Z" }

fn arrived(at: Str, lot: Str, wafers: Str) {
  expect admin().post("/arrivals", scenes.lot_report(at, lot, wafers)).status() == 204
}

fn departed(at: Str, lot: Str, wafers: Str) {
  expect admin().post("/departures", scenes.lot_report(at, lot, wafers)).status() == 204
}

fn polished(at: Str, lot: Str) {
  record = scenes.handling_record(at, lot, "station", "CMP-2")
  expect scenes.post_batch("handlings", [record]).status() == 200
}

fn inspected(at: Str, result: Str, wafers: Str) {
  report = wafers.words().map(wafer => scenes.inspection_record(at, wafer, result))
  expect scenes.post_batch("inspections", report).status() == 200
}

// Station CMP-2 has lot A on two days. Then a1 moves to B, and a4 leaves.
fn with_two_days(scene: fn()) {
  with_server(() => {
    arrived(june(1, 8), "A", "a1 a2 a3 a4")
    arrived(june(1, 8), "B", "b1 b2 b3")
    for day in [1, 2] { polished(june(day, 9), "A") }
    inspected(june(1, 10), "clean", "a1 a2")
    inspected(june(2, 9), "clean", "a3")
    inspected(june(2, 10), "scratched", "a2")
    split = `{"at":"2026-06-02T11:00:00Z","from":"A","to":"B","wafers":["a1"]}`
    expect admin().post("/moves", split).status() == 204
    departed(june(2, 12), "A", "a4")
    scene()
  })
}

const path: Str = "/exposure?kind=station&name=CMP-2"

fn ask(period: Str = "") -> Reply { admin().get("{path}&{period}") }

// Each is shown with its touched, damaged, clean, uninspected and implicated counts.
fn days_in(reply: Reply) -> List<Text> {
  json.parse(reply.body).at("days").items().map(day => {
    names = ["touched", "damaged", "clean", "uninspected", "implicated"]
    "{day.at("day").text()} {names.map(name => "{day.at("wafers").at(name).int()}").join("/")}"
  })
}

test "a clean result doesn't clear a wafer that the station had again" {
  with_two_days(() => {
    expect ask().body
      == `{"wafers":{"touched":4,"damaged":1,"cleared":1,"at_risk":2},`
        + `"hold":[{"lot":"B","size":4,"wafers":["a1"]}],`
        + `"recall":[{"lot":"A","left":"2026-06-02T12:00:00.000Z","wafers":["a4"]}],`
        + `"damaged":[{"wafer":"a2","lot":"A","found":"2026-06-02T10:00:00.000Z","implicated":true}],`
        + `"days":[{"day":"2026-06-01T00:00:00.000Z",`
        + `"wafers":{"touched":4,"damaged":1,"clean":2,"uninspected":1,"implicated":0}},`
        + `{"day":"2026-06-02T00:00:00.000Z",`
        + `"wafers":{"touched":4,"damaged":1,"clean":1,"uninspected":2,"implicated":1}}]}`
    expect admin().get("/suspects").int_at("suspects.0.wafers.clean") == 2
  })
}

test "equipment that isn't ranked in a period is still answered for" {
  with_two_days(() => {
    expect admin().get("/suspects?to={june(2, 9)}").int_at("suspect_count") == 0
    reply = ask("to={june(2, 9)}")
    expect reply.json_at("wafers") == `{"touched":4,"damaged":1,"cleared":2,"at_risk":1}`
    expect reply.json_at("hold") == "[]" and reply.json_at("recall") == ask().json_at("recall")
    expect days_in(reply) == ["{june(1, 0)} 4/1/2/1/0"]
    expect reply.json_at("damaged.0.implicated") == "false"
  })
}

test "a wafer that has come back is held, and withdrawn reports don't count" {
  with_two_days(() => {
    before = ask().body
    arrived(june(3, 8), "R", "a4")
    expect ask().json_at("recall") == "[]"
    expect ask().json_at("hold")
      == `[{"lot":"B","size":4,"wafers":["a1"]},{"lot":"R","size":1,"wafers":["a4"]}]`

    expect admin().delete("/moves?wafer=a4&at={june(3, 8)}&to=R").status() == 204
    expect ask().body == before

    expect admin().delete("/inspections?wafer=a3&at={june(2, 9)}&result=clean").status() == 204
    reply = ask()
    expect reply.json_at("wafers") == `{"touched":4,"damaged":1,"cleared":0,"at_risk":3}`
    expect reply.json_at("hold")
      == `[{"lot":"A","size":2,"wafers":["a3"]},{"lot":"B","size":4,"wafers":["a1"]}]`
    expect days_in(reply) == ["{june(1, 0)} 4/1/1/2/0", "{june(2, 0)} 4/1/0/3/1"]
  })
}

test "a wafer that left twice is recalled by its latest departure, even if it stayed no time" {
  with_two_days(() => {
    arrived(june(3, 8), "R", "a4")
    departed(june(3, 8), "R", "a4")
    expect ask().json_at("recall")
      == `[{"lot":"R","left":"2026-06-03T08:00:00.000Z","wafers":["a4"]}]`
  })
}

fn names_in(list: Str) -> List<Text> {
  json.parse(ask().body).at(list).items().map(entry => {
    entry.at("wafers").items().map(name => name.text()).join(" ")
  })
}

test "names and lots are in order of their bytes, and departures in order of time first" {
  with_server(() => {
    for lot in ["b", "É", "C"] {
      arrived(june(1, 8), lot, ["w2", "é", "w10", "Z", "x", "y"].map(name => name + lot).join(" "))
      polished(june(1, 9), lot)
      departed(june(1, 11), lot, "y{lot} x{lot}")
    }

    arrived(june(1, 8), "z", "first")
    polished(june(1, 9), "z")
    departed(june(1, 10), "z", "first")
    expect names_in("hold") == ["ZC w10C w2C éC", "Zb w10b w2b éb", "ZÉ w10É w2É éÉ"]
    expect names_in("recall") == ["first", "xC yC", "xb yb", "xÉ yÉ"]
  })
}

test "wafers that have left still count, and a damaged one keeps its first scratch" {
  with_two_days(() => {
    before = ask()
    departed(june(3, 7), "B", "a1")
    departed(june(3, 8), "A", "a2")
    inspected(june(3, 9), "scratched", "a2")
    reply = ask()
    expect reply.json_at("wafers") == before.json_at("wafers") and days_in(reply) == days_in(before)
    expect reply.json_at("hold") == "[]"
    expect reply.json_at("recall")
      == `[{"lot":"A","left":"2026-06-02T12:00:00.000Z","wafers":["a4"]},`
        + `{"lot":"B","left":"2026-06-03T07:00:00.000Z","wafers":["a1"]}]`
    expect reply.json_at("damaged")
      == `[{"wafer":"a2","departure":{"lot":"A","left":"2026-06-03T08:00:00.000Z"},`
        + `"found":"2026-06-02T10:00:00.000Z","implicated":true}]`
  })
}

test "a shipped wafer that's found scratched keeps its departure, until it comes back" {
  scenes.with_two_lots(() => {
    departed(june(1, 12), "A", "a1")
    inspected(june(1, 13), "scratched", "a1 a2")
    of_s = "/exposure?kind=station&name=S"
    reply = admin().get(of_s)
    expect reply.json_at("hold") == "[]" and reply.json_at("recall") == "[]"
    expect reply.json_at("damaged")
      == `[{"wafer":"a1","departure":{"lot":"A","left":"2026-06-01T12:00:00.000Z"},`
        + `"found":"2026-06-01T13:00:00.000Z","implicated":true},`
        + `{"wafer":"a2","lot":"A","found":"2026-06-01T13:00:00.000Z","implicated":true}]`

    arrived(june(1, 14), "R", "a1")
    expect admin().get(of_s).json_at("damaged.0")
      == `{"wafer":"a1","lot":"R","found":"2026-06-01T13:00:00.000Z","implicated":true}`

    departed(june(1, 15), "R", "a1")
    expect admin().get(of_s).json_at("damaged.0.departure")
      == `{"lot":"R","left":"2026-06-01T15:00:00.000Z"}`
  })
}

test "handling at the moment of a move touches the wafer that joins, and not the one that leaves" {
  with_two_days(() => {
    polished(june(2, 11), "B")
    polished(june(2, 12), "A")
    reply = ask("from={june(2, 11)}")
    expect reply.json_at("wafers") == `{"touched":6,"damaged":1,"cleared":0,"at_risk":5}`
    expect reply.json_at("hold")
      == `[{"lot":"A","size":2,"wafers":["a3"]},{"lot":"B","size":4,"wafers":["a1","b1","b2","b3"]}]`
    expect reply.json_at("recall") == "[]"
    expect days_in(reply) == ["{june(2, 0)} 6/1/0/5/0"]
    expect reply.json_at("damaged.0.implicated") == "false"
  })
}

test "a day runs from midnight UTC to a microsecond before the next, within the period" {
  with_server(() => {
    arrived("1970-01-01T00:00:00Z", "A", "w")
    for at in ["2026-06-01T23:59:59.999999Z", "2026-06-03T01:00:00+02:00", "1970-01-01T00:00:00Z"] {
      polished(at, "A")
    }

    polished(june(2, 0), "A")
    inspected(june(2, 0), "clean", "w")
    expect days_in(ask())
      == ["1970-01-01T00:00:00.000Z 1/0/1/0/0", "{june(1, 0)} 1/0/1/0/0", "{june(2, 0)} 1/0/1/0/0"]
    expect days_in(ask("from={june(2, 1)}")) == ["{june(2, 0)} 1/0/0/1/0"]
    expect ask("from=0000-01-01T00:00:00Z&to=9999-12-31T23:59:59Z").body == ask().body
  })
}

test "unknown equipment and bad questions are refused" {
  with_two_days(() => {
    for query in ["kind=carrier&name=CMP-2", "kind=station&name=cmp-2"] {
      expect admin().get("/exposure?{query}").status() == 404
    }

    for query in ["kind=robot&name=CMP-2", "name=CMP-2", "kind=station", "kind=station&name="] {
      expect admin().get("/exposure?{query}").status() == 400
    }

    for name in ["CMP-2%20", "CMP%002", "x".repeat(101)] {
      expect admin().get("/exposure?kind=station&name={name}").status() == 400
    }

    expect ask("from=June").status() == 400
    for to in [june(2, 9), june(1, 9)] {
      expect outcome(ask("from={june(2, 9)}&to={to}")) == "400 bad_time to"
    }
  })
}

test "equipment that touched nothing gets zeros, for as long as it has any record" {
  with_two_days(() => {
    nothing = `{"wafers":{"touched":0,"damaged":0,"cleared":0,"at_risk":0},`
      + `"hold":[],"recall":[],"damaged":[],"days":[]}`
    expect ask("from={june(5, 0)}").body == nothing

    polished(june(1, 7), "A")  // The lot was still empty.
    withdrawal = "/handlings?lot=A&kind=station&name=CMP-2"
    for day in [1, 2] {
      expect admin().delete("{withdrawal}&at={june(day, 9)}").status() == 204
    }

    expect ask().body == nothing
    expect admin().delete("{withdrawal}&at={june(1, 7)}").status() == 204
    expect ask().status() == 404
  })
}

test "every role may ask, and a stranger can't" {
  with_two_days(() => {
    for role in ["engineer", "recorder"] {
      expect scenes.add_account(role, role).get(path).body == ask().body
    }

    expect anonymous().get(path).status() == 401
  })
}

test "a hold list and its lots' sizes see the same reports" {
  with_two_days(() => {
    before = ask().body
    turn = each(0..6)
    answers = tasks.map_index(6, i => {
      if i == turn { departed(june(3, 8), "B", "a1 b1 b2 b3") }
      ask().body
    })

    after = ask().body
    expect after != before and answers[turn] == after
    expect answers.all(each => each == before or each == after)
  })
}

test "whatever fails, an exposure is complete or refused, and later ones get their turns" {
  set_time_limit(5m)
  with_two_days(() => {
    right = ask().body
    for reply in simulate(() => tasks.map_index(analyses.at_once, _ => ask())) {
      if reply.end is :status(status) and status < 500 { expect reply.body == right }
    }

    expect ask().body == right
  })
}

test "an exposure takes turns with rankings, and has their time limits" {
  set_time_limit(120s)
  with_two_days(() => {
    // These leave a connection open for each turn, since a new one would give up much sooner.
    before = tasks.map_index(analyses.at_once, _ => ask().body)[0]
    scenarios.set_peer("sql", :stall)
    (running, waiting) = each((path, "/suspects"), ("/suspects", path))
    ends = tasks.map_index(analyses.at_once + 1, i => {
      if i == analyses.at_once { scenarios.wait(1s) }
      began = Clock.monotonic()
      reply = admin().with_timeout(5m).get(if i < analyses.at_once { running } else { waiting })
      (reply.status(), (Clock.monotonic() - began).seconds())
    })

    expect ends == [(504, 120), (504, 120), (503, 60)]
    scenarios.set_peer("sql", :ok)
    expect ask().body == before
  })
}
