import keys { KeyChecks }
import random
import sql
import tasks
import server/scenarios { Reply }
import server/test_db
import /src/database
import /src/days
import /src/main
import /src/scenes {
  admin, arrive, depart, handle, hour, journey_of, lot_report, move, outcome, row_count, take_lot,
  with_server, with_two_lots,
}

with scenarios
with Keys, KeyChecks = scenes.test_keys()
with db.Pool = db.new_pool(), db.Db = test_db.of_scene()

test "a wafer arrives in one lot, and a refused arrival saves nothing" {
  with_server(() => {
    expect arrive(1, "A", "w1 w2") == "204"
    expect arrive(2, "B", "w3 w2") == "409 already_in_a_lot wafers[1]"
    expect arrive(2, "B", "w3") == "204"
  })
}

test "an arrival needs distinct wafers, tidy names and a time that has come" {
  with_server(() => {
    expect arrive(1, "A", "") == "400 - wafers"
    expect arrive(1, "A", "w1 w1") == "400 - wafers"
    for lot in ["", "A ", "A\nB", "A".repeat(101)] { expect arrive(1, lot, "w1") == "400 - lot" }
    for at in ["2027-03-01T09:10:00Z", "0000-01-01T00:00:00Z"] {
      expect outcome(admin().post("/arrivals", lot_report(at, "A", "w1"))) == "400 bad_time at"
    }

    expect outcome(admin().post("/arrivals", lot_report("2027-03-01T09:04:00Z", "A", "w1")))
      == "204"
  })
}

test "an arrival of over 1000 wafers is refused" {
  with_two_lots(() => {
    expect arrive(8, "C", List.filled_by(1001, n => "w{n}").join(" ")) == "400 - wafers"
  })
}

test "a wafer only leaves the lot that it's in, and not before it joined" {
  with_server(() => {
    expect arrive(1, "A", "w1 w2 w3") == "204"
    expect move(3, "A", "A.1", "w2 w3") == "204"
    expect move(4, "A", "B", "w1 w2") == "409 not_in_that_lot wafers[1]"
    expect move(4, "A", "B", "stranger") == "409 not_in_that_lot wafers[0]"
    expect move(2, "A.1", "B", "w2") == "409 moved_later wafers[0]"
    expect move(4, "A", "A", "w1") == "400 same_lot to"
    expect move(3, "A.1", "A", "w3") == "204"
    expect depart(5, "A", "w1 w2") == "409 not_in_that_lot wafers[1]"
    expect depart(5, "A", "w1 w3") == "204"
  })
}

test "a wafer that has left can't move until it comes back" {
  with_server(() => {
    expect arrive(1, "A", "w1") == "204" and depart(3, "A", "w1") == "204"
    expect move(4, "A", "B", "w1") == "409 not_in_that_lot wafers[0]"
    expect arrive(2, "B", "w1") == "409 moved_later wafers[0]"
    expect arrive(4, "B", "w1") == "204"
  })
}

test "when several splits want one wafer at once, only one gets it" {
  with_server(() => {
    expect arrive(1, "A", "w0 w1 w2 wanted") == "204"
    outcomes = tasks.map_index(3, i => move(2, "A", "A.{i}", "w{i} wanted"))
    refused = "409 not_in_that_lot wafers[1]"
    expect outcomes.count(each => each == "204") == 1
      and outcomes.count(each => each == refused) == 2
    expect row_count("move where step = 2") == 2
  })
}

test "when one wafer arrives in several lots at once, only one gets it" {
  with_server(() => {
    outcomes = simulate(only: [], () => tasks.map_index(3, i => arrive(1, "L{i}", "w{i} wanted")))
    refused = "409 already_in_a_lot wafers[1]"
    expect outcomes.sorted() == ["204", refused, refused]
    expect row_count("move") == 2
  })
}

test "a retry doesn't move a wafer twice, even if a reply is lost" {
  with_server(() => {
    client = admin().with_header("idempotency-key", "k")
    report = lot_report(hour(1), "A", "w1 w2")
    _ = simulate(only: [:lost_reply], () => client.post("/arrivals", report))
    expect client.post("/arrivals", report).status() == 204
    expect row_count("move") == 2
  })
}

test "a report that's sent again with no key is refused, even if its wafers came straight back" {
  with_server(() => {
    expect arrive(1, "A", "w1 w2") == "204"
    expect move(2, "A", "B", "w1") == "204" and move(2, "B", "A", "w1") == "204"
    expect move(2, "A", "B", "w2 w1") == "409 already_made wafers[1]"
    handle(3, "A", "carrier", "X")
    expect journey_of("w1") == "X" and journey_of("w2") == "X"

    expect arrive(1, "A", "broken") == "204" and depart(1, "A", "broken") == "204"
    expect arrive(1, "A", "broken") == "409 already_made wafers[0]"
    expect journey_of("broken") == ""
  })
}

test "the database itself refuses a move that's out of order" {
  with_server(() => {
    expect arrive(5, "A", "w1") == "204"
    expect db.execute("insert into move values ('w1', 1, now(), 'B')") fails _
    expect db.execute("insert into move values ('w1', 3, now(), 'B')") fails _
    expect db.execute("insert into move values ('w1', 2, '2026-01-01', 'B')") fails _
    expect db.execute("insert into move values ('w1', 2, now(), 'B')") == 1
  })
}

fn withdraw(at: Int, to: Str) -> Text {
  outcome(admin().delete("/moves?wafer=w1&at={hour(at)}&to={to}"))
}

test "a wafer's moves can be withdrawn, latest first" {
  with_server(() => {
    expect arrive(1, "A", "w1 w2") == "204" and move(5, "A", "B", "w1 w2") == "204"
    expect depart(5, "B", "w1") == "204"
    handle(4, "A", "carrier", "X")
    expect withdraw(5, "B") == "409 not_latest -"
    expect withdraw(5, "") == "204" and withdraw(5, "") == "409 not_latest -"
    expect withdraw(5, "B") == "204"

    // The split was really at 3.
    expect move(3, "A", "B", "w1") == "204"
    expect journey_of("w1") == "" and journey_of("w2") == "X"
    expect withdraw(3, "B") == "204" and withdraw(1, "A") == "204"
    expect withdraw(1, "A") == "404 - -"
  })
}

test "a move is never withdrawn from under the next one" {
  with_server(() => {
    expect arrive(1, "A", "w1") == "204" and move(2, "A", "B", "w1") == "204"
    outcomes =
      tasks.map_index(2, i => if i == 0 { withdraw(2, "B") } else { move(3, "B", "C", "w1") })
    expect outcomes == ["204", "409 not_in_that_lot wafers[0]"]
      or outcomes == ["409 not_latest -", "204"]
  })
}

data Sent { at: Int, from: Text?, to: Text? }

test "among drawn reports, one is saved just when it follows the last and isn't saved already" {
  set_time_limit(120s)
  with_server(() => {
    places: List<Text?> = ["A", "B", "C", none]
    var rng = random.new(each(0..5)), saved = List<Sent>()
    for _ in 0..150 {
      (since, place) = (saved.last()?.at else 0, saved.last()?.to)
      if rng.below(10) == 0 and saved.pop() is some(last) {
        expect withdraw(last.at, last.to else "") == "204"
        continue
      }

      // Most are from the right lot, and at the same moment as the last.
      at = if rng.below(6) == 0 { max(since - 1 + rng.below(3), 0) } else { since }
      from = if rng.below(6) == 0 { places[rng.below(4)] } else { place }
      report = Sent { at, from, to: places.filter(other => other != from)[rng.below(3)] }
      answer = days.try_move(at, "w1", from, report.to)
      if from == place and at >= since and not saved.has(report) {
        expect answer == "204"
        saved.push(report)
      } else {
        expect answer.starts_with("409")
      }
    }

    expect row_count("move") == saved.size
  })
}

// ## Whole lots

// a3 is split off from A before station CMP-2 has that lot.
fn with_split_lot(scene: fn()) {
  with_server(() => {
    expect arrive(8, "A", "a1 a2 a3") == "204" and arrive(8, "B", "b1") == "204"
    expect move(9, "A", "A.1", "a3") == "204"
    handle(11, "A", "station", "CMP-2")
    scene()
  })
}

fn exposure() -> Reply { admin().get("/exposure?kind=station&name=CMP-2") }

// The lot that the wafer is in now, or none if it has left.
fn lot_of(wafer: Str) -> Text? {
  journey = json.parse(admin().get("/journey?wafer={wafer}").body)
  last = try journey.at("stays").items().last()
  if last.at("until").opt_text() is none { last.at("lot").text() } else { none }
}

test "a whole lot is merged and shipped, and then one wafer's departure is withdrawn" {
  with_split_lot(() => {
    merge =
      admin().post("/moves", `{"at":"2026-06-01T10:00:00Z","from":"A.1","to":"A","whole_lot":true}`)
    expect merge.status() == 200 and merge.body == `{"wafers":["a3"]}`
    shipment =
      admin().post("/departures", `{"at":"2026-06-01T12:00:00Z","lot":"A","whole_lot":true}`)
    expect shipment.status() == 200 and shipment.body == `{"wafers":["a1","a2","a3"]}`
    expect exposure().json_at("hold") == "[]" and lot_of("b1") == "B"
    expect exposure().json_at("recall")
      == `[{"lot":"A","left":"2026-06-01T12:00:00.000Z","wafers":["a1","a2","a3"]}]`

    expect admin().delete("/moves?wafer=a2&at=2026-06-01T12:00:00Z").status() == 204
    expect exposure().json_at("hold") == `[{"lot":"A","size":1,"wafers":["a2"]}]`
    expect exposure().json_at("recall")
      == `[{"lot":"A","left":"2026-06-01T12:00:00.000Z","wafers":["a1","a3"]}]`
  })
}

test "a wafer that joined later isn't taken with the whole lot" {
  with_split_lot(() => {
    expect move(13, "B", "A", "b1") == "204"
    expect take_lot(12, "A") == "200 a1 a2"
    expect lot_of("b1") == "A" and lot_of("a3") == "A.1" and lot_of("a1") is none
  })
}

test "a whole lot isn't taken if one of its wafers has moved since" {
  with_split_lot(() => {
    expect move(13, "A", "B", "a2") == "204"
    if each(false, true) { expect move(14, "B", "A", "a2") == "204" }
    saved = row_count("move")
    expect take_lot(12, "A") == "409 moved_later -"
    expect lot_of("a1") == "A" and row_count("move") == saved
  })
}

test "a whole lot has a wafer that joined at that very moment, and not one that left" {
  with_split_lot(() => {
    expect move(10, "B", "A", "b1") == "204" and depart(10, "A", "a2") == "204"
    expect take_lot(10, "A", "C") == "200 a1 b1"
    expect exposure().int_at("wafers.touched") == 0 and lot_of("b1") == "C"
  })
}

test "a lot that was empty at the time, or is unknown, can't be taken whole" {
  with_split_lot(() => {
    expect take_lot(7, "A") == "409 empty_lot -"
    expect take_lot(12, "Z") == "409 empty_lot -"
    expect row_count("move") == 5
  })
}

test "a whole lot may have had 1000 wafers at the time, and no more" {
  set_time_limit(120s)
  with_split_lot(() => {
    first = List.filled_by(1000, n => "w{n.zero_pad(3)}").join(" ")
    expect arrive(8, "BIG", first) == "204" and arrive(10, "BIG", "extra") == "204"
    expect take_lot(11, "BIG") == "409 lot_too_large -" and row_count("move") == 1006

    // That comes before moved_later.
    expect depart(12, "BIG", "extra") == "204"
    expect take_lot(11, "BIG") == "409 lot_too_large -"
    expect take_lot(9, "BIG") == "200 {first}" and row_count("move") == 2007
  })
}

test "a report has either a list of wafers or whole_lot, and an arrival always has a list" {
  with_split_lot(() => {
    (path, lots) = each(("/departures", `"lot":"A"`), ("/moves", `"from":"A","to":"B"`))
    start = `{"at":"2026-06-01T12:00:00Z",` + lots
    for (rest, field) in [
      (`,"wafers":["a1"],"whole_lot":true}`, "wafers"),
      (`,"wafers":[],"whole_lot":true}`, "wafers"),
      (`,"wafers":null,"whole_lot":true}`, "wafers"),
      (`}`, "wafers"),
      (`,"whole_lot":false}`, "wafers"),
      (`,"whole_lot":"true"}`, "whole_lot"),
      (`,"wafers":["a1"],"whole_lot":null}`, "whole_lot"),
      (`,"whole_lot":null,"unknown":1}`, "whole_lot"),
    ] {
      expect outcome(admin().post(path, start + rest)) == "400 - {field}"
    }

    arrival = `{"at":"2026-06-01T12:00:00Z","lot":"A","whole_lot":true`
    for rest in [`}`, `,"wafers":["new"]}`] {
      expect admin().post("/arrivals", arrival + rest).status() == 400
    }

    expect row_count("move") == 5
    expect admin().post(path, start + `,"wafers":["a1"],"whole_lot":false}`).status() == 204
    expect lot_of("a1") != "A" and lot_of("a2") == "A"
  })
}

test "a whole-lot report's role, time and lots are checked like any other's" {
  with_split_lot(() => {
    engineer = scenes.add_account("eve", "engineer")
    to: Text? = each(none, "B")
    expect scenes.post_whole_lot(engineer, 12, "A", to).status() == 403
    expect take_lot(12, "A", "A") == "400 same_lot to"
    expect take_lot(12, "A", "B\u{a0}") == "400 - to"
    tomorrow = scenes.hour_of("2027-03-02T00:00:00.000Z")
    for lot in ["A", "Z"] { expect take_lot(tomorrow, lot, to) == "400 bad_time at" }
    expect row_count("move") == 5
  })
}

test "a whole lot's wafers are named in order of their bytes" {
  with_server(() => {
    expect arrive(1, "A", "é w2 a w10 Z") == "204"
    expect take_lot(2, "A") == "200 Z a w10 w2 é"
  })
}

// ## Whole lots that are sent again, or at the same time as other reports

test "the first move of a swap, sent again, doesn't take the other lot's wafers" {
  with_two_lots(() => {
    client = admin().with_header("idempotency-key", "k")
    expect scenes.post_whole_lot(client, 10, "A", "T").status() == 200
    expect take_lot(10, "B", "A") == "200 b1" and take_lot(10, "T", "B") == "200 a1 a2"
    expect take_lot(10, "A", "T") == "409 already_made -" and lot_of("b1") == "A"

    retry = scenes.post_whole_lot(client, 10, "A", "T")
    expect retry.status() == 200 and retry.body == `{"wafers":["a1","a2"]}` and lot_of("b1") == "A"
  })
}

test "a shipment that's sent again takes nothing, until all of its departures are withdrawn" {
  with_two_lots(() => {
    expect take_lot(12, "A") == "200 a1 a2"
    expect take_lot(12, "A") == "409 already_made -"

    expect admin().delete("/moves?wafer=a2&at={hour(12)}").status() == 204
    expect move(10, "B", "A", "b1") == "204"
    expect take_lot(12, "A") == "409 already_made -"
    expect admin().get("/exposure?kind=station&name=S").json_at("hold")
      == `[{"lot":"A","size":2,"wafers":["a2"]}]`

    expect admin().delete("/moves?wafer=a1&at={hour(12)}").status() == 204
    expect take_lot(12, "A") == "200 a1 a2 b1"
  })
}

test "a listed departure neither blocks a whole-lot one at that time, nor is blocked by it" {
  with_two_lots(() => {
    expect depart(12, "A", "a2") == "204" and take_lot(12, "A") == "200 a1"
    expect move(10, "B", "A", "b1") == "204" and depart(12, "A", "b1") == "204"
  })
}

fn move_rows() -> List<List<Text?>> { test_db.rows("select * from move order by wafer, step") }

// It has few lots and times, so that a lot is often refilled at the time of an earlier report.
test "whatever is reported or withdrawn since, a whole lot that's sent again changes nothing" {
  set_time_limit(120s)
  with_server(() => {
    places: List<Text?> = ["A", "B", "C", none]
    var rng = random.new(each(0..8)), repeats = 0

    // Each wafer's moves that stand, and whether a whole-lot report made them.
    var made = Map.of(["w1", "w2", "w3", "w4"], wafer => (copy wafer, List<(Sent, Bool)>()))
    for _ in 0..60 {
      wafer = "w{1 + rng.below(4)}"
      last = made[wafer].last().map(move => copy move.0)
      to = places.filter(other => other != last?.to)[rng.below(3)]
      report = Sent { at: (last?.at else 0) + Int(rng.below(8) == 0), from: last?.to, to }
      if rng.below(4) == 0 and last is some(mistake) {
        path = "/moves?wafer={wafer}&at={hour(mistake.at)}&to={mistake.to else ""}"
        expect admin().delete(path).status() == 204
        _ = made[wafer].pop()
      } else if rng.below(2) == 0 and report.from is some(lot) {
        answer = take_lot(report.at, lot, to)
        if answer.strip_prefix("200 ") is some(taken) {
          for name in taken.words() { made[name].push((report, true)) }
        }
      } else if days.try_move(report.at, wafer, report.from, to) == "204" {
        made[wafer].push((report, false))
      }

      before = move_rows()
      for (sent, is_whole) in Set.of(made.values().flat_map(moves => moves)) {
        if not is_whole { continue }
        answer = take_lot(sent.at, sent.from else panic("it took a lot"), sent.to)
        expect move_rows() == before
        expect answer == "409 already_made -"
        repeats += 1
      }
    }

    expect repeats > 0
  })
}

test "a whole lot that's sent again isn't moved twice, even if its wafers came straight back" {
  with_server(() => {
    expect arrive(1, "A", "w1 w2") == "204" and take_lot(2, "A", "B") == "200 w1 w2"
    expect take_lot(2, "A", "B") == "409 already_made -"
    expect take_lot(2, "B", "A") == "200 w1 w2" and arrive(2, "A", "w0") == "204"
    expect take_lot(2, "A", "B") == "409 already_made -"

    // That comes before moved_later.
    expect depart(3, "A", each("w0", "w1", "w2")) == "204"
    expect take_lot(2, "A", "B") == "409 already_made -" and row_count("move") == 8
  })
}

test "a whole lot isn't taken if its wafers were listed for that move, and came straight back" {
  with_server(() => {
    expect arrive(1, "A", "w1 w2") == "204" and move(2, "A", "B", "w1 w2") == "204"
    expect take_lot(2, "A", "B") == "409 empty_lot -"
    expect take_lot(2, "B", "A") == "200 w1 w2" and arrive(2, "A", "w0") == "204"
    expect take_lot(2, "A", "B") == "409 already_made -"

    // A later move comes first, whichever wafer made it.
    expect depart(3, "A", each("w0", "w1", "w2")) == "204"
    expect take_lot(2, "A", "B") == "409 moved_later -" and row_count("move") == 8
  })
}

test "a whole-lot report with another time, or another lot at either end, isn't a repeat" {
  with_server(() => {
    expect arrive(1, "A", "w1") == "204" and take_lot(2, "A", "B") == "200 w1"
    others: List<(Int, Text, Text?)> = [(2, "C", "B"), (2, "A", "C"), (2, "A", none), (3, "A", "B")]
    for index, (at, from, to) in others {
      expect arrive(1, from, "new{index}") == "204" and take_lot(at, from, to) == "200 new{index}"
    }
  })
}

test "moves from before whole-lot reports were marked don't make one a repeat" {
  unmarked: Sql = """
    insert into move values ('w1', 1, '2026-06-01T01:00Z', 'A'), ('w2', 1, '2026-06-01T01:00Z', 'A');
    insert into move values ('w1', 2, '2026-06-01T02:00Z', null)
    """
  test_db.run(main.main, database.Migrations.steps[..8], inserts: [unmarked], () => {
    expect take_lot(2, "A") == "200 w2" and take_lot(2, "A") == "409 already_made -"
    expect lot_of("w1") is none and withdraw(2, "") == "204" and lot_of("w1") == "A"
  })
}

test "a retry with its key gets the same wafers, and one that was missed has to be listed" {
  with_server(() => {
    expect arrive(1, "A", "w1 w2") == "204"
    client = admin().with_header("idempotency-key", "k")
    expect scenes.post_whole_lot(client, 3, "A", none).body == `{"wafers":["w1","w2"]}`
    expect withdraw(3, "") == "204" and arrive(2, "A", "late") == "204"

    expect scenes.post_whole_lot(client, 3, "A", none).body == `{"wafers":["w1","w2"]}`
    expect lot_of("w1") == "A" and lot_of("late") == "A"
    expect take_lot(3, "A") == "409 already_made -" and depart(3, "A", "late w1") == "204"
  })
}

test "a key that shipped one lot doesn't ship another" {
  with_two_lots(() => {
    client = admin().with_header("idempotency-key", "k")
    first = scenes.post_whole_lot(client, 12, "A", none)
    expect first.status() == 200 and first.body == `{"wafers":["a1","a2"]}`
    expect outcome(scenes.post_whole_lot(client, 12, "B", none)) == "409 key_reused -"
    expect lot_of("b1") == "B"
  })
}

test "whatever fails, a whole lot is taken whole or not at all, and a retry names its wafers" {
  set_time_limit(5m)
  with_server(() => {
    expect arrive(1, "A", "w1 w2 w3") == "204"
    client = admin().with_header("idempotency-key", "k")
    reply = simulate(() => scenes.post_whole_lot(client, 2, "A", none))
    expect row_count("move") == 6 or (row_count("move") == 3 and reply.end is not :status(200))

    expect scenes.post_whole_lot(client, 2, "A", none).body == `{"wafers":["w1","w2","w3"]}`
    expect row_count("move") == 6
  })
}

test "when several reports want one whole lot at once, only one gets it" {
  with_server(() => {
    expect arrive(1, "A", "w1 w2") == "204"
    outcomes = simulate(only: [], () => tasks.map_index(3, i => take_lot(2, "A", "L{i}")))
    expect outcomes.sorted() == ["200 w1 w2", "409 empty_lot -", "409 empty_lot -"]
    expect row_count("move") == 4
  })
}

test "when copies of a whole-lot report race with one that refills the lot, only one is taken" {
  with_server(() => {
    expect arrive(1, "A", "w1 w2") == "204"
    outcomes = simulate(only: [], () => {
      tasks.map_index(3, i => if i == 1 { arrive(1, "A", "late") } else { take_lot(2, "A") })
    })

    copies = [outcomes[0], outcomes[2]].sorted()
    taken = if lot_of("late") is none { "200 late w1 w2" } else { "200 w1 w2" }
    expect outcomes[1] == "204" and copies == [taken, "409 already_made -"]
  })
}

test "a wafer that's split off as its lot is shipped goes just one way" {
  with_server(() => {
    expect arrive(1, "A", "w1 w2") == "204"
    outcomes = simulate(only: [], () => {
      tasks.map_index(2, i => if i == 0 { take_lot(3, "A") } else { move(2, "A", "B", "w1") })
    })

    expect (outcomes == ["200 w2", "204"] and lot_of("w1") == "B")
      or (outcomes == ["200 w1 w2", "409 moved_later wafers[0]"] and lot_of("w1") is none)
  })
}

test "a wafer whose join is withdrawn as its lot is shipped goes just one way" {
  with_server(() => {
    expect arrive(1, "B", "w1") == "204" and arrive(1, "A", "w2") == "204"
    expect move(2, "B", "A", "w1") == "204"
    outcomes = simulate(only: [], () => {
      tasks.map_index(2, i => if i == 0 { take_lot(3, "A") } else { withdraw(2, "A") })
    })

    expect (outcomes == ["200 w2", "204"] and lot_of("w1") == "B")
      or (outcomes == ["200 w1 w2", "409 not_latest -"] and lot_of("w1") is none)
  })
}

test "two lots that are merged into each other at once end up as one" {
  with_server(() => {
    expect arrive(1, "A", "a") == "204" and arrive(1, "B", "b") == "204"
    outcomes = simulate(only: [], () => {
      tasks.map_index(2, i => if i == 0 { take_lot(2, "A", "B") } else { take_lot(2, "B", "A") })
    })

    expect outcomes == ["200 a", "200 a b"] or outcomes == ["200 a b", "200 b"]
    expect lot_of("a") == lot_of("b")
  })
}
