import json
import random
import server/scenarios { anonymous }
import ./model { ModelWafer }
import ./scenes { add_account, admin, hour, lot_report, with_server }

with scenarios
with Keys, KeyChecks = scenes.test_keys()

test "only staff hand out tokens, and a new token ends the last one" {
  with_server(() => {
    ann = add_account("ann", "recorder")
    expect ann.post("/arrivals", lot_report(hour(1), "A", "w1")).status() == 204
    expect ann.post("/accounts", `{"name":"bo","role":"staff"}`).status() == 403
    expect ann.post("/accounts/2/token", "").status() == 403
    expect admin().post("/accounts/2/token", "").status() == 201
    expect ann.post("/arrivals", lot_report(hour(1), "A", "w2")).status() == 401
  })
}

test "an engineer can't change the records, and nor can a stranger" {
  with_server(() => {
    engineer = add_account("eve", "engineer")
    for path in ["/arrivals", "/moves", "/departures", "/handlings", "/inspections"] {
      expect engineer.post(path, `{}`).status() == 403
      expect anonymous().post(path, `{}`).status() == 401
    }

    for path in ["/moves", "/handlings", "/inspections"] {
      expect engineer.delete(path).status() == 403 and anonymous().delete(path).status() == 401
    }
  })
}

test "an engineer can read the records, and a stranger can't" {
  with_server(() => {
    expect scenes.arrive(1, "A", "w1") == "204"
    engineer = add_account("eve", "engineer")
    for path in ["/journey?wafer=w1", "/suspects"] {
      expect engineer.get(path).status() == 200 and anonymous().get(path).status() == 401
    }
  })
}

const lots: [Str] = ["A", "B", "C", "D"]
const stations: [Str] = ["P", "Q", "R", "S", "T", "U"]

// Moves the wafer to this lot, or out of the factory if it's there already.
fn relocate(edit wafer: ModelWafer, at: Int, lot: Str) {
  from = wafer.lot else {
    expect scenes.arrive(at, lot, wafer.name) == "204"
    wafer.lot = lot
    return
  }

  if from == lot {
    expect scenes.depart(at, lot, wafer.name) == "204"
    wafer.lot = none
  } else {
    expect scenes.move(at, from, lot, wafer.name) == "204"
    wafer.lot = lot
  }
}

// A period of the day. An end that's none is open.
data Hours { from: Int? = none, to: Int? = none }

fn Hours.has(self, at: Int) -> Bool { (@from else at) <= at < (@to else at + 1) }

fn Hours.ask(self) -> json.Doc {
  (from, to) = (@from.map(at => hour(at)) else "", @to.map(at => hour(at)) else "")
  json.parse(admin().get("/suspects?from={from}&to={to}").body)
}

// Plays a random day on both the server and the model. Each hour has moves, handling and an
// inspection, all at the same moment. The records only reach the server at the end, shuffled.
fn play_a_day(edit rng: random.Rng, period: Hours) -> List<ModelWafer> {
  var wafers = List.filled_by(16, i => ModelWafer { name: "w{i}" })
  for index, edit wafer in wafers { relocate(edit wafer, 0, lots[index % lots.size]) }

  var handlings = List<Text>(), inspections = List<Text>()
  for at in 0..12 {
    for _ in 0..2 {
      relocate(edit wafers[rng.below(wafers.size)], at, lots[rng.below(lots.size)])
    }

    (lot, station) = (lots[rng.below(lots.size)], stations[rng.below(stations.size)])
    handlings.push(scenes.handling_record(hour(at), lot, "station", station))
    for edit wafer in wafers {
      if wafer.lot is some(own) and own == lot { wafer.handle(station, period.has(at)) }
    }

    edit looked_at = wafers[rng.below(wafers.size)]
    is_scratched = rng.below(5) < 2
    result = if is_scratched { "scratched" } else { "clean" }
    inspections.push(scenes.inspection_record(hour(at), looked_at.name, result))
    looked_at.inspect(is_scratched)
  }

  rng.shuffle(edit handlings)
  rng.shuffle(edit inspections)
  expect scenes.post_batch("inspections", inspections).status() == 200
  expect scenes.post_batch("handlings", handlings).status() == 200
  wafers
}

test "the server agrees with a model that marks each wafer as it goes" {
  set_time_limit(120s)
  with_server(() => {
    var rng = random.new(each(0..30))
    period = each(Hours {}, Hours { from: 4 }, Hours { to: 7 }, Hours { from: 3, to: 9 })
    wafers = play_a_day(edit rng, period)
    answer = period.ask()

    ranked = model.suspects(wafers, stations)
    expect answer.at("suspects").items().map(each => each.at("name").text())
      == ranked.map(each => each.name)
    for index, wanted in ranked {
      shown = answer.at("suspects").item(index)
      names = ["touched", "damaged", "clean", "uninspected", "implicated"]
      expect names.map(name => shown.at("wafers").at(name).int()) == wanted.counts
      expect (shown.at("score").float() - wanted.score).abs() < 1e-12
    }

    expect scenes.suggested(answer) == model.to_inspect(wafers, ranked)
  })
}

test "in any period, a suggested wafer's journey has the suspect that it tests and not the other" {
  set_time_limit(120s)
  with_server(() => {
    var rng = random.new(each(30..40))
    wafers = play_a_day(edit rng, Hours {})
    journeys = Map.of(wafers, wafer => (wafer.name, scenes.journey_of(wafer.name)))
    for from in 0..11 {
      for to in from + 2..=12 {
        answer = Hours { from, to }.ask()
        suspects = answer.at("suspects").items().map(suspect => suspect.at("name").text())
        for suggestion in answer.at("inspect_next").items() {
          journey = journeys[suggestion.at("wafer").text()]
          expect suspects[..2].filter(name => journey.words().has(name))
            == [suggestion.at("tests").at("name").text()]
        }
      }
    }
  })
}
