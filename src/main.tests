// Compares the whole server with the model, on random days.
import json
import random
import server/scenarios
import ./days
import ./model {
  Event, Hours, ModelDamage, ModelDay, ModelDeparture, ModelExposure, ModelHold, ModelRecall,
  ModelTotals,
}
import ./scenes { admin, counts_in, hour, hour_of, with_server }

with scenarios
with Keys, KeyChecks = scenes.test_keys()

// ## Suspects

fn query(period: Hours) -> Text {
  (from, to) = (period.from.map(at => hour(at)) else "", period.to.map(at => hour(at)) else "")
  "from={from}&to={to}"
}

fn ask(period: Hours, limit: Int = 20) -> json.Doc {
  json.parse(admin().get("/suspects?{query(period)}&limit={limit}").body)
}

fn equipment(node: json.Node) -> Text { "{node.at("kind").text()} {node.at("name").text()}" }

fn journey(wafer: Str) -> List<Text> {
  reply = json.parse(admin().get("/journey?wafer={wafer}").body)
  reply.at("handlings").items().map(step => equipment(step))
}

fn check_answer(day: [Event], period: Hours, limit: Int) {
  answer = ask(period, limit)
  wafers = model.play(day, period)
  ranked = model.suspects(wafers)
  expect counts_in(answer.root()) == model.totals(wafers)
  expect answer.at("suspect_count").int() == ranked.size
  expect answer.at("suspects").items().map(each => equipment(each))
    == ranked.first_items(limit).map(each => each.name)
  for index, wanted in ranked.first_items(limit) {
    shown = answer.at("suspects").item(index)
    expect counts_in(shown) == wanted.counts
    expect (shown.at("score").float() - wanted.score).abs() < 1e-12
  }

  suggested = answer.at("inspect_next").items().map(each => {
    "{each.at("wafer").text()} in {each.at("lot").text()} tests {equipment(each.at("tests"))}"
  })

  expect suggested == model.to_inspect(wafers, ranked).first_items(limit)
}

test "the server agrees with a model that marks each wafer as it goes" {
  set_time_limit(120s)
  with_server(() => {
    var rng = random.new(each(0..30))
    day = days.draw(edit rng)
    days.report(day, edit rng)
    for wafer in model.play(day, Hours {}) { expect journey(wafer.name) == wafer.journey }
    for period in [Hours {}, Hours { from: 4 }, Hours { to: 7 }, Hours { from: 3, to: 9 }] {
      for limit in [20, 1 + rng.below(3)] { check_answer(day, period, limit) }
    }

    for from in 0..days.hours {
      check_answer(day, Hours { from, to: from + 1 + rng.below(days.hours - from) }, 20)
    }
  })
}

test "in any period, a suggested wafer's journey has the suspect that it tests and not the other" {
  set_time_limit(120s)
  with_server(() => {
    var rng = random.new(each(30..40))
    day = days.draw(edit rng)
    days.report(day, edit rng)
    journeys = Map.of(days.wafers, wafer => (wafer, journey(wafer)))
    for from in 0..11 {
      for to in from + 2..=12 {
        answer = ask(Hours { from, to })
        suspects = answer.at("suspects").items().map(suspect => equipment(suspect))
        for suggestion in answer.at("inspect_next").items() {
          met = journeys[suggestion.at("wafer").text()]
          expect suspects[..2].filter(suspect => met.has(suspect))
            == [equipment(suggestion.at("tests"))]
        }
      }
    }
  })
}

// ## Exposure

fn names(entry: json.Node) -> List<Text> { entry.at("wafers").items().map(name => name.text()) }

fn read_departure(entry: json.Node) -> ModelDeparture {
  ModelDeparture { lot: entry.at("lot").text(), left: hour_of(entry.at("left").text()) }
}

fn read_damage(entry: json.Node) -> ModelDamage {
  departure = entry.at("departure")
  ModelDamage {
    wafer: entry.at("wafer").text(),
    lot: entry.at("lot").opt_text(),
    departure: if departure.at("lot").opt_text() is none {
      none
    } else {
      read_departure(departure)
    },
    found: hour_of(entry.at("found").text()),
    implicated: entry.at("implicated").bool(),
  }
}

fn read_exposure(answer: json.Doc) -> ModelExposure {
  totals = answer.at("wafers")
  ModelExposure {
    totals: ModelTotals {
      touched: totals.at("touched").int(),
      damaged: totals.at("damaged").int(),
      cleared: totals.at("cleared").int(),
      at_risk: totals.at("at_risk").int(),
    },
    hold: answer.at("hold").items().map(each => {
      ModelHold { lot: each.at("lot").text(), size: each.at("size").int(), wafers: names(each) }
    }),
    recall: answer.at("recall").items().map(each => {
      ModelRecall { departure: read_departure(each), wafers: names(each) }
    }),
    damaged: answer.at("damaged").items().map(each => read_damage(each)),
    days: answer.at("days").items().map(each => {
      ModelDay { day: hour_of(each.at("day").text()), counts: counts_in(each) }
    }),
  }
}

fn check_exposures(events: [Event], period: Hours) {
  suspects = ask(period)
  known = events.filter_map(event => if event is :handled(_, _, kind, name) {
    (copy kind, copy name)
  } else {
    none
  })

  for (kind, name) in Set.of(known) {
    reply = admin().get("/exposure?kind={kind}&name={name}&{query(period)}")
    answer = read_exposure(json.parse(reply.body))
    expect answer == model.exposure(events, period, "{kind} {name}")

    // These don't rely on the model.
    totals = answer.totals
    named = answer.hold.flat_map(each => each.wafers) + answer.recall.flat_map(each => each.wafers)
    expect named.size == Set.of(named).size == totals.at_risk
    expect totals.touched == totals.damaged + totals.cleared + totals.at_risk
    expect answer.damaged.all(each => (each.lot is none) != (each.departure is none))
    implicated = answer.damaged.count(each => each.implicated)
    match suspects.at("suspects").items().first_where(each => equipment(each) == "{kind} {name}") {
      some(suspect) => {
        ranked = counts_in(suspect)
        expect ranked.touched == totals.touched and ranked.damaged == totals.damaged
        expect ranked.implicated == implicated
      }
      none => expect implicated == 0
    }
  }
}

test "every exposure agrees with the model and with the suspects, over several days" {
  set_time_limit(120s)
  with_server(() => {
    var rng = random.new(each(40..60))
    events = days.stretch(days.draw(edit rng))
    days.report(events, edit rng)
    check_exposures(events, Hours {})
    for _ in 0..2 {
      first = rng.below(days.hours)
      (from, to) =
        (days.stretched(first), days.stretched(first + 1 + rng.below(days.hours - first)))
      for period in [Hours { from }, Hours { to }, Hours { from, to }] {
        check_exposures(events, period)
      }
    }
  })
}

// ## Whole lots

test "after drawn whole-lot reports, every answer is as if they had listed their wafers" {
  set_time_limit(120s)
  with_server(() => {
    var rng = random.new(each(60..80))
    day = days.report_with_whole_lots(edit rng)
    for wafer in model.play(day, Hours {}) { expect journey(wafer.name) == wafer.journey }
    for period in [Hours {}, Hours { from: 3, to: 9 }] {
      check_answer(day, period, 20)
      check_exposures(day, period)
    }
  })
}
