import keys { KeyChecks }
import sql
import url { Param }
import server/scenarios { Reply, anonymous }
import /src/scenes { admin, depart, handle, hour, inspect, outcome, row_count, with_two_lots }

with scenarios
with Keys, KeyChecks = scenes.test_keys()

test "a misspelled field refuses a question, and doesn't withdraw a departure" {
  with_two_lots(() => {
    expect outcome(admin().get("/suspects?form=2026-06-01T10:00:00Z")) == "400 - form"
    expect outcome(admin().get("/exposure?kind=station&name=S&limit=5")) == "400 - limit"
    expect outcome(admin().get("/journey?wafer=a1&lot=A")) == "400 - lot"

    expect depart(12, "A", "a1") == "204"
    expect outcome(admin().delete("/moves?wafer=a1&at={hour(12)}&too=B")) == "400 - too"
    expect admin().get("/exposure?kind=station&name=S").json_at("recall.0.wafers") == `["a1"]`
  })
}

// A query with every field that the route takes, which it would carry out. A new route needs one.
fn full_query(route: Str) -> Text {
  (nine, noon) = (hour(9), hour(12))
  match route {
    "DELETE /moves" => "wafer=b1&at={hour(8)}&to=B"
    "DELETE /handlings" => "lot=A&at={nine}&kind=station&name=S"
    "DELETE /inspections" => "wafer=a1&at={noon}&result=scratched"
    "GET /journey" => "wafer=a1"
    "GET /suspects" => "from={nine}&to={noon}&limit=5"
    "GET /exposure" => "kind=station&name=S&from={nine}&to={noon}"
    else => panic("{route} has no query here")
  }
}

fn questions_and_withdrawals() -> List<Text> {
  scenarios.served_routes()
    .filter(((method, path)) => method != "POST" and path != "/healthz")
    .map(((method, path)) => "{method} {path}")
}

fn send(route: Str, query: Str) -> Reply {
  if route.strip_prefix("GET ") is some(path) { return admin().get("{path}?{query}") }
  admin().delete("{route.trim_prefix("DELETE ")}?{query}")
}

test "no question or withdrawal is carried out with part of its query ignored" {
  set_time_limit(120s)
  with_two_lots(() => {
    inspect(12, "scratched", "a1")

    // So S is still known once its other record is withdrawn.
    handle(10, "A", "station", "S")
    routes = questions_and_withdrawals()
    expect routes.size >= 6
    any_route_takes =
      routes.flat_map(route => url.parse_query(full_query(route))).map(each => copy each.name)
    tables: List<Sql> = ["move", "handling", "inspection"]
    before = tables.map(table => row_count(table))
    for route in routes {
      query = full_query(route)
      taken = url.parse_query(query)
      for name in Set.of(any_route_takes + ["é", "a b", "a&b=\""]) {
        // If the route takes this one, then it's been sent twice.
        for value in ["x", ""] {
          extra = url.build_query([Param { name, value }])
          for sent in ["{extra}&{query}", "{query}&{extra}"] {
            expect outcome(send(route, sent)) == "400 - {name}"
          }
        }
      }

      // It's the misspelled field that's named, and not the one that's then missing.
      for index, field in taken {
        for name in [
          field.name.upper_ascii(),
          field.name + "[]",
          field.name + " ",
          "?" + field.name,
        ] {
          var misspelled = copy taken
          misspelled[index].name = name
          expect outcome(send(route, url.build_query(misspelled))) == "400 - {name}"
        }
      }

      expect outcome(send(route, "{query}&flag")) == "400 - flag"
      for sent in ["=x&{query}", "=&{query}", "{query}&=x", "{query}&="] {
        expect outcome(send(route, sent)) == "400 - -"  // There's no name to give.
      }

      expect tables.map(table => row_count(table)) == before
    }

    // An escape in a name, or an & with nothing after it, doesn't make another field.
    for route in routes {
      query = full_query(route)
      expect send(route, "&%{Int(query[0]).hex(2)}{query[1..]}&&").status() < 300
    }
  })
}

test "a caller who isn't allowed is told that first" {
  with_two_lots(() => {
    expect anonymous().get("/suspects?form=x").status() == 401
    expect scenes.add_account("eve", "engineer").delete("/moves?too=B").status() == 403
  })
}
