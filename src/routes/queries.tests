import keys { KeyChecks }
import server/scenarios
import /src/scenes { admin, depart, hour, june, outcome, with_two_lots }

with scenarios
with Keys, KeyChecks = scenes.test_keys()

test "a misspelled field refuses a question, and doesn't withdraw a departure" {
  with_two_lots(() => {
    expect outcome(admin().get("/suspects?form=2026-06-01T10:00:00Z")) == "400 - form"
    expect outcome(admin().get("/exposure?kind=station&name=S&limit=5")) == "400 - limit"
    expect outcome(admin().get("/journey?wafer=a1&lot=A")) == "400 - lot"

    expect depart(june(12), "A", "a1") == "204"
    expect outcome(admin().delete("/moves?wafer=a1&at={hour(june(12))}&too=B")) == "400 - too"
    expect admin().get("/exposure?kind=station&name=S").json_at("recall.0.wafers") == `["a1"]`
  })
}
