import keys { KeyChecks }
import server/scenarios
import /src/scenes { admin, arrive, hour, lot_report, outcome, with_server }

with scenarios
with Keys, KeyChecks = scenes.test_keys()

test "a wafer arrives in one lot, and a refused arrival saves nothing" {
  with_server(() => {
    expect arrive(1, "A", "w1 w2") == "204"
    expect arrive(2, "B", "w3 w2") == "409 already_in_a_lot wafers[1]"
    expect arrive(2, "B", "w3") == "204"
  })
}

test "an arrival needs distinct wafers, tidy names and a time that has come" {
  with_server(() => {
    expect arrive(1, "A", "") == "400 - wafers"
    expect arrive(1, "A", "w1 w1") == "400 - wafers"
    for lot in ["", "A ", "A\nB", "A".repeat(101)] { expect arrive(1, lot, "w1") == "400 - lot" }
    for at in ["2027-03-01T09:10:00Z", "0000-01-01T00:00:00Z"] {
      expect outcome(admin().post("/arrivals", lot_report(at, "A", "w1"))) == "400 bad_time at"
    }

    expect outcome(admin().post("/arrivals", lot_report("2027-03-01T09:04:00Z", "A", "w1")))
      == "204"
  })
}
