import keys { KeyChecks }
import server/scenarios { anonymous }
import ./scenes { add_account, admin, hour, lot_report, with_server }

with scenarios
with Keys, KeyChecks = scenes.test_keys()

test "only staff hand out tokens, and a new token ends the last one" {
  with_server(() => {
    ann = add_account("ann", "recorder")
    expect ann.post("/arrivals", lot_report(hour(1), "A", "w1")).status() == 204
    expect ann.post("/accounts", `{"name":"bo","role":"staff"}`).status() == 403
    expect ann.post("/accounts/2/token", "").status() == 403
    expect admin().post("/accounts/2/token", "").status() == 201
    expect ann.post("/arrivals", lot_report(hour(1), "A", "w2")).status() == 401
  })
}

test "the admin's account may have a second token, and replacing that doesn't end ADMIN_TOKEN" {
  scenes.with_two_lots(() => {
    reply = admin().post("/accounts/1/token", "")
    expect reply.status() == 201
    first = scenes.with_token("first", reply.text_at("token"))
    expect first.get("/suspects").status() == 200 and admin().get("/suspects").status() == 200

    second = scenes.with_token("second", admin().post("/accounts/1/token", "").text_at("token"))
    expect first.get("/suspects").status() == 401
    expect second.get("/suspects").status() == 200 and admin().get("/suspects").status() == 200
    expect admin().post("/accounts/99/token", "").status() == 404
  })
}

test "an engineer can't change the records, and nor can a stranger" {
  with_server(() => {
    engineer = add_account("eve", "engineer")
    for path in ["/arrivals", "/moves", "/departures", "/handlings", "/inspections"] {
      expect engineer.post(path, `{}`).status() == 403
      expect anonymous().post(path, `{}`).status() == 401
    }

    for path in ["/moves", "/handlings", "/inspections"] {
      expect engineer.delete(path).status() == 403 and anonymous().delete(path).status() == 401
    }
  })
}

test "an engineer can read the records, and a stranger can't" {
  with_server(() => {
    expect scenes.arrive(1, "A", "w1") == "204"
    engineer = add_account("eve", "engineer")
    for path in ["/journey?wafer=w1", "/suspects"] {
      expect engineer.get(path).status() == 200 and anonymous().get(path).status() == 401
    }
  })
}
