// Helpers for tests that run the real server beside an empty database, on a simulated network and
// clock. That clock starts at 09:00 on 2027-03-01.
import json
import keys { FakeKeys }
import sql
import time
import server/db { Schema }
import server/scenarios { Reply, TestClient, as_user }
import server/test_db
import ./database
import ./main
import ./model { ModelCounts }

const admin_token: Str = "the admin's token for tests"

// The test database accepts any client, so its password is empty.
pub fn test_keys() -> FakeKeys {
  FakeKeys.with_keys([("DATABASE_URL", "".bytes), ("ADMIN_TOKEN", admin_token.bytes)])
}

pub fn with_server(scene: fn()) { test_db.run(main.main, database.Migrations.steps, scene) }

pub fn with_token(name: Str, token: Str) -> TestClient {
  as_user(name).with_header("authorization", "Bearer {token}")
}

pub fn admin() -> TestClient { with_token("admin", admin_token) }

pub fn add_account(name: Str, role: Str) -> TestClient {
  body = json.object().put("name", name).put("role", role).finish()
  id = admin().post("/accounts", body).int_at("id")
  with_token(name, admin().post("/accounts/{id}/token", "").text_at("token"))
}

// ## Times
// A test gives a time as a number of hours from the start of June 1, 2026, in UTC.

pub fn moment(at: Int) -> Moment {
  (time.parse("2026-06-01T00:00:00Z") else panic("that's a valid time")) + 1h * at
}

// The time as the server writes it.
pub fn hour(at: Int, minute: Int = 0) -> Text { "{moment(at) + 1m * minute}" }

expect hour(8) == "2026-06-01T08:00:00.000Z"

// The reverse of `hour`.
pub fn hour_of(text: Str) -> Int {
  at = ((time.parse(text) else panic("{text} isn't a time")) - moment(0)).seconds() / 3600
  expect hour(at) == text
  at
}

// An hour of any day in June, for a test that spans several.
pub fn june(day: Int, at: Int) -> Int { 24 * (day - 1) + at }

// ## Reports

// Returns the status, and for a refusal its code and field too, as in "409 moved_later wafers[0]".
pub fn outcome(reply: Reply) -> Text {
  if reply.status() < 400 { return "{reply.status()}" }
  body = json.parse(reply.body)
  "{reply.status()} {body.at("code").opt_text() else "-"} {body.at("field").opt_text() else "-"}"
}

// Here and below, `wafers` has names with spaces between them.
pub fn lot_report(at: Str, lot: Str, wafers: Str) -> Text {
  json.object().put("at", at).put("lot", lot).put("wafers", wafers.words().list()).finish()
}

pub fn arrive(at: Int, lot: Str, wafers: Str) -> Text {
  outcome(admin().post("/arrivals", lot_report(hour(at), lot, wafers)))
}

pub fn move(at: Int, from: Str, to: Str, wafers: Str) -> Text {
  body = json.object().put("at", hour(at)).put("from", from).put("to", to)
  outcome(admin().post("/moves", body.put("wafers", wafers.words().list()).finish()))
}

pub fn depart(at: Int, lot: Str, wafers: Str) -> Text {
  outcome(admin().post("/departures", lot_report(hour(at), lot, wafers)))
}

// A move of all of the lot, or a departure if `to` is none.
pub fn post_whole_lot(client: TestClient, at: Int, from: Str, to: Text?) -> Reply {
  body = json.object().put("at", hour(at)).put("whole_lot", true)
  match to {
    some(lot) => client.post("/moves", body.put("from", from).put("to", lot).finish())
    none => client.post("/departures", body.put("lot", from).finish())
  }
}

// Like `outcome`, but after a 200 it has the wafers that were taken, as in "200 w1 w2".
pub fn take_lot(at: Int, from: Str, to: Text? = none) -> Text {
  reply = post_whole_lot(admin(), at, from, to)
  if reply.status() != 200 { return outcome(reply) }
  "200 {json.parse(reply.body).at("wafers").items().map(wafer => wafer.text()).join(" ")}"
}

pub fn handling_record(at: Str, lot: Str, kind: Str, name: Str) -> Text {
  json.object().put("lot", lot).put("at", at).put("kind", kind).put("name", name).finish()
}

pub fn inspection_record(at: Str, wafer: Str, result: Str) -> Text {
  json.object().put("wafer", wafer).put("at", at).put("result", result).finish()
}

pub fn post_batch(name: Str, records: [Text]) -> Reply {
  admin().post("/{name}", "\{\"{name}\":[{records.join(",")}]\}")
}

pub fn handle(at: Int, lot: Str, kind: Str, name: Str, minute: Int = 0) {
  expect post_batch("handlings", [handling_record(hour(at, minute), lot, kind, name)]).status()
    == 200
}

pub fn inspect(at: Int, result: Str, wafers: Str, minute: Int = 0) {
  records = wafers.words().map(wafer => inspection_record(hour(at, minute), wafer, result))
  expect post_batch("inspections", records).status() == 200
}

// a1 and a2 arrive in lot A and b1 in lot B, and then station S handles A.
pub fn with_two_lots(scene: fn()) {
  with_server(() => {
    expect arrive(8, "A", "a1 a2") == "204" and arrive(8, "B", "b1") == "204"
    handle(9, "A", "station", "S")
    scene()
  })
}

// ## Answers

// The names of the carriers and stations that handled the wafer, in order.
pub fn journey_of(wafer: Str) -> Text {
  journey = json.parse(admin().get("/journey?wafer={wafer}").body)
  journey.at("handlings").items().map(step => step.at("name").text()).join(" ")
}

// The counts in a suspect, a day, or a whole answer from /suspects.
pub fn counts_in(entry: json.Node) -> ModelCounts {
  wafers = entry.at("wafers")
  ModelCounts {
    touched: wafers.at("touched").int(),
    damaged: wafers.at("damaged").int(),
    clean: wafers.at("clean").int(),
    uninspected: wafers.at("uninspected").int(),
    implicated: wafers.at("implicated").int(),
  }
}

// The suggestions in an answer from /suspects, each as "wafer in lot tests suspect".
pub fn suggested(answer: json.Doc) -> List<Text> {
  answer.at("inspect_next").items().map(each => {
    "{each.at("wafer").text()} in {each.at("lot").text()} tests {each.at("tests").at("name").text()}"
  })
}

// ## The scene's database

// `rows` is what would follow `from`, as in "move" or "move where step > 1".
pub fn row_count(rows: Sql) -> Int { test_db.rows("select 1 from {rows}").size }
