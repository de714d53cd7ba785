// Helpers for the tests that run the real server beside an empty database, on a simulated network
// and clock. Each scene begins on 2027-03-01, just after 09:00 UTC.
import json
import sql
import time
import server/db { Schema }
import server/scenarios {
  Reply, TestClient, anonymous, as_user, becomes_true, checkpoint, last_as_reply,
  mail_relay_address, move_clock,
}
import server/test_db
import ./database
import ./main

const staff_token: Str = "the-staff-token-for-tests"

pub fn settings() -> List<Text> {
  relay = mail_relay_address("smtp")
  ["STAFF_TOKEN={staff_token}", "SMTP={relay}", "MAIL_FROM=desk@gym.example"]
}

pub fn with_server(scene: fn()) {
  test_db.run(main.main, database.Migrations.steps, settings: settings().map(it => it[..]), scene)
}

pub fn go_to(date: Str) {
  move_clock((time.parse("{date}T09:00:00Z") else panic("a test has a bad date")) - Clock.now())
}

pub fn in_june_2030(scene: fn()) {
  with_server(() => {
    go_to("2030-06-01")
    scene()
  })
}

pub fn run_sql(statement: Sql) {
  with db.Pool = db.new_pool(), db.Db = test_db.of_scene() {
    _ = db.execute(db.unchecked(statement))
  }
}

pub fn is_refused(reply: Reply, code: Str) -> Bool {
  reply.status() == 409 and reply.text_at("code") == code
}

pub fn with_token(name: Str, token: Str) -> TestClient {
  as_user(name).with_header("authorization", "Bearer {token}")
}

pub fn staff() -> TestClient { with_token("staff", staff_token) }

pub fn new_member(name: Str, starts_on: Str = "2027-01-15", ends_on: Str = "2028-01-14") -> Text {
  json.object()
    .put("name", name)
    .put("email", "{name}@example.com")
    .put("starts_on", starts_on)
    .put("ends_on", ends_on)
    .finish()
}

pub fn enroll(name: Str, starts_on: Str = "2027-01-15", ends_on: Str = "2028-01-14") -> Reply {
  staff().post("/members", new_member(name, starts_on, ends_on))
}

pub fn ask_for_code(name: Str) -> Reply {
  anonymous().post("/codes", json.object().put("email", "{name}@example.com").finish())
}

// Asks for a code, and reads it from the mail.
pub fn mailed_code(name: Str) -> Text {
  since = checkpoint()
  expect ask_for_code(name).status() == 202
  expect becomes_true(20s, () => not since.outgoing_calls("MAIL {name}@example.com").is_empty())
  code_in(last_as_reply(since.outgoing_calls("MAIL {name}@example.com")))
}

pub fn code_in(mail: Reply) -> Text {
  (_, after) = mail.body.cut_text("Your code is ")
  after?.words().first() else panic("the mail has no code")
}

pub fn send_code(name: Str, code: Str) -> Reply {
  body = json.object().put("email", "{name}@example.com").put("code", code).finish()
  anonymous().post("/sessions", body)
}

pub fn sign_in(name: Str) -> TestClient {
  with_token(name, send_code(name, mailed_code(name)).text_at("token"))
}

// Enrolls a member, and signs them in.
pub fn join(name: Str, starts_on: Str = "2027-01-15", ends_on: Str = "2028-01-14") -> TestClient {
  expect enroll(name, starts_on, ends_on).status() == 201
  sign_in(name)
}

pub fn freeze(member: TestClient, starts_on: Str, ends_on: Str) -> Reply {
  body = json.object().put("starts_on", starts_on).put("ends_on", ends_on).finish()
  member.post("/me/freezes", body)
}

pub fn renew(
  member_id: Int,
  months: Int,
  starts_on: Str? = none,
  by: TestClient = staff(),
) -> Reply {
  var body = json.object().put("months", months)
  if starts_on is some(day) { body = body.put("starts_on", day) }
  by.post("/members/{member_id}/renewals", body.finish())
}

pub fn take_back(id: Int, by: TestClient = staff()) -> Reply { by.delete("/renewals/{id}") }

pub fn correct(member_id: Int, body: Str, by: TestClient = staff()) -> Reply {
  by.patch("/members/{member_id}", body)
}

pub fn readdress(member_id: Int, name: Str, by: TestClient = staff()) -> Reply {
  correct(member_id, json.object().put("email", "{name}@example.com").finish(), by)
}
