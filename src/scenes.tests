// Helpers for the tests that run the real server beside an empty database, on a simulated network
// and clock. Each scene begins on 2027-03-01, just after 09:00 UTC.
import json
import server/db { Schema }
import server/scenarios { Reply, TestClient, as_user }
import server/test_db
import ./database
import ./main

const staff_token: Str = "the-staff-token-for-tests"

pub fn with_server(scene: fn()) {
  test_db.run(main.main, database.Migrations.steps, settings: ["STAFF_TOKEN={staff_token}"], scene)
}

pub fn with_token(name: Str, token: Str) -> TestClient {
  as_user(name).with_header("authorization", "Bearer {token}")
}

pub fn staff() -> TestClient { with_token("staff", staff_token) }

pub fn new_member(name: Str, starts_on: Str = "2027-01-15", ends_on: Str = "2028-01-14") -> Text {
  json.object()
    .put("name", name)
    .put("email", "{name}@example.com")
    .put("starts_on", starts_on)
    .put("ends_on", ends_on)
    .finish()
}

pub fn enroll(name: Str, starts_on: Str = "2027-01-15", ends_on: Str = "2028-01-14") -> Reply {
  staff().post("/members", new_member(name, starts_on, ends_on))
}
