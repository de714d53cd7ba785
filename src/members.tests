import server/scenarios { anonymous }
import ./scenes { new_member, staff, with_server, with_token }

with scenarios

test "only staff enroll members" {
  with_server(() => {
    expect anonymous().post("/members", new_member("ann")).status() == 401
    expect with_token("eve", "a-guess").post("/members", new_member("ann")).status() == 401
    expect scenes.enroll("ann").status() == 201
  })
}

test "an address is enrolled once, however it's spelled" {
  with_server(() => {
    expect scenes.enroll("Ann").text_at("email") == "ann@example.com"
    again = scenes.enroll("ANN")
    expect again.status() == 409 and again.text_at("code") == "email_taken"
    expect scenes.enroll("not an address").status() == 400
  })
}

test "a term lasts from one day to ten years" {
  with_server(() => {
    expect scenes.enroll("ann", "2027-03-01", "2027-02-28").text_at("code") == "bad_term"
    expect scenes.enroll("ann", "2027-03-01", "2037-03-01").text_at("code") == "bad_term"
    expect scenes.enroll("ann", "9999-12-01", "9999-12-31").status() == 400
    expect scenes.enroll("ann", "2027-03-01", "2027-03-01").status() == 201
    expect scenes.enroll("bo", "2027-03-01", "2037-02-28").status() == 201
  })
}

test "staff find a member, with their term and billing dates" {
  with_server(() => {
    enrolled = scenes.enroll("ann", "2027-01-31", "2027-04-29")
    expect enrolled.json_at("billing_dates") == `["2027-01-31","2027-02-28","2027-03-31"]`
    expect enrolled.text_at("ends_on") == "2027-04-29"

    id = staff().get("/members").int_at("items.0.id")
    expect staff().get("/members/{id}").body == enrolled.body
    expect staff().get("/members/{id + 1}").status() == 404
  })
}

test "an address that can't be sent a code isn't enrolled" {
  with_server(() => {
    for domain in ["gmail", "[1.2.3.4]"] {
      refused = staff().post("/members", new_member("ann").replace("example.com", domain))
      expect refused.status() == 400 and refused.text_at("field") == "email"
    }
  })
}
