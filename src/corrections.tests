import csv
import server/scenarios { anonymous }
import ./scenes { freeze, in_june_2030, join, staff }

with scenarios

// The name, the address and the days in the month, for each freeze.
fn sheet(month: Str) -> List<Text> {
  rows = csv.rows(staff().get("/freezes.csv?month={month}").body, ',')
  rows[1..].map(row => "{row[2]}, {row[3]}, {row[7]}")
}

test "a corrected name shows wherever the member does, and nothing else changes" {
  in_june_2030(() => {
    new = scenes.new_member("ann", "2030-01-15", "2031-01-14").replace(`"ann"`, `"Ann Lee"`)
    expect staff().post("/members", new).text_at("name") == "Ann Lee"
    ann = scenes.sign_in("ann")
    _ = freeze(ann, "2030-07-01", "2030-07-10")
    before = scenes.renew(1, 12)
    bo = scenes.enroll("bo")

    corrected = scenes.correct(1, `{"name": "Ann Park"}`)
    expect corrected.status() == 200
    expect corrected.body == before.body.replace("Ann Lee", "Ann Park")
    expect corrected.text_at("ends_on") == "2032-01-24"
    expect corrected.int_at("billing_dates.size") == 24

    expect ann.get("/me").body == corrected.body
    expect staff().get("/members/1").body == corrected.body
    expect staff().get("/members").text_at("items.0.name") == "Ann Park"
    expect staff().get("/freezes").text_at("items.0.name") == "Ann Park"
    expect sheet("2030-07") == ["Ann Park, ann@example.com, 10"]
    expect staff().get("/members/2").body == bo.body
  })
}

test "a bad correction, or one that isn't the staff's, changes nothing" {
  in_june_2030(() => {
    ann = join("ann", "2030-01-15", "2031-01-14")
    before = scenes.enroll("di", "2030-01-15", "2031-01-14")
    for body in [
      `{}`,
      `{"name": null}`,
      `{"name": ""}`,
      `{"name": 7}`,
      `{"name": "Di\u0000"}`,
      `{"name": "Diana", "email": "di"}`,
      `{"name": "Diana", "ends_on": "2031-06-14"}`,
      `{"name": "Diana", "ends_on": null}`,
      `{"name": "Diana", "id": 1}`,
    ] {
      expect scenes.correct(2, body).status() == 400
    }

    good = `{"name": "Diana"}`
    expect scenes.correct(999, good).status() == 404 and scenes.correct(999, `{}`).status() == 400
    expect scenes.correct(2, good, by: ann).status() == 403
    expect scenes.correct(1, good, by: ann).status() == 403
    expect scenes.correct(2, good, by: anonymous()).status() == 401
    expect staff().get("/members/2").body == before.body and ann.get("/me").text_at("name") == "ann"
  })
}

test "a corrected name has up to 200 characters" {
  in_june_2030(() => {
    _ = scenes.enroll("di")
    longest = "é".repeat(200)
    expect scenes.correct(1, "\{\"name\": \"{longest}e\"}").status() == 400
    expect scenes.correct(1, "\{\"name\": \"{longest}\"}").text_at("name") == longest
  })
}

test "a retry gets the first reply, and doesn't make the correction again" {
  in_june_2030(() => {
    _ = scenes.enroll("di", "2030-01-15", "2031-01-14")
    desk = staff().with_header("idempotency-key", "k")
    first = scenes.correct(1, `{"name": "Dee"}`, by: desk)
    expect scenes.correct(1, `{"name": "Diana"}`).status() == 200

    again = scenes.correct(1, `{"name": "Dee"}`, by: desk)
    expect again.status() == 200 and again.text_at("name") == "Dee" and again.body == first.body
    expect staff().get("/members/1").text_at("name") == "Diana"
  })
}
