// The people here are those of the cases in the ticket that asked for renewals.
import csv
import time
import server/scenarios { Reply, TestClient, move_clock }
import ./scenes { freeze, join, sign_in, staff, with_server }

with scenarios

fn go_to(date: Str) {
  move_clock((time.parse("{date}T09:00:00Z") else panic("a test has a bad date")) - Clock.now())
}

fn in_june_2030(scene: fn()) {
  with_server(() => {
    go_to("2030-06-01")
    scene()
  })
}

fn is_refused(reply: Reply, code: Str) -> Bool {
  reply.status() == 409 and reply.text_at("code") == code
}

fn term(view: Reply) -> Text {
  "{view.text_at("starts_on")} {view.text_at("original_ends_on")} {view.text_at("ends_on")}"
}

fn bills(view: Reply) -> List<Text> {
  List.filled_by(view.int_at("billing_dates.size"), at => view.text_at("billing_dates.{at}"))
}

fn join_ann() -> TestClient {
  ann = join("ann", "2030-01-15", "2031-01-14")
  expect freeze(ann, "2030-07-01", "2030-07-10").status() == 201
  ann
}

test "a renewal extends a running term, whose freezes move the new billing dates" {
  in_june_2030(() => {
    ann = join_ann()
    before = ann.get("/me")
    expect is_refused(scenes.renew(1, 114), "too_long") and ann.get("/me").body == before.body

    desk = staff().with_header("idempotency-key", "k")
    renewed = scenes.renew(1, 12, by: desk)
    expect renewed.status() == 201 and term(renewed) == "2030-01-15 2032-01-14 2032-01-24"
    expect bills(renewed)
      == bills(before) + List.filled_by(12, at => "2031-{(at + 1).zero_pad(2)}-25")
    expect renewed.json_at("renewals") == `[{"id":1,"months":12}]`
    expect renewed.json_at("earlier_terms") == "[]"

    expect scenes.renew(1, 12, by: desk).body == renewed.body
    expect staff().get("/members/1").body == renewed.body and ann.get("/me").body == renewed.body

    refused = freeze(ann, "2031-03-01", "2031-05-29")
    expect is_refused(refused, "over_limit")
    expect refused.json_at("longest_that_fits")
      == `{"starts_on":"2031-03-01","ends_on":"2031-05-19","days":80}`

    booked = freeze(ann, "2031-03-01", "2031-05-19")
    expect booked.text_at("term_ends_on") == "2032-04-13" and bills(booked)[14] == "2031-06-13"
  })
}

test "a renewal's billing dates are counted from the term's first day" {
  in_june_2030(() => {
    _ = scenes.enroll("bo", "2030-01-31", "2030-06-15")
    first = scenes.renew(1, 2)
    expect bills(first)[5..] == ["2030-06-30", "2030-07-31"]
    expect first.text_at("ends_on") == "2030-08-30"

    second = scenes.renew(1, 1)
    expect bills(second) == bills(first) + ["2030-08-31"]
    expect second.text_at("ends_on") == "2030-09-29"
    expect second.json_at("renewals") == `[{"id":1,"months":2},{"id":2,"months":1}]`
  })
}

test "a bill on the term's last day isn't added again" {
  in_june_2030(() => {
    _ = scenes.enroll("bo", "2030-05-31", "2030-06-30")
    renewed = scenes.renew(1, 1)
    expect bills(renewed) == ["2030-05-31", "2030-06-30", "2030-07-31"]
    expect renewed.text_at("ends_on") == "2030-08-30"
  })
}

test "a term is extended up to its last day, by staff, for 1 to 120 months" {
  in_june_2030(() => {
    di = join("di", "2029-06-02", "2030-06-01")
    expect is_refused(scenes.renew(1, 1, "2030-06-02"), "still_running")
    expect scenes.renew(1, 0).status() == 400 and scenes.renew(1, 121).status() == 400
    expect scenes.renew(1, 1, by: di).status() == 403 and scenes.renew(2, 1).status() == 404

    renewed = scenes.renew(1, 1)
    expect bills(renewed)[12..] == ["2030-06-02"] and renewed.text_at("ends_on") == "2030-07-01"

    go_to("2030-07-02")
    expect is_refused(scenes.renew(1, 1), "term_ended")
  })
}

test "a term that only a freeze has kept running is extended" {
  in_june_2030(() => {
    _ = freeze(join("ann", "2030-05-06", "2030-06-05"), "2030-06-05", "2030-06-14")
    go_to("2030-06-15")
    renewed = scenes.renew(1, 1)
    expect bills(renewed) == ["2030-05-06", "2030-06-16"]
    expect term(renewed) == "2030-05-06 2030-07-05 2030-07-15"
  })
}

test "a member may have 120 billing dates after today, and an original end in 2999" {
  in_june_2030(() => {
    // She has been billed today, and has one bill to come.
    _ = scenes.enroll("ann", "2021-01-01", "2030-07-31")
    expect is_refused(scenes.renew(1, 120), "too_long")
    expect scenes.renew(1, 119).text_at("ends_on") == "2040-06-30"
    expect is_refused(scenes.renew(1, 1), "too_long")

    _ = freeze(join("bo", "2999-01-01", "2999-10-31"), "2999-02-01", "2999-02-10")
    expect is_refused(scenes.renew(2, 3), "too_long")
    expect term(scenes.renew(2, 2)) == "2999-01-01 2999-12-31 3000-01-10"
    _ = scenes.enroll("cy", "2999-01-02", "2999-12-01")
    expect is_refused(scenes.renew(3, 1), "too_long")
  })
}

test "a renewal's reply lists the freezes by their dates, as the member's page does" {
  in_june_2030(() => {
    ann = join_ann()
    _ = freeze(ann, "2030-06-10", "2030-06-11")
    renewed = scenes.renew(1, 1)
    expect renewed.int_at("freezes.0.id") == 2 and renewed.body == ann.get("/me").body
  })
}

// ## New terms

// His term ended on 2030-04-29. This has to be called before June 2030, and goes on to that month.
fn join_cy() -> TestClient {
  expect freeze(join("cy", "2029-03-01", "2030-02-28"), "2030-01-01", "2030-03-01").status() == 201
  go_to("2030-06-01")
  sign_in("cy")
}

const cys_first_term =
  `[{"starts_on":"2029-03-01","original_ends_on":"2030-02-28","ends_on":"2030-04-29"}]`

test "once a term is over, a renewal begins a new one, which the old freezes don't move" {
  with_server(() => {
    before = join_cy().get("/me")
    expect is_refused(scenes.renew(1, 6), "term_ended")
    expect is_refused(scenes.renew(1, 6, "2030-05-31"), "too_soon")
    expect staff().get("/members/1").body == before.body

    renewed = scenes.renew(1, 6, "2030-06-10")
    expect renewed.status() == 201 and term(renewed) == "2030-06-10 2030-12-09 2030-12-09"
    expect bills(before).size == 12 and bills(before)[11] == "2030-04-02"
    expect bills(renewed)
      == bills(before) + List.filled_by(6, at => "2030-{(at + 6).zero_pad(2)}-10")
    expect renewed.json_at("earlier_terms") == cys_first_term
    expect renewed.json_at("freezes") == before.json_at("freezes")
    expect staff().get("/members/1").body == renewed.body
  })
}

test "an earlier term's freezes count toward the limit, and stay in the sheets" {
  with_server(() => {
    cy = join_cy()
    renewed = scenes.renew(1, 6, "2030-06-10")
    expect is_refused(freeze(cy, "2030-06-05", "2030-06-12"), "outside_term")
    refused = freeze(cy, "2030-07-01", "2030-08-15")
    expect is_refused(refused, "over_limit") and refused.int_at("longest_that_fits.days") == 30

    booked = freeze(cy, "2030-07-01", "2030-07-30")
    expect booked.text_at("term_ends_on") == "2031-01-08"
    expect bills(booked)[..14] == bills(renewed)[..13] + ["2030-08-09"]
    expect cy.get("/me").json_at("earlier_terms") == cys_first_term
    sheet = csv.rows(staff().get("/freezes.csv?month=2030-01").body, ',')
    expect sheet.size == 2 and sheet[1][4..] == ["2030-01-01", "2030-03-01", "60", "31"]

    expect is_refused(cy.delete("/me/freezes/1"), "started")
    expect cy.delete("/me/freezes/2").status() == 204 and cy.get("/me").body == renewed.body
  })
}

test "members are listed by their latest term's end" {
  with_server(() => {
    _ = scenes.enroll("ann", "2030-01-15", "2031-01-24")
    cy = join_cy()
    expect staff().get("/members?ending=2030-04").text_at("items.0.name") == "cy"
    _ = scenes.renew(2, 6, "2030-06-10")
    _ = freeze(cy, "2030-07-01", "2030-07-30")

    anns = `{"id":1,"name":"ann","email":"ann@example.com","ends_on":"2031-01-24"}`
    cys = `{"id":2,"name":"cy","email":"cy@example.com","ends_on":"2031-01-08"}`
    for (query, items) in [
      ("ending=2031-01", "[{anns},{cys}]"),
      ("ending=2030-04", "[]"),
      ("email=CY@Example.com", "[{cys}]"),
      ("email=CY@Example.com&ending=2031-02", "[]"),
    ] {
      expect staff().get("/members?{query}").json_at("items") == items
    }
  })
}

test "a new term that hasn't begun is extended, monthly from its own first day" {
  in_june_2030(() => {
    _ = scenes.enroll("ed", "2029-01-01", "2029-01-31")
    _ = scenes.renew(1, 1, "2030-08-31")
    expect is_refused(scenes.renew(1, 1, "2030-07-01"), "still_running")
    renewed = scenes.renew(1, 2)
    expect bills(renewed) == ["2029-01-01", "2030-08-31", "2030-09-30", "2030-10-31"]
    expect term(renewed) == "2030-08-31 2030-11-29 2030-11-29"
    expect renewed.int_at("earlier_terms.size") == 1

    go_to("2030-11-30")
    again = scenes.renew(1, 1, "2030-11-30")
    expect again.text_at("earlier_terms.0.ends_on") == "2029-01-31"
    expect again.text_at("earlier_terms.1.ends_on") == "2030-11-29"
  })
}

test "a new term's bill that's due today isn't one of the 120 to come" {
  in_june_2030(() => {
    for name in ["ed", "flo"] { _ = scenes.enroll(name, "2029-01-01", "2029-12-31") }
    expect scenes.renew(1, 120, "2030-06-01").status() == 201 and scenes.renew(1, 1).status() == 201
    expect is_refused(scenes.renew(1, 1), "too_long")
    expect scenes.renew(2, 120, "2030-06-02").status() == 201
    expect is_refused(scenes.renew(2, 1), "too_long")
  })
}

// The claims say nothing of a call that panics, as one would if a date left the calendar.
test "a new term's earliest and latest dates get ordinary answers" {
  in_june_2030(() => {
    _ = scenes.enroll("ed", "1900-01-01", "1900-01-01")
    expect is_refused(scenes.renew(1, 1, "0000-01-01"), "too_soon")
    for starts_on in ["2999-12-02", "3000-01-01", "9999-12-31"] {
      expect is_refused(scenes.renew(1, each(1, 120), starts_on), "too_long")
    }

    expect scenes.renew(1, 1, "2030-06-31").status() == 400
    expect scenes.renew(1, 1, "2999-12-01").text_at("ends_on") == "2999-12-31"
  })
}

// ## Taking one back

test "a renewal is taken back once no freeze starts in the days that it added" {
  in_june_2030(() => {
    ann = join_ann()
    before = ann.get("/me")
    _ = scenes.renew(1, 12)
    id = freeze(ann, "2031-03-01", "2031-05-19").int_at("id")
    frozen = ann.get("/me")
    expect is_refused(scenes.take_back(1), "later_freeze") and ann.get("/me").body == frozen.body

    expect ann.delete("/me/freezes/{id}").status() == 204
    expect scenes.take_back(1, by: ann).status() == 403 and scenes.take_back(1).status() == 204
    after = ann.get("/me")
    expect after.body == before.body and bills(after).size == 12
    expect after.text_at("ends_on") == "2031-01-24" and after.json_at("renewals") == "[]"
    expect scenes.take_back(1).status() == 404
  })
}

test "only the latest renewal is taken back, and only before its first day" {
  in_june_2030(() => {
    _ = scenes.enroll("bo", "2030-01-31", "2030-06-15")
    first = scenes.renew(1, 2)
    _ = scenes.renew(1, 1)
    go_to("2030-06-15")
    expect is_refused(scenes.take_back(1), "later_renewal")
    go_to("2030-06-16")
    expect is_refused(scenes.take_back(1), "started") and scenes.take_back(2).status() == 204
    expect staff().get("/members/1").body == first.body
      and is_refused(scenes.take_back(1), "started")
  })
}

test "a new term is taken back, unless it starts today" {
  in_june_2030(() => {
    before = scenes.enroll("ed", "2029-01-01", "2029-12-31")
    expect scenes.renew(1, 12, "2030-07-01").status() == 201 and scenes.take_back(1).status() == 204
    expect staff().get("/members/1").body == before.body

    renewed = scenes.renew(1, 12, "2030-06-01")
    expect bills(renewed)[12] == "2030-06-01" and renewed.text_at("ends_on") == "2031-05-31"
    expect is_refused(scenes.take_back(renewed.int_at("renewals.0.id")), "started")
  })
}

test "a freeze that's booked after a renewal moves the first day that it added" {
  in_june_2030(() => {
    ann = join("ann", "2030-05-11", "2030-06-10")
    _ = scenes.renew(1, 1)
    _ = freeze(ann, "2030-06-10", "2030-06-19")  // It starts on the old last day, and runs past it.
    _ = freeze(ann, "2030-06-21", "2030-06-22")
    expect is_refused(scenes.take_back(1), "later_freeze")
      and ann.delete("/me/freezes/2").status() == 204

    if each(false, true) {
      go_to("2030-06-21")
      expect is_refused(scenes.take_back(1), "started")
    } else {
      go_to("2030-06-20")
      expect scenes.take_back(1).status() == 204
      expect term(staff().get("/members/1")) == "2030-05-11 2030-06-10 2030-06-20"
    }
  })
}

test "canceling a freeze can leave a later one in the days that a renewal added" {
  in_june_2030(() => {
    ann = join("ann", "2030-05-21", "2030-06-20")
    _ = freeze(ann, "2030-06-05", "2030-06-14")
    _ = freeze(ann, "2030-06-25", "2030-06-26")
    _ = scenes.renew(1, 1)
    expect ann.delete("/me/freezes/1").status() == 204
      and is_refused(scenes.take_back(1), "later_freeze")
  })
}

test "a retry gets the first reply, even once the renewal has been taken back" {
  in_june_2030(() => {
    before = scenes.enroll("ann", "2030-01-15", "2031-01-14")
    desk = staff().with_header("idempotency-key", "renew")
    renewed = scenes.renew(1, 12, by: desk)
    undoer = staff().with_header("idempotency-key", "undo")
    expect scenes.take_back(1, by: undoer).status() == 204
      and scenes.take_back(1, by: undoer).status() == 204

    again = scenes.renew(1, 12, by: desk)
    expect again.status() == 201 and again.body == renewed.body
    expect staff().get("/members/1").body == before.body
  })
}
