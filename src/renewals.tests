// The people here are those of the cases in the ticket that asked for renewals.
import time
import server/scenarios { Reply, TestClient, move_clock }
import ./scenes { freeze, join, sign_in, staff, with_server }

with scenarios

fn go_to(date: Str) {
  move_clock((time.parse("{date}T09:00:00Z") else panic("a test has a bad date")) - Clock.now())
}

fn in_june_2030(scene: fn()) {
  with_server(() => {
    go_to("2030-06-01")
    scene()
  })
}

fn is_refused(reply: Reply, code: Str) -> Bool {
  reply.status() == 409 and reply.text_at("code") == code
}

fn term(view: Reply) -> Text {
  "{view.text_at("starts_on")} {view.text_at("original_ends_on")} {view.text_at("ends_on")}"
}

fn bills(view: Reply) -> List<Text> {
  List.filled_by(view.int_at("billing_dates.size"), at => view.text_at("billing_dates.{at}"))
}

fn join_ann() -> TestClient {
  ann = join("ann", "2030-01-15", "2031-01-14")
  expect freeze(ann, "2030-07-01", "2030-07-10").status() == 201
  ann
}

test "a renewal extends a running term, whose freezes move the new billing dates" {
  in_june_2030(() => {
    ann = join_ann()
    before = ann.get("/me")
    expect is_refused(scenes.renew(1, 114), "too_long") and ann.get("/me").body == before.body

    desk = staff().with_header("idempotency-key", "k")
    renewed = scenes.renew(1, 12, by: desk)
    expect renewed.status() == 201 and term(renewed) == "2030-01-15 2032-01-14 2032-01-24"
    expect bills(renewed)
      == bills(before) + List.filled_by(12, at => "2031-{(at + 1).zero_pad(2)}-25")
    expect renewed.json_at("renewals") == `[{"id":1,"months":12}]`

    expect scenes.renew(1, 12, by: desk).body == renewed.body
    expect staff().get("/members/1").body == renewed.body and ann.get("/me").body == renewed.body

    refused = freeze(ann, "2031-03-01", "2031-05-29")
    expect is_refused(refused, "over_limit")
    expect refused.json_at("longest_that_fits")
      == `{"starts_on":"2031-03-01","ends_on":"2031-05-19","days":80}`

    booked = freeze(ann, "2031-03-01", "2031-05-19")
    expect booked.text_at("term_ends_on") == "2032-04-13" and bills(booked)[14] == "2031-06-13"
  })
}

test "a renewal's billing dates are counted from the term's first day" {
  in_june_2030(() => {
    _ = scenes.enroll("bo", "2030-01-31", "2030-06-15")
    first = scenes.renew(1, 2)
    expect bills(first)[5..] == ["2030-06-30", "2030-07-31"]
    expect first.text_at("ends_on") == "2030-08-30"

    second = scenes.renew(1, 1)
    expect bills(second) == bills(first) + ["2030-08-31"]
    expect second.text_at("ends_on") == "2030-09-29"
    expect second.json_at("renewals") == `[{"id":1,"months":2},{"id":2,"months":1}]`
  })
}

test "a bill on the term's last day isn't added again" {
  in_june_2030(() => {
    _ = scenes.enroll("bo", "2030-05-31", "2030-06-30")
    renewed = scenes.renew(1, 1)
    expect bills(renewed) == ["2030-05-31", "2030-06-30", "2030-07-31"]
    expect renewed.text_at("ends_on") == "2030-08-30"
  })
}

test "a term is extended up to its last day, by staff, for 1 to 120 months" {
  in_june_2030(() => {
    di = join("di", "2029-06-02", "2030-06-01")
    expect scenes.renew(1, 0).status() == 400 and scenes.renew(1, 121).status() == 400
    expect scenes.renew(1, 1, by: di).status() == 403 and scenes.renew(2, 1).status() == 404

    renewed = scenes.renew(1, 1)
    expect bills(renewed)[12..] == ["2030-06-02"] and renewed.text_at("ends_on") == "2030-07-01"

    go_to("2030-07-02")
    expect is_refused(scenes.renew(1, 1), "term_ended")
  })
}

test "a term that only a freeze has kept running is extended" {
  in_june_2030(() => {
    _ = freeze(join("ann", "2030-05-06", "2030-06-05"), "2030-06-05", "2030-06-14")
    go_to("2030-06-15")
    renewed = scenes.renew(1, 1)
    expect bills(renewed) == ["2030-05-06", "2030-06-16"]
    expect term(renewed) == "2030-05-06 2030-07-05 2030-07-15"
  })
}

test "a member may have 120 billing dates after today, and an original end in 2999" {
  in_june_2030(() => {
    // She has been billed today, and has one bill to come.
    _ = scenes.enroll("ann", "2021-01-01", "2030-07-31")
    expect is_refused(scenes.renew(1, 120), "too_long")
    expect scenes.renew(1, 119).text_at("ends_on") == "2040-06-30"
    expect is_refused(scenes.renew(1, 1), "too_long")

    _ = freeze(join("bo", "2999-01-01", "2999-10-31"), "2999-02-01", "2999-02-10")
    expect is_refused(scenes.renew(2, 3), "too_long")
    expect term(scenes.renew(2, 2)) == "2999-01-01 2999-12-31 3000-01-10"
    _ = scenes.enroll("cy", "2999-01-02", "2999-12-01")
    expect is_refused(scenes.renew(3, 1), "too_long")
  })
}

test "a renewal's reply lists the freezes by their dates, as the member's page does" {
  in_june_2030(() => {
    ann = join_ann()
    _ = freeze(ann, "2030-06-10", "2030-06-11")
    renewed = scenes.renew(1, 1)
    expect renewed.int_at("freezes.0.id") == 2 and renewed.body == ann.get("/me").body
  })
}
