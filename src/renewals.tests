import csv
import tasks
import time
import server/db { Schema }
import server/scenarios { Reply, TestClient, becomes_true, move_clock, set_peer, wait }
import server/test_db
import ./database
import ./main
import ./scenes { freeze, go_to, in_june_2030, is_refused, join, sign_in, staff, with_server }

with scenarios

fn term(view: Reply) -> Text {
  "{view.text_at("starts_on")} {view.text_at("original_ends_on")} {view.text_at("ends_on")}"
}

fn bills(view: Reply) -> List<Text> {
  List.filled_by(view.int_at("billing_dates.size"), at => view.text_at("billing_dates.{at}"))
}

fn join_ann() -> TestClient {
  ann = join("ann", "2030-01-15", "2031-01-14")
  expect freeze(ann, "2030-07-01", "2030-07-10").status() == 201
  ann
}

test "a renewal extends a running term, whose freezes move the new billing dates" {
  in_june_2030(() => {
    ann = join_ann()
    before = ann.get("/me")
    expect is_refused(scenes.renew(1, 114), "too_long") and ann.get("/me").body == before.body

    desk = staff().with_header("idempotency-key", "k")
    renewed = scenes.renew(1, 12, by: desk)
    expect renewed.status() == 201 and term(renewed) == "2030-01-15 2032-01-14 2032-01-24"
    expect bills(renewed)
      == bills(before) + List.filled_by(12, at => "2031-{(at + 1).zero_pad(2)}-25")
    expect renewed.json_at("renewals") == `[{"id":1,"months":12}]`
    expect renewed.json_at("earlier_terms") == "[]"

    expect scenes.renew(1, 12, by: desk).body == renewed.body
    expect staff().get("/members/1").body == renewed.body and ann.get("/me").body == renewed.body

    refused = freeze(ann, "2031-03-01", "2031-05-29")
    expect is_refused(refused, "over_limit")
    expect refused.json_at("longest_that_fits")
      == `{"starts_on":"2031-03-01","ends_on":"2031-05-19","days":80}`

    booked = freeze(ann, "2031-03-01", "2031-05-19")
    expect booked.text_at("term_ends_on") == "2032-04-13" and bills(booked)[14] == "2031-06-13"
  })
}

test "a renewal's billing dates are counted from the term's first day" {
  in_june_2030(() => {
    _ = scenes.enroll("bo", "2030-01-31", "2030-06-15")
    first = scenes.renew(1, 2)
    expect bills(first)[5..] == ["2030-06-30", "2030-07-31"]
    expect first.text_at("ends_on") == "2030-08-30"

    second = scenes.renew(1, 1)
    expect bills(second) == bills(first) + ["2030-08-31"]
    expect second.text_at("ends_on") == "2030-09-29"
    expect second.json_at("renewals") == `[{"id":1,"months":2},{"id":2,"months":1}]`
  })
}

test "a bill on the term's last day isn't added again" {
  in_june_2030(() => {
    _ = scenes.enroll("bo", "2030-05-31", "2030-06-30")
    renewed = scenes.renew(1, 1)
    expect bills(renewed) == ["2030-05-31", "2030-06-30", "2030-07-31"]
    expect renewed.text_at("ends_on") == "2030-08-30"
  })
}

test "a term is extended up to its last day, by staff, for 1 to 120 months" {
  in_june_2030(() => {
    di = join("di", "2029-06-02", "2030-06-01")
    expect is_refused(scenes.renew(1, 1, "2030-06-02"), "still_running")
    expect scenes.renew(1, 0).status() == 400 and scenes.renew(1, 121).status() == 400
    expect scenes.renew(1, 1, by: di).status() == 403 and scenes.renew(2, 1).status() == 404

    renewed = scenes.renew(1, 1)
    expect bills(renewed)[12..] == ["2030-06-02"] and renewed.text_at("ends_on") == "2030-07-01"

    go_to("2030-07-02")
    expect is_refused(scenes.renew(1, 1), "term_ended")
  })
}

test "a term that only a freeze has kept running is extended" {
  in_june_2030(() => {
    _ = freeze(join("ann", "2030-05-06", "2030-06-05"), "2030-06-05", "2030-06-14")
    go_to("2030-06-15")
    renewed = scenes.renew(1, 1)
    expect bills(renewed) == ["2030-05-06", "2030-06-16"]
    expect term(renewed) == "2030-05-06 2030-07-05 2030-07-15"
  })
}

test "a member may have 120 billing dates after today, and an original end in 2999" {
  in_june_2030(() => {
    // She has been billed today, and has one bill to come.
    _ = scenes.enroll("ann", "2021-01-01", "2030-07-31")
    expect is_refused(scenes.renew(1, 120), "too_long")
    expect scenes.renew(1, 119).text_at("ends_on") == "2040-06-30"
    expect is_refused(scenes.renew(1, 1), "too_long")

    _ = freeze(join("bo", "2999-01-01", "2999-10-31"), "2999-02-01", "2999-02-10")
    expect is_refused(scenes.renew(2, 3), "too_long")
    expect term(scenes.renew(2, 2)) == "2999-01-01 2999-12-31 3000-01-10"
    _ = scenes.enroll("cy", "2999-01-02", "2999-12-01")
    expect is_refused(scenes.renew(3, 1), "too_long")
  })
}

test "a renewal's reply lists the freezes by their dates, as the member's page does" {
  in_june_2030(() => {
    ann = join_ann()
    _ = freeze(ann, "2030-06-10", "2030-06-11")
    renewed = scenes.renew(1, 1)
    expect renewed.int_at("freezes.0.id") == 2 and renewed.body == ann.get("/me").body
  })
}

// ## New terms

// His term ended on 2030-04-29. This has to be called before June 2030, and goes on to that month.
fn join_cy() -> TestClient {
  expect freeze(join("cy", "2029-03-01", "2030-02-28"), "2030-01-01", "2030-03-01").status() == 201
  go_to("2030-06-01")
  sign_in("cy")
}

const cys_first_term =
  `[{"starts_on":"2029-03-01","original_ends_on":"2030-02-28","ends_on":"2030-04-29"}]`

test "once a term is over, a renewal begins a new one, which the old freezes don't move" {
  with_server(() => {
    before = join_cy().get("/me")
    expect is_refused(scenes.renew(1, 6), "term_ended")
    expect is_refused(scenes.renew(1, 6, "2030-05-31"), "too_soon")
    expect staff().get("/members/1").body == before.body

    renewed = scenes.renew(1, 6, "2030-06-10")
    expect renewed.status() == 201 and term(renewed) == "2030-06-10 2030-12-09 2030-12-09"
    expect bills(before).size == 12 and bills(before)[11] == "2030-04-02"
    expect bills(renewed)
      == bills(before) + List.filled_by(6, at => "2030-{(at + 6).zero_pad(2)}-10")
    expect renewed.json_at("earlier_terms") == cys_first_term
    expect renewed.json_at("freezes") == before.json_at("freezes")
    expect staff().get("/members/1").body == renewed.body
  })
}

test "an earlier term's freezes count toward the limit, and stay in the sheets" {
  with_server(() => {
    cy = join_cy()
    renewed = scenes.renew(1, 6, "2030-06-10")
    expect is_refused(freeze(cy, "2030-06-05", "2030-06-12"), "outside_term")
    refused = freeze(cy, "2030-07-01", "2030-08-15")
    expect is_refused(refused, "over_limit") and refused.int_at("longest_that_fits.days") == 30

    booked = freeze(cy, "2030-07-01", "2030-07-30")
    expect booked.text_at("term_ends_on") == "2031-01-08"
    expect bills(booked)[..14] == bills(renewed)[..13] + ["2030-08-09"]
    expect cy.get("/me").json_at("earlier_terms") == cys_first_term
    sheet = csv.rows(staff().get("/freezes.csv?month=2030-01").body, ',')
    expect sheet.size == 2 and sheet[1][4..] == ["2030-01-01", "2030-03-01", "60", "31"]

    expect is_refused(cy.delete("/me/freezes/1"), "started")
    expect cy.delete("/me/freezes/2").status() == 204 and cy.get("/me").body == renewed.body
  })
}

test "members are listed by their latest term's end" {
  with_server(() => {
    _ = scenes.enroll("ann", "2030-01-15", "2031-01-24")
    cy = join_cy()
    expect staff().get("/members?ending=2030-04").text_at("items.0.name") == "cy"
    _ = scenes.renew(2, 6, "2030-06-10")
    _ = freeze(cy, "2030-07-01", "2030-07-30")

    anns = `{"id":1,"name":"ann","email":"ann@example.com","ends_on":"2031-01-24"}`
    cys = `{"id":2,"name":"cy","email":"cy@example.com","ends_on":"2031-01-08"}`
    for (query, items) in [
      ("ending=2031-01", "[{anns},{cys}]"),
      ("ending=2030-04", "[]"),
      ("email=CY@Example.com", "[{cys}]"),
      ("email=CY@Example.com&ending=2031-02", "[]"),
    ] {
      expect staff().get("/members?{query}").json_at("items") == items
    }
  })
}

test "a new term that hasn't begun is extended, monthly from its own first day" {
  in_june_2030(() => {
    _ = scenes.enroll("ed", "2029-01-01", "2029-01-31")
    _ = scenes.renew(1, 1, "2030-08-31")
    expect is_refused(scenes.renew(1, 1, "2030-07-01"), "still_running")
    renewed = scenes.renew(1, 2)
    expect bills(renewed) == ["2029-01-01", "2030-08-31", "2030-09-30", "2030-10-31"]
    expect term(renewed) == "2030-08-31 2030-11-29 2030-11-29"
    expect renewed.int_at("earlier_terms.size") == 1

    go_to("2030-11-30")
    again = scenes.renew(1, 1, "2030-11-30")
    expect again.text_at("earlier_terms.0.ends_on") == "2029-01-31"
    expect again.text_at("earlier_terms.1.ends_on") == "2030-11-29"
  })
}

test "a new term's bill that's due today isn't one of the 120 to come" {
  in_june_2030(() => {
    for name in ["ed", "flo"] { _ = scenes.enroll(name, "2029-01-01", "2029-12-31") }
    expect scenes.renew(1, 120, "2030-06-01").status() == 201 and scenes.renew(1, 1).status() == 201
    expect is_refused(scenes.renew(1, 1), "too_long")
    expect scenes.renew(2, 120, "2030-06-02").status() == 201
    expect is_refused(scenes.renew(2, 1), "too_long")
  })
}

// The claims say nothing of a call that panics, as one would if a date left the calendar.
test "a new term's earliest and latest dates get ordinary answers" {
  in_june_2030(() => {
    _ = scenes.enroll("ed", "1900-01-01", "1900-01-01")
    expect is_refused(scenes.renew(1, 1, "0000-01-01"), "too_soon")
    for starts_on in ["2999-12-02", "3000-01-01", "9999-12-31"] {
      expect is_refused(scenes.renew(1, each(1, 120), starts_on), "too_long")
    }

    expect scenes.renew(1, 1, "2030-06-31").status() == 400
    expect scenes.renew(1, 1, "2999-12-01").text_at("ends_on") == "2999-12-31"
  })
}

// ## Taking one back

test "a renewal is taken back once no freeze starts in the days that it added" {
  in_june_2030(() => {
    ann = join_ann()
    before = ann.get("/me")
    _ = scenes.renew(1, 12)
    id = freeze(ann, "2031-03-01", "2031-05-19").int_at("id")
    frozen = ann.get("/me")
    expect is_refused(scenes.take_back(1), "later_freeze") and ann.get("/me").body == frozen.body

    expect ann.delete("/me/freezes/{id}").status() == 204
    expect scenes.take_back(1, by: ann).status() == 403 and scenes.take_back(1).status() == 204
    after = ann.get("/me")
    expect after.body == before.body and bills(after).size == 12
    expect after.text_at("ends_on") == "2031-01-24" and after.json_at("renewals") == "[]"
    expect scenes.take_back(1).status() == 404
  })
}

test "only the latest renewal is taken back, and only before its first day" {
  in_june_2030(() => {
    _ = scenes.enroll("bo", "2030-01-31", "2030-06-15")
    first = scenes.renew(1, 2)
    _ = scenes.renew(1, 1)
    go_to("2030-06-15")
    expect is_refused(scenes.take_back(1), "later_renewal")
    go_to("2030-06-16")
    expect is_refused(scenes.take_back(1), "started") and scenes.take_back(2).status() == 204
    expect staff().get("/members/1").body == first.body
      and is_refused(scenes.take_back(1), "started")
  })
}

test "a new term is taken back, unless it starts today" {
  in_june_2030(() => {
    before = scenes.enroll("ed", "2029-01-01", "2029-12-31")
    expect scenes.renew(1, 12, "2030-07-01").status() == 201 and scenes.take_back(1).status() == 204
    expect staff().get("/members/1").body == before.body

    renewed = scenes.renew(1, 12, "2030-06-01")
    expect bills(renewed)[12] == "2030-06-01" and renewed.text_at("ends_on") == "2031-05-31"
    expect is_refused(scenes.take_back(renewed.int_at("renewals.0.id")), "started")
  })
}

test "a freeze that's booked after a renewal moves the first day that it added" {
  in_june_2030(() => {
    ann = join("ann", "2030-05-11", "2030-06-10")
    _ = scenes.renew(1, 1)
    _ = freeze(ann, "2030-06-10", "2030-06-19")  // It starts on the old last day, and runs past it.
    _ = freeze(ann, "2030-06-21", "2030-06-22")
    expect is_refused(scenes.take_back(1), "later_freeze")
      and ann.delete("/me/freezes/2").status() == 204

    if each(false, true) {
      go_to("2030-06-21")
      expect is_refused(scenes.take_back(1), "started")
    } else {
      go_to("2030-06-20")
      expect scenes.take_back(1).status() == 204
      expect term(staff().get("/members/1")) == "2030-05-11 2030-06-10 2030-06-20"
    }
  })
}

test "canceling a freeze can leave a later one in the days that a renewal added" {
  in_june_2030(() => {
    ann = join("ann", "2030-05-21", "2030-06-20")
    _ = freeze(ann, "2030-06-05", "2030-06-14")
    _ = freeze(ann, "2030-06-25", "2030-06-26")
    _ = scenes.renew(1, 1)
    expect ann.delete("/me/freezes/1").status() == 204
      and is_refused(scenes.take_back(1), "later_freeze")
  })
}

test "a retry gets the first reply, even once the renewal has been taken back" {
  in_june_2030(() => {
    before = scenes.enroll("ann", "2030-01-15", "2031-01-14")
    desk = staff().with_header("idempotency-key", "renew")
    renewed = scenes.renew(1, 12, by: desk)
    undoer = staff().with_header("idempotency-key", "undo")
    expect scenes.take_back(1, by: undoer).status() == 204
      and scenes.take_back(1, by: undoer).status() == 204

    again = scenes.renew(1, 12, by: desk)
    expect again.status() == 201 and again.body == renewed.body
    expect staff().get("/members/1").body == before.body
  })
}

// ## Midnight, races and faults

// Each trip to the database takes a second, and midnight falls in each of a change's trips in turn.
// Only the last, which commits it, may run on into the day after the term.
test "a term isn't extended or cut back by a change that's held up until the day after it" {
  set_time_limit(120s)
  with_server(() => {
    _ = scenes.enroll("ann", "2027-02-02", "2027-03-01")
    is_renewing = each(true, false)
    if not is_renewing { expect scenes.renew(1, 1).status() == 201 }

    midnight = time.parse("2027-03-02T00:00:00Z") else panic("that's a time")
    move_clock(midnight - 1m - Clock.now())
    before = staff().get("/members/1").body
    desk = if each(false, true) { staff().with_header("idempotency-key", "k") } else { staff() }
    seconds_left = each(0..=12)
    wait(midnight - 500ms - 1s * seconds_left - Clock.now())
    set_peer("sql", :slow(1s))
    reply = renew_or_take_back(desk, is_renewing)
    is_in_time = Clock.now() < midnight + 1s
    set_peer("sql", :ok)

    expect is_in_time or seconds_left < 12  // So no trip has been left out.
    expect (reply.status() == if is_renewing { 201 } else { 204 }) == is_in_time
    expect (staff().get("/members/1").body != before) == is_in_time
    if not is_in_time {
      refused = if reply.status() == 503 { renew_or_take_back(desk, is_renewing) } else { reply }
      expect is_refused(refused, if is_renewing { "term_ended" } else { "started" })
    }
  })
}

fn renew_or_take_back(desk: TestClient, is_renewing: Bool) -> Reply {
  if is_renewing { scenes.renew(1, 1, by: desk) } else { scenes.take_back(1, by: desk) }
}

test "renewals that come together can't pass the limit between them, or begin two terms" {
  with_server(() => {
    _ = scenes.enroll("ann")
    _ = scenes.enroll("ed", "2026-01-01", "2026-12-31")
    replies = simulate(only: [], () => tasks.map_index(5, i => {
      if i < 3 { scenes.renew(1, 50) } else { scenes.renew(2, 1, "2027-0{i + 1}-01") }
    }))

    codes = replies.filter(reply => reply.status() != 201).map(reply => reply.text_at("code"))
    expect codes == ["too_long", "still_running"]
    (ann, ed) = (staff().get("/members/1"), staff().get("/members/2"))
    expect bills(ann).size == 112 and ann.text_at("ends_on") == "2036-05-14"
    expect bills(ed).size == 13 and ed.int_at("earlier_terms.size") == 1
  })
}

test "taking a renewal back and a freeze that needs its days can't both succeed" {
  with_server(() => {
    ann = join("ann", "2027-04-01", "2027-04-30")
    _ = scenes.renew(1, 1)

    // A booking first makes two trips to the database for its token, so the desk may make some too.
    reads = each(0..=2)
    (taken_back, booked) = simulate(
      only: [],
      () => tasks.all(
        () => {
          for _ in 0..reads { _ = staff().get("/members") }
          scenes.take_back(1)
        },
        () => freeze(ann, "2027-05-05", "2027-05-06"),
      ),
    )

    ends_on = ann.get("/me").text_at("ends_on")
    if taken_back.status() == 204 {
      expect is_refused(booked, "outside_term") and ends_on == "2027-04-30"
    } else {
      expect is_refused(taken_back, "later_freeze") and ends_on == "2027-06-02"
    }
  })
}

test "a renewal that's taken back twice at the same moment is removed once" {
  with_server(() => {
    _ = scenes.enroll("ann")
    before = scenes.renew(1, 1).body
    _ = scenes.renew(1, 1)
    statuses = simulate(only: [], () => tasks.map_index(2, _ => scenes.take_back(2).status()))
    expect statuses.sorted() == [204, 404] and staff().get("/members/1").body == before
  })
}

test "a renewal, or its taking back, is done once when it's retried after a fault" {
  set_time_limit(5m)
  with_server(() => {
    _ = scenes.enroll("ann")
    is_renewing = each(true, false)
    if not is_renewing { expect scenes.renew(1, 1).status() == 201 }

    desk = staff().with_header("idempotency-key", "k")
    _ = simulate(() => renew_or_take_back(desk, is_renewing))
    expect becomes_true(2m, () => {
      renew_or_take_back(desk, is_renewing).end is :status(status)
        and status == if is_renewing { 201 } else { 204 }
    })

    ann = staff().get("/members/1")
    expect ann.int_at("renewals.size") == Int(is_renewing)
    expect bills(ann).size == 12 + Int(is_renewing)
  })
}

// ## Members from before there were renewals

test "a member who was stored before the renewal table existed is renewed" {
  test_db.run(
    main.main,
    database.Migrations.steps[..10],
    settings: scenes.settings().map(it => it[..]),
    inserts: [
      """
        insert into member (name, email, starts_on, original_ends_on, ends_on)
        values ('ann', 'ann@example.com', '2027-02-15', '2027-04-14', '2027-04-24');
        insert into bill (member_id, number, original_on, due_on)
        values (1, 1, '2027-02-15', '2027-02-15'), (1, 2, '2027-03-15', '2027-03-25');
        insert into freeze_period (member_id, starts_on, ends_on)
        values (1, '2027-02-20', '2027-03-01')
        """,
    ],
    () => {
      before = staff().get("/members/1")
      expect before.json_at("earlier_terms") == "[]" and before.json_at("renewals") == "[]"
      expect bills(scenes.renew(1, 1)) == ["2027-02-15", "2027-03-25", "2027-04-25"]
      expect scenes.take_back(1).status() == 204 and staff().get("/members/1").body == before.body

      go_to("2027-04-25")
      expect scenes.renew(1, 1, "2027-04-25").text_at("earlier_terms.0.ends_on") == "2027-04-24"
    },
  )
}
