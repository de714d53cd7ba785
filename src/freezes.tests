import tasks
import time
import server/scenarios { TestClient, becomes_true, kill, move_clock, set_peer, start, wait }
import ./scenes { freeze, join, sign_in, staff, with_server }

with scenarios

test "a freeze extends the term, and moves the later billing dates" {
  with_server(() => {
    ann = join("ann", "2027-02-15", "2027-05-14")
    booked = freeze(ann, "2027-04-01", "2027-04-10")
    expect booked.status() == 201 and booked.int_at("days") == 10
    expect booked.text_at("term_ends_on") == "2027-05-24"
    expect booked.json_at("billing_dates") == `["2027-02-15","2027-03-15","2027-04-25"]`

    kill()
    start([])
    me = ann.get("/me")
    expect me.text_at("original_ends_on") == "2027-05-14" and me.text_at("ends_on") == "2027-05-24"
    expect me.json_at("billing_dates") == booked.json_at("billing_dates")
    expect me.json_at("freezes")
      == `[{"id":1,"starts_on":"2027-04-01","ends_on":"2027-04-10","days":10}]`
  })
}

test "a refused freeze says why, and changes nothing" {
  with_server(() => {
    ann = join("ann")
    expect freeze(ann, "2027-04-01", "2027-04-10").status() == 201
    before = ann.get("/me").body

    for (starts_on, ends_on, status, code) in [
      ("2027-05-02", "2027-05-01", 400, "bad_dates"),
      ("2027-03-01", "2027-03-05", 409, "too_soon"),
      ("2028-01-25", "2028-01-26", 409, "outside_term"),
      ("2027-04-10", "2027-04-12", 409, "overlaps"),
    ] {
      refused = freeze(ann, starts_on, ends_on)
      expect refused.status() == status and refused.text_at("code") == code
    }

    expect freeze(ann, "2027-04-31", "2027-05-01").status() == 400
    expect freeze(staff(), "2027-05-01", "2027-05-02").status() == 403
    expect ann.get("/me").body == before
  })
}

test "today is the date in the gym's time zone" {
  with_server(() => {
    ann = join("ann")
    kill()
    start(["TIME_ZONE=Pacific/Auckland"])
    move_clock(3h)  // It's now noon in UTC, and one in the morning of March 2 in Auckland.
    expect freeze(ann, "2027-03-02", "2027-03-02").text_at("code") == "too_soon"
    expect freeze(ann, "2027-03-03", "2027-03-03").status() == 201
  })
}

test "a freeze starts at the gym's midnight, for cancellations and the upcoming list too" {
  with_server(() => {
    // East and west of UTC, and just after the clocks have gone forward.
    (zone, first_day, until_midnight) = each(
      ("Pacific/Auckland", "2027-03-02", 2h),
      ("Pacific/Honolulu", "2027-03-02", 25h),
      ("Europe/Berlin", "2027-03-29", 24h * 27 + 13h),
    )

    _ = scenes.enroll("ann")
    kill()
    start(["TIME_ZONE={zone}"])
    move_clock(until_midnight - 5m)
    ann = sign_in("ann")
    for (who, path) in [(copy ann, "/me/freezes"), (staff(), "/freezes")] {
      expect who.delete("{path}/{freeze(ann, first_day, first_day).int_at("id")}").status() == 204
    }

    id = freeze(ann, first_day, first_day).int_at("id")
    expect staff().get("/freezes").int_at("items.0.id") == id

    move_clock(5m)
    expect staff().get("/freezes").int_at("items.size") == 0
    expect ann.delete("/me/freezes/{id}").text_at("code") == "started"
    expect staff().delete("/freezes/{id}").text_at("code") == "started"
    expect freeze(ann, first_day, first_day).text_at("code") == "too_soon"
  })
}

// Each trip to the database takes a second, and midnight falls in each of a change's trips in turn.
// Only the last, which commits it, may run on into the freeze's first day.
test "a freeze isn't booked or canceled by a change that's held up until its first day" {
  set_time_limit(120s)
  with_server(() => {
    ann = join("ann", "2027-03-02", "2027-04-30")
    is_booking = each(true, false)
    if not is_booking {
      expect freeze(ann, "2027-03-02", "2027-03-04").status() == 201
    }

    midnight = time.parse("2027-03-02T00:00:00Z") else panic("that's a time")
    move_clock(midnight - 1m - Clock.now())
    before = ann.get("/me").body
    sender = if each(false, true) { ann.with_header("idempotency-key", "k") } else { copy ann }
    seconds_left = each(0..=12)
    wait(midnight - 500ms - 1s * seconds_left - Clock.now())
    set_peer("sql", :slow(1s))
    reply = book_or_cancel(sender, is_booking)
    is_in_time = Clock.now() < midnight + 1s
    set_peer("sql", :ok)

    expect is_in_time or seconds_left < 12  // So no trip has been left out.
    expect (reply.status() == if is_booking { 201 } else { 204 }) == is_in_time
    expect (ann.get("/me").body != before) == is_in_time
    if not is_in_time {
      // They're told why, either at once or when they try again.
      refused = if reply.status() == 503 { book_or_cancel(sender, is_booking) } else { reply }
      expect refused.text_at("code") == if is_booking { "too_soon" } else { "started" }
    }
  })
}

fn book_or_cancel(member: TestClient, is_booking: Bool) -> scenarios.Reply {
  if is_booking {
    freeze(member, "2027-03-02", "2027-03-04")
  } else {
    member.delete("/me/freezes/1")
  }
}

test "a freeze over the limit is offered the longest that fits, which is then accepted" {
  with_server(() => {
    ann = join("ann")
    expect freeze(ann, "2027-04-01", "2027-05-30").int_at("days") == 60

    refused = freeze(ann, "2027-09-01", "2027-10-31")
    expect refused.status() == 409 and refused.text_at("code") == "over_limit"
    expect refused.json_at("longest_that_fits")
      == `{"starts_on":"2027-09-01","ends_on":"2027-09-30","days":30}`

    expect freeze(ann, "2027-09-01", "2027-09-30").status() == 201
    expect freeze(ann, "2027-12-01", "2027-12-01").json_at("longest_that_fits") == "null"
  })
}

// The claims say nothing of a call that panics, as one would if a date left the calendar.
test "the earliest and latest dates get ordinary answers" {
  with_server(() => {
    ann = join("ann", "2990-01-01", "2999-12-31")
    expect freeze(ann, "0000-01-01", "9999-12-31").text_at("code") == "too_soon"
    expect freeze(ann, "9999-12-31", "9999-12-31").text_at("code") == "outside_term"
    expect freeze(ann, "2999-12-31", "9999-12-31").text_at("longest_that_fits.ends_on")
      == "3000-03-30"

    booked = freeze(ann, "2999-12-31", "3000-03-30")
    expect booked.text_at("term_ends_on") == "3000-03-31"
    expect ann.delete("/me/freezes/{booked.int_at("id")}").status() == 204
    expect ann.get("/me").text_at("ends_on") == "2999-12-31"
  })
}

test "requests that come together can't pass the limit between them" {
  with_server(() => {
    ann = join("ann")
    months = ["04", "06", "08", "10"]
    statuses = simulate(only: [], () => tasks.map_index(months.size, i => {
      freeze(ann, "2027-{months[i]}-01", "2027-{months[i]}-30").status()
    }))

    expect statuses.sorted() == [201, 201, 201, 409]
    me = ann.get("/me")
    expect me.int_at("freezes.size") == 3 and me.text_at("ends_on") == "2028-04-13"
  })
}

test "a request that's retried after a fault is booked once" {
  set_time_limit(5m)
  with_server(() => {
    ann = join("ann").with_header("idempotency-key", "k")
    _ = simulate(() => freeze(ann, "2027-04-01", "2027-04-10"))
    expect becomes_true(2m, () => freeze(ann, "2027-04-01", "2027-04-10").end is :status(201))

    me = ann.get("/me")
    expect me.int_at("freezes.size") == 1 and me.text_at("ends_on") == "2028-01-24"
    expect me.text_at("billing_dates.3") == "2027-04-25"
  })
}

test "a freeze is canceled by its member or by staff, and by nobody else" {
  with_server(() => {
    (ann, bo) = (join("ann"), join("bo"))
    before = ann.get("/me").body
    first = freeze(ann, "2027-04-01", "2027-05-15").int_at("id")
    second = freeze(ann, "2027-08-01", "2027-09-14").int_at("id")

    expect bo.delete("/me/freezes/{first}").status() == 404
    expect bo.delete("/freezes/{first}").status() == 403
    expect ann.delete("/me/freezes/{first}").status() == 204
    expect staff().delete("/freezes/{second}").status() == 204
    expect staff().delete("/freezes/{second}").status() == 404

    expect ann.get("/me").body == before
    expect freeze(ann, "2027-04-01", "2027-06-29").int_at("days") == 90
  })
}

test "a freeze can be canceled until the day that it starts" {
  with_server(() => {
    ann = join("ann")
    first = freeze(ann, "2027-03-02", "2027-03-02").int_at("id")
    second = freeze(ann, "2027-03-03", "2027-03-03").int_at("id")

    move_clock(24h)
    expect staff().delete("/freezes/{first}").text_at("code") == "started"
    expect sign_in("ann").delete("/me/freezes/{first}").text_at("code") == "started"
    expect staff().delete("/freezes/{second}").status() == 204
  })
}

test "a cancellation and a request that needs its days can't both succeed" {
  with_server(() => {
    ann = join("ann", "2027-04-01", "2027-04-30")
    id = freeze(ann, "2027-04-11", "2027-04-20").int_at("id")
    (canceled, booked) = simulate(
      only: [],
      () => tasks.all(
        () => staff().delete("/freezes/{id}"),
        () => freeze(ann, "2027-05-05", "2027-05-06"),
      ),
    )

    ends_on = ann.get("/me").text_at("ends_on")
    if canceled.status() == 204 {
      expect booked.text_at("code") == "outside_term" and ends_on == "2027-04-30"
    } else {
      expect canceled.text_at("code") == "later_freeze" and ends_on == "2027-05-12"
    }
  })
}

test "a freeze that's canceled twice at the same moment gives its days back once" {
  with_server(() => {
    ann = join("ann")
    _ = freeze(ann, "2027-08-01", "2027-08-20")
    before = ann.get("/me").body
    id = freeze(ann, "2027-04-01", "2027-04-10").int_at("id")
    (own, staffs) = simulate(
      only: [],
      () => tasks.all(() => ann.delete("/me/freezes/{id}"), () => staff().delete("/freezes/{id}")),
    )

    expect [own.status(), staffs.status()].sorted() == [204, 404]
    expect ann.get("/me").body == before
  })
}

test "staff list the freezes that haven't started, soonest first" {
  with_server(() => {
    (ann, bo) = (join("ann"), join("bo"))
    _ = freeze(ann, "2027-06-01", "2027-06-02")
    _ = freeze(bo, "2027-06-01", "2027-06-09")
    _ = freeze(bo, "2027-03-03", "2027-03-04")
    _ = freeze(ann, "2027-03-02", "2027-03-20")
    expect ann.get("/freezes").status() == 403
    expect staff().get("/freezes").int_at("items.size") == 4

    move_clock(24h)
    page = staff().get("/freezes?limit=2")
    expect page.json_at("items.0")
      == json.object()
        .put("id", 3)
        .put("member_id", 2)
        .put("name", "bo")
        .put("email", "bo@example.com")
        .put("starts_on", "2027-03-03")
        .put("ends_on", "2027-03-04")
        .finish()
    expect page.int_at("items.1.id") == 1

    rest = staff().get("/freezes?after={page.text_at("next")}")
    expect rest.int_at("items.size") == 1 and rest.int_at("items.0.id") == 2
  })
}
