import csv
import tasks
import server/scenarios { Reply, anonymous, becomes_true, checkpoint, set_peer, wait }
import ./scenes {
  freeze, go_to, in_june_2030, is_refused, join, mailed_code, readdress, send_code, sign_in, staff,
  with_server, with_token,
}

with scenarios

// The name, the address and the days in the month, for each freeze.
fn sheet(month: Str) -> List<Text> {
  rows = csv.rows(staff().get("/freezes.csv?month={month}").body, ',')
  rows[1..].map(row => "{row[2]}, {row[3]}, {row[7]}")
}

test "a corrected name shows wherever the member does, and nothing else changes" {
  in_june_2030(() => {
    new = scenes.new_member("ann", "2030-01-15", "2031-01-14").replace(`"ann"`, `"Ann Lee"`)
    expect staff().post("/members", new).text_at("name") == "Ann Lee"
    ann = sign_in("ann")
    _ = freeze(ann, "2030-07-01", "2030-07-10")
    before = scenes.renew(1, 12)
    bo = scenes.enroll("bo")

    corrected = scenes.correct(1, `{"name": "Ann Park"}`)
    expect corrected.status() == 200
    expect corrected.body == before.body.replace("Ann Lee", "Ann Park")
    expect corrected.text_at("ends_on") == "2032-01-24"
    expect corrected.int_at("billing_dates.size") == 24

    expect ann.get("/me").body == corrected.body
    expect staff().get("/members/1").body == corrected.body
    expect staff().get("/members").text_at("items.0.name") == "Ann Park"
    expect staff().get("/freezes").text_at("items.0.name") == "Ann Park"
    expect sheet("2030-07") == ["Ann Park, ann@example.com, 10"]
    expect staff().get("/members/2").body == bo.body
  })
}

test "a bad correction, or one that isn't the staff's, changes nothing" {
  in_june_2030(() => {
    ann = join("ann", "2030-01-15", "2031-01-14")
    before = scenes.enroll("di", "2030-01-15", "2031-01-14")
    for body in [
      `{}`,
      `{"name": null}`,
      `{"name": null, "email": null}`,
      `{"name": ""}`,
      `{"name": "", "email": "diana@example.com"}`,
      `{"name": "Diana", "email": ""}`,
      `{"email": "diana@gmail"}`,
      `{"name": 7}`,
      `{"name": "Di\u0000"}`,
      `{"name": "Diana", "email": "di"}`,
      `{"name": "Diana", "ends_on": "2031-06-14"}`,
      `{"name": "Diana", "ends_on": null}`,
      `{"name": "Diana", "id": 1}`,
    ] {
      expect scenes.correct(2, body).status() == 400
    }

    good = `{"name": "Diana"}`
    expect scenes.correct(999, good).status() == 404 and scenes.correct(999, `{}`).status() == 400
    expect scenes.correct(2, good, by: ann).status() == 403
    expect scenes.correct(1, good, by: ann).status() == 403
    expect scenes.correct(2, good, by: anonymous()).status() == 401
    expect staff().get("/members/2").body == before.body and ann.get("/me").text_at("name") == "ann"
  })
}

test "a corrected name has up to 200 characters" {
  in_june_2030(() => {
    _ = scenes.enroll("di")
    longest = "é".repeat(200)
    expect scenes.correct(1, "\{\"name\": \"{longest}e\"}").status() == 400
    expect scenes.correct(1, "\{\"name\": \"{longest}\"}").text_at("name") == longest
  })
}

test "a retry gets the first reply, and doesn't make the correction again" {
  in_june_2030(() => {
    _ = scenes.enroll("di", "2030-01-15", "2031-01-14")
    desk = staff().with_header("idempotency-key", "k")
    first = scenes.correct(1, `{"name": "Dee"}`, by: desk)
    expect scenes.correct(1, `{"name": "Diana"}`).status() == 200

    again = scenes.correct(1, `{"name": "Dee"}`, by: desk)
    expect again.status() == 200 and again.text_at("name") == "Dee" and again.body == first.body
    expect staff().get("/members/1").text_at("name") == "Diana"
  })
}

// ## Addresses

test "a member is found at their corrected address and signs in there, and the old one is free" {
  in_june_2030(() => {
    mistyped = scenes.new_member("bo", "2030-01-15", "2031-01-14").replace("example", "exmaple")
    before = staff().post("/members", mistyped)
    since = checkpoint()
    corrected = scenes.correct(1, `{"email": "Bo@Example.com"}`)
    expect corrected.status() == 200 and corrected.text_at("email") == "bo@example.com"
    expect corrected.body == before.body.replace("exmaple", "example")
    wait(20s)
    expect since.outgoing_calls("MAIL").is_empty()

    expect staff().get("/members?email=bo@example.com").int_at("items.0.id") == 1
    expect staff().get("/members?email=bo@exmaple.com").json_at("items") == "[]"
    expect freeze(sign_in("bo"), "2030-08-01", "2030-08-05").text_at("term_ends_on") == "2031-01-19"
    expect staff().get("/freezes").text_at("items.0.email") == "bo@example.com"

    di = staff().post("/members", mistyped.replace(`"bo"`, `"Di"`))
    expect di.status() == 201 and di.int_at("id") == 2 and di.json_at("freezes") == "[]"
    expect is_refused(scenes.enroll("bo"), "email_taken")
  })
}

test "another member's address is refused, along with the name, and the member's own is fine" {
  in_june_2030(() => {
    ann = scenes.enroll("ann", "2030-01-15", "2031-01-14")
    cy = join("cy", "2030-01-15", "2031-01-14")
    before = cy.get("/me").body
    taken = `{"name": "Cyrus", "email": "ANN@example.com"}`
    expect is_refused(scenes.correct(2, taken), "email_taken") and cy.get("/me").body == before
    expect scenes.correct(999, taken).status() == 404
    expect scenes.correct(2, `{"name": "cy", "email": null}`).body == before

    corrected = scenes.correct(2, `{"name": "Cyrus", "email": "CY@example.com"}`)
    expect corrected.status() == 200 and corrected.body == before.replace(`"cy"`, `"Cyrus"`)
    expect staff().get("/members/1").body == ann.body
  })
}

test "a member whose term is over is corrected, in past months' sheets too" {
  with_server(() => {
    _ = freeze(join("ed", "2029-01-01", "2029-12-31"), "2029-03-01", "2029-03-10")
    go_to("2030-06-01")
    corrected = scenes.correct(1, `{"name": "Ed Moss", "email": "moss@example.com"}`)
    expect corrected.status() == 200 and corrected.text_at("ends_on") == "2030-01-10"
    expect sheet("2029-03") == ["Ed Moss, moss@example.com, 10"]
  })
}

// ## Whoever has the old address

test "a new address ends the member's token and the old address's codes, and nobody else's" {
  with_server(() => {
    (stranger, bo) = (join("an"), join("bo"))
    _ = freeze(stranger, "2027-04-01", "2027-04-10")
    (strangers_code, bos_code) = (mailed_code("an"), mailed_code("bo"))
    corrected = scenes.correct(1, `{"name": null, "email": "ann@example.com"}`)
    expect corrected.int_at("freezes.size") == 1

    expect stranger.get("/me").status() == 401 and stranger.delete("/me/freezes/1").status() == 401
    expect freeze(stranger, "2027-05-01", "2027-05-10").status() == 401
    expect send_code("an", strangers_code).status() == 403
    expect send_code("ann", strangers_code).status() == 403
    expect sign_in("ann").get("/me").body == corrected.body and stranger.get("/me").status() == 401
    expect bo.get("/me").status() == 200 and send_code("bo", bos_code).status() == 201
  })
}

test "an old token or code doesn't work for whoever is given the address next" {
  with_server(() => {
    stranger = join("an")
    code = mailed_code("an")
    _ = scenes.enroll("bo")
    expect readdress(1, "ann").status() == 200

    (id, given) = match each(1, 2, 3) {
      3 => (3, scenes.enroll("an"))
      member_id => (member_id, readdress(member_id, "an"))
    }

    expect given.text_at("email") == "an@example.com"
    expect stranger.get("/me").status() == 401 and send_code("an", code).status() == 403
    expect sign_in("an").get("/me").int_at("id") == id
  })
}

test "the old address is mailed no code, even one that was waiting for the relay" {
  with_server(() => {
    _ = scenes.enroll("an")
    set_peer("smtp", :down)
    _ = scenes.ask_for_code("an")
    wait(10s)
    expect readdress(1, "ann").status() == 200

    since = checkpoint()
    set_peer("smtp", :ok)
    _ = scenes.ask_for_code("an")
    wait(2m)
    expect since.outgoing_calls("MAIL").is_empty()
  })
}

test "a new name, the same address or a refusal ends no token or code" {
  with_server(() => {
    (ann, bo) = (join("ann"), join("bo"))
    code = mailed_code("ann")
    expect scenes.correct(1, `{"name": "Ann Park"}`).status() == 200
    expect readdress(1, "ANN").status() == 200 and is_refused(readdress(1, "bo"), "email_taken")
    expect ann.get("/me").status() == 200 and bo.get("/me").status() == 200
    expect send_code("ann", code).status() == 201
  })
}

test "a retry doesn't sign the member out again" {
  with_server(() => {
    _ = scenes.enroll("an")
    desk = staff().with_header("idempotency-key", "k")
    first = readdress(1, "anne", by: desk)
    _ = readdress(1, "ann")
    ann = sign_in("ann")
    expect readdress(1, "anne", by: desk).body == first.body
    expect ann.get("/me").text_at("email") == "ann@example.com"
  })
}

// ## Races and faults

test "of those who are given one address at the same moment, just one gets it" {
  set_time_limit(120s)
  with_server(() => {
    for name in ["ann", "bo"] { _ = scenes.enroll(name) }
    replies = simulate(only: [], () => tasks.map_index(3, i => {
      if i == 0 { scenes.enroll("CY") } else { readdress(i, "cy") }
    }))

    expect replies.count(reply => is_refused(reply, "email_taken")) == 2
    holders = staff().get("/members?email=cy@example.com")
    expect holders.int_at("items.size") == 1
    expect replies.any(it => it.status() < 300 and it.int_at("id") == holders.int_at("items.0.id"))
  })
}

test "corrections, a booking and a renewal that come together are all kept" {
  set_time_limit(120s)
  with_server(() => {
    ann = join("ann")
    statuses = simulate(only: [], () => tasks.map_index(4, i => match i {
      0 => freeze(ann, "2027-04-01", "2027-04-10").status()
      1 => scenes.correct(1, `{"name": "Ann Park"}`).status()
      2 => scenes.renew(1, 1).status()
      else => readdress(1, "park").status()
    }))

    // The booking is too late if the new address has ended its token.
    expect statuses[0] is 201 | 401 and statuses[1..] == [200, 201, 200]
    shown = staff().get("/members/1")
    expect shown.text_at("name") == "Ann Park" and shown.text_at("email") == "park@example.com"
    expect shown.text_at("ends_on") == if statuses[0] == 201 { "2028-02-24" } else { "2028-02-14" }
  })
}

test "a code that's sent as its address is corrected leaves no token that works" {
  set_time_limit(120s)
  with_server(() => {
    _ = scenes.enroll("an")
    code = mailed_code("an")
    (corrected, confirmed) =
      simulate(only: [], () => tasks.all(() => readdress(1, "ann"), () => send_code("an", code)))

    expect corrected.status() == 200
    expect_shut_out(confirmed)
  })
}

// Each trip to the database takes 100 ms, and either request begins in each of the other's trips.
test "a code leaves no token that works, whichever step of the correction it's sent at" {
  set_time_limit(120s)
  with_server(() => {
    _ = scenes.enroll("an")
    code = mailed_code("an")
    lead = 50ms + 100ms * each(0..12)
    is_code_first = each(false, true)
    set_peer("sql", :slow(100ms))
    (corrected, confirmed) = tasks.all(
      () => {
        if is_code_first { wait(lead) }
        readdress(1, "ann")
      },
      () => {
        if not is_code_first { wait(lead) }
        send_code("an", code)
      },
    )

    set_peer("sql", :ok)
    expect corrected.status() == 200
    expect_shut_out(confirmed)
  })
}

fn expect_shut_out(confirmed: Reply) {
  if confirmed.status() == 201 {
    expect with_token("an", confirmed.text_at("token")).get("/me").status() == 401
  } else {
    expect confirmed.status() == 403
  }
}

// After a hold of a few seconds, the library checks the token again itself, and answers 503.
test "a booking whose body is held back until the address has been corrected is refused" {
  with_server(() => {
    (hold, status) = each((2s, 401), (10s, 503))
    stranger = join("an").with_slow_body(hold)
    signs_in = each(false, true)
    sent_at = Clock.now()
    (booked, _) = tasks.all(
      () => freeze(stranger, "2027-04-01", "2027-04-10"),
      () => {
        wait(100ms)
        expect readdress(1, "ann").status() == 200
        if signs_in { _ = sign_in("ann") }
        expect Clock.now() < sent_at + hold
      },
    )

    expect booked.status() == status and staff().get("/members/1").json_at("freezes") == "[]"
  })
}

test "a correction is made whole or not at all through a fault, and a retry finishes it" {
  set_time_limit(5m)
  with_server(() => {
    stranger = join("an")
    before = stranger.get("/me").body
    after = before.replace(`"an`, `"ann`)
    desk = staff().with_header("idempotency-key", "k")
    body = `{"name": "ann", "email": "ann@example.com"}`
    _ = simulate(() => scenes.correct(1, body, by: desk))

    expect becomes_true(2m, () => staff().get("/members/1").end is :status(200))
    seen = stranger.get("/me")
    expect seen.body == before or (seen.status() == 401 and staff().get("/members/1").body == after)

    expect becomes_true(2m, () => scenes.correct(1, body, by: desk).end is :status(200))
    expect staff().get("/members/1").body == after and stranger.get("/me").status() == 401
  })
}
