import tasks
import server/scenarios {
  anonymous, becomes_true, checkpoint, last_as_reply, move_clock, set_peer, wait,
}
import ./scenes {
  ask_for_code, code_in, in_june_2030, join, mailed_code, send_code, sign_in, staff, with_server,
  with_token,
}

with scenarios

test "a member confirms their address, and sees their own membership" {
  with_server(() => {
    (ann, bo) = (join("ann"), join("bo"))
    expect ann.get("/me").text_at("name") == "ann" and bo.get("/me").text_at("name") == "bo"
    expect anonymous().get("/me").status() == 401
    expect staff().get("/me").status() == 403 and ann.get("/members").status() == 403
  })
}

test "a code works once, for its own address, and for an hour" {
  with_server(() => {
    for name in ["ann", "bo"] { _ = scenes.enroll(name) }
    since = checkpoint()
    (anns_code, bos_code) = (mailed_code("ann"), mailed_code("bo"))
    expect send_code("ann", "aaaa-aaaa-aaaa").status() == 403
    expect send_code("bo", anns_code).status() == 403
    expect send_code("ANN", anns_code).status() == 201
    expect send_code("ann", anns_code).status() == 403
    expect not since.was_logged(anns_code)

    move_clock(61m)
    expect send_code("bo", bos_code).status() == 403
  })
}

test "of the codes that an address sends at the same moment, just one works" {
  set_time_limit(120s)
  with_server(() => {
    _ = scenes.enroll("ann")
    (first, second) = (mailed_code("ann"), mailed_code("ann"))
    codes = [copy first, each(first, second)]
    replies = simulate(only: [], () => tasks.map_index(2, i => send_code("ann", codes[i])))
    expect replies.map(reply => reply.status()).sorted() == [201, 403]

    // The loser hasn't ended the winner's token.
    winner = replies.first_where(reply => reply.status() == 201) else panic("one got 201")
    expect with_token("ann", winner.text_at("token")).get("/me").status() == 200
    expect send_code("ann", first).status() == 403 and send_code("ann", second).status() == 403
  })
}

test "a stranger's address gets the same reply as a member's, and no mail" {
  with_server(() => {
    _ = scenes.enroll("ann")
    since = checkpoint()
    (stranger, member) = (ask_for_code("eve"), ask_for_code("ann"))
    expect stranger.status() == 202 and member.status() == 202 and stranger.body == member.body
    wait(20s)
    expect since.outgoing_calls("MAIL ann@example.com").size == 1
    expect since.outgoing_calls("MAIL").size == 1
  })
}

test "a code is mailed once the relay is back" {
  with_server(() => {
    _ = scenes.enroll("ann")
    set_peer("smtp", :down)
    expect ask_for_code("ann").status() == 202
    wait(10s)
    since = checkpoint()
    set_peer("smtp", :ok)
    expect becomes_true(2m, () => not since.outgoing_calls("MAIL ann@example.com").is_empty())
  })
}

test "a token lasts for a day, or until the member gets another" {
  with_server(() => {
    first = join("ann")
    second = sign_in("ann")
    expect first.get("/me").status() == 401

    move_clock(23h)
    expect second.get("/me").status() == 200
    move_clock(1h)
    expect second.get("/me").status() == 401
    expect sign_in("ann").get("/me").status() == 200
  })
}

// ## The limits on codes

test "a member gets a code at once when their address is corrected, however often they had asked" {
  in_june_2030(() => {
    mistyped = scenes.new_member("bo", "2030-01-15", "2031-01-14").replace("example", "exmaple")
    expect staff().post("/members", mistyped).status() == 201
    since = checkpoint()
    for _ in 0..20 { expect ask_for_code("bo").status() == 202 }
    wait(1m)
    expect scenes.readdress(1, "bo").status() == 200
    wait(20s)
    expect since.outgoing_calls("MAIL").is_empty()

    expect sign_in("bo").get("/me").status() == 200
    wait(20s)
    expect since.outgoing_calls("MAIL").size == 1
  })
}

test "someone who asked before they were enrolled still gets five codes, and no more" {
  in_june_2030(() => {
    since = checkpoint()
    early = List.filled_by(5, _ => ask_for_code("cy"))
    wait(1m)
    expect scenes.enroll("cy", "2030-01-15", "2031-01-14").status() == 201
    expect since.outgoing_calls("MAIL").is_empty()

    later = List.filled_by(20, _ => ask_for_code("cy"))
    expect (early + later).all(reply => reply.status() == 202 and reply.body == early[0].body)
    wait(1m)
    mails = since.outgoing_calls("MAIL cy@example.com")
    expect mails.size == 5 and since.outgoing_calls("MAIL").size == 5
    expect send_code("cy", code_in(last_as_reply(mails[..1]))).status() == 201
  })
}
