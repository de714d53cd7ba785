import json
import random
import tasks
import server/scenarios {
  anonymous, becomes_true, checkpoint, last_as_reply, start, move_clock, set_peer, wait,
}
import ./scenes {
  ask_for_code, code_in, in_june_2030, join, mailed_code, run_sql, send_code, sign_in, staff,
  with_server, with_token,
}

with scenarios

test "a member confirms their address, and sees their own membership" {
  with_server(() => {
    (ann, bo) = (join("ann"), join("bo"))
    expect ann.get("/me").text_at("name") == "ann" and bo.get("/me").text_at("name") == "bo"
    expect anonymous().get("/me").status() == 401
    expect staff().get("/me").status() == 403 and ann.get("/members").status() == 403
  })
}

test "a code works once, for its own address, and for an hour" {
  with_server(() => {
    for name in ["ann", "bo"] { _ = scenes.enroll(name) }
    since = checkpoint()
    (anns_code, bos_code) = (mailed_code("ann"), mailed_code("bo"))
    expect send_code("ann", "aaaa-aaaa-aaaa").status() == 403
    expect send_code("bo", anns_code).status() == 403
    expect send_code("ANN", anns_code).status() == 201
    expect send_code("ann", anns_code).status() == 403
    expect not since.was_logged(anns_code)

    move_clock(61m)
    expect send_code("bo", bos_code).status() == 403
  })
}

test "of the codes that an address sends at the same moment, just one works" {
  set_time_limit(120s)
  with_server(() => {
    _ = scenes.enroll("ann")
    (first, second) = (mailed_code("ann"), mailed_code("ann"))
    codes = [copy first, each(first, second)]
    replies = simulate(only: [], () => tasks.map_index(2, i => send_code("ann", codes[i])))
    expect replies.map(reply => reply.status()).sorted() == [201, 403]

    // The loser hasn't ended the winner's token.
    winner = replies.first_where(reply => reply.status() == 201) else panic("one got 201")
    expect with_token("ann", winner.text_at("token")).get("/me").status() == 200
    expect send_code("ann", first).status() == 403 and send_code("ann", second).status() == 403
  })
}

test "a stranger's address gets the same reply as a member's, and no mail" {
  with_server(() => {
    _ = scenes.enroll("ann")
    since = checkpoint()
    (stranger, member) = (ask_for_code("eve"), ask_for_code("ann"))
    expect stranger.status() == 202 and member.status() == 202 and stranger.body == member.body
    wait(20s)
    expect since.outgoing_calls("MAIL ann@example.com").size == 1
    expect since.outgoing_calls("MAIL").size == 1
  })
}

test "a code is mailed once the relay is back" {
  with_server(() => {
    _ = scenes.enroll("ann")
    set_peer("smtp", :down)
    expect ask_for_code("ann").status() == 202
    wait(10s)
    since = checkpoint()
    set_peer("smtp", :ok)
    expect becomes_true(2m, () => not since.outgoing_calls("MAIL ann@example.com").is_empty())
  })
}

test "a token lasts for a day, or until the member gets another" {
  with_server(() => {
    first = join("ann")
    second = sign_in("ann")
    expect first.get("/me").status() == 401

    move_clock(23h)
    expect second.get("/me").status() == 200
    move_clock(1h)
    expect second.get("/me").status() == 401
    expect sign_in("ann").get("/me").status() == 200
  })
}

// ## The limits on codes

test "a member gets a code at once when their address is corrected, however often they had asked" {
  in_june_2030(() => {
    mistyped = scenes.new_member("bo", "2030-01-15", "2031-01-14").replace("example", "exmaple")
    expect staff().post("/members", mistyped).status() == 201
    since = checkpoint()
    for _ in 0..20 { expect ask_for_code("bo").status() == 202 }
    wait(1m)
    expect scenes.readdress(1, "bo").status() == 200
    wait(20s)
    expect since.outgoing_calls("MAIL").is_empty()

    expect sign_in("bo").get("/me").status() == 200
    wait(20s)
    expect since.outgoing_calls("MAIL").size == 1
  })
}

test "someone who asked before they were enrolled still gets five codes, and no more" {
  in_june_2030(() => {
    since = checkpoint()
    early = List.filled_by(5, _ => ask_for_code("cy"))
    wait(1m)
    expect scenes.enroll("cy", "2030-01-15", "2031-01-14").status() == 201
    expect since.outgoing_calls("MAIL").is_empty()

    later = List.filled_by(20, _ => ask_for_code("cy"))
    expect (early + later).all(reply => reply.status() == 202 and reply.body == early[0].body)
    wait(1m)
    mails = since.outgoing_calls("MAIL cy@example.com")
    expect mails.size == 5 and since.outgoing_calls("MAIL").size == 5
    expect send_code("cy", code_in(last_as_reply(mails[..1]))).status() == 201
  })
}

// No run of the server lasts the 12 minutes in which an address earns another code.
test "an address is mailed for the first five requests made while it's a member's, and no other" {
  set_time_limit(5m)
  with_server(() => {
    var rng = random.new(each(0..3))
    names = ["ann", "bo", "cy", "di"]
    var members = List<Int>()  // where each one's address is in `names`
    var owed = [0; 4], allowance = [5; 4]
    since = checkpoint()

    for _ in 0..60 {
      at = rng.below(names.size)
      match rng.below(10) {
        0 => {
          start([])
          allowance = [5; 4]
        }
        1..=3 if not members.has(at) => if members.size < 2 {
          expect scenes.enroll(names[at]).status() == 201
          members.push(at)
        } else {
          who = rng.below(2)
          expect scenes.readdress(who + 1, names[at]).status() == 200
          members[who] = at
        }
        else => {
          times = 1 + rng.below(4)
          for _ in 0..times { expect ask_for_code(names[at]).status() == 202 }

          // A stranger's requests aren't waited for, so the next step may overtake them.
          if members.has(at) {
            owed[at] += min(times, allowance[at])
            allowance[at] -= min(times, allowance[at])
            wait(3s)
          }
        }
      }

      for each_at, name in names {
        expect since.outgoing_calls("MAIL {name}@example.com").size == owed[each_at]
      }
    }

    wait(20s)
    expect since.outgoing_calls("MAIL").size == owed.sum()
  })
}

test "requests that come at the same moment share a member's five codes" {
  set_time_limit(120s)
  with_server(() => {
    _ = scenes.enroll("ann")
    since = checkpoint()
    replies = simulate(only: [], () => tasks.map_index(8, _ => ask_for_code("ann")))
    expect replies.all(reply => reply.status() == 202)
    wait(10s)
    expect since.outgoing_calls("MAIL").size == 5
  })
}

test "after their first five codes, a member gets one every 12 minutes" {
  set_time_limit(120s)
  with_server(() => {
    _ = scenes.enroll("ann")
    since = checkpoint()
    for expected in [5, 5, 6, 6, 7] {
      for name in ["ann", "ANN"] {
        for _ in 0..4 { expect ask_for_code(name).status() == 202 }
      }

      wait(6m + 10s)
      expect since.outgoing_calls("MAIL").size == expected
    }
  })
}

// Returns all that the caller learns, which includes how long it took.
fn outcome_of_asking(email: Str) -> Text {
  asked_at = Clock.now()
  reply = anonymous().post("/codes", json.object().put("email", email).finish())
  "{reply.status()} {reply.body} in {(Clock.now() - asked_at).ms() / 100} trips"
}

// Each trip to the database takes 100 ms, and the rest of a request takes far less.
test "a member's and a stranger's requests take as long, and fail alike" {
  set_time_limit(120s)
  with_server(() => {
    // The longest address has 254 bytes.
    longest = "{"c".repeat(63)}@{"y".repeat(63)}.{"y".repeat(63)}.{"y".repeat(53)}.example"
    ending = each("@example.com", "+o'k@a.b.example", longest[..])
    (member, stranger) = ("m{ending}", "s{ending}")
    enrolled = staff().post("/members", scenes.new_member("m").replace("m@example.com", member))
    expect enrolled.status() == 201

    set_peer("sql", each(:slow(100ms), :down))

    // A connection takes an extra trip the first time that it's sent a statement.
    for other in 0..16 { _ = outcome_of_asking("other{other}@example.com") }

    for _ in 0..7 {
      expect outcome_of_asking(member) == outcome_of_asking(stranger)
    }
  })
}

test "a request that couldn't be saved doesn't count toward a member's five" {
  with_server(() => {
    _ = scenes.enroll("ann")
    since = checkpoint()

    // The database can be read, but refuses to queue a code.
    run_sql("alter table st_call add constraint is_full check (false) not valid")
    for _ in 0..7 {
      (member, stranger) = (ask_for_code("ann"), ask_for_code("eve"))
      expect member.status() != 202 and member.status() == stranger.status()
      expect member.body == stranger.body
    }

    run_sql("alter table st_call drop constraint is_full")
    for _ in 0..7 { expect ask_for_code("ann").status() == 202 }
    wait(20s)
    expect since.outgoing_calls("MAIL").size == 5
  })
}

test "an IP address has 600 requests and one more every 6 s, then is refused without the database" {
  set_time_limit(120s)
  with_server(() => {
    _ = scenes.enroll("ann")
    names = ["ann", "eve"]
    began_at = Clock.now()
    var accepted = 0
    while accepted < 700 and ask_for_code(names[accepted % 2]).status() == 202 { accepted += 1 }
    expect accepted == 600 + (Clock.now() - began_at).seconds() / 6

    set_peer("sql", :down)
    for name in names {
      refused = ask_for_code(name)
      expect refused.status() == 429 and refused.text_at("code") == "too_many"
    }

    set_peer("sql", :ok)
    wait(6s)
    expect names.map(name => ask_for_code(name).status()) == [202, 429]
  })
}
