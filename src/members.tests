import json
import random
import server/scenarios { Reply, anonymous }
import ./scenes { in_june_2030, new_member, staff, with_server, with_token }

with scenarios

test "only staff enroll members" {
  with_server(() => {
    expect anonymous().post("/members", new_member("ann")).status() == 401
    expect with_token("eve", "a-guess").post("/members", new_member("ann")).status() == 401
    expect scenes.enroll("ann").status() == 201
  })
}

test "an address is enrolled once, however it's spelled" {
  with_server(() => {
    expect scenes.enroll("Ann").text_at("email") == "ann@example.com"
    again = scenes.enroll("ANN")
    expect again.status() == 409 and again.text_at("code") == "email_taken"
    expect scenes.enroll("not an address").status() == 400
  })
}

test "a term lasts from one day to ten years" {
  with_server(() => {
    expect scenes.enroll("ann", "2027-03-01", "2027-02-28").text_at("code") == "bad_term"
    expect scenes.enroll("ann", "2027-03-01", "2037-03-01").text_at("code") == "bad_term"
    expect scenes.enroll("ann", "9999-12-01", "9999-12-31").status() == 400
    expect scenes.enroll("ann", "2027-03-01", "2027-03-01").status() == 201
    expect scenes.enroll("bo", "2027-03-01", "2037-02-28").status() == 201
  })
}

test "ten years from a leap day end before a 121st bill" {
  in_june_2030(() => {
    refused = scenes.enroll("ann", "2028-02-29", "2038-02-28")
    expect refused.status() == 400 and refused.text_at("code") == "bad_term"
    expect listed("").is_empty()

    for (name, starts_on, ends_on, bills, last_bill) in [
      ("ann", "2028-02-29", "2038-02-27", 120, "2038-01-29"),
      ("bo", "2028-03-01", "2038-02-28", 120, "2038-02-01"),
      ("cy", "2028-02-29", "2029-02-28", 13, "2029-02-28"),
    ] {
      enrolled = scenes.enroll(name, starts_on, ends_on)
      expect enrolled.status() == 201 and enrolled.int_at("billing_dates.size") == bills
      expect enrolled.text_at("billing_dates.{bills - 1}") == last_bill
    }
  })
}

test "the longest first term has 120 bills, from any day near the end of a month" {
  set_time_limit(120s)
  with_server(() => {
    // Leap years and others, at either end of the term. 2100 isn't one.
    for year in [2026, 2027, 2028, 2090] {
      for at in 0..70 {
        first = Date { year, month: 1, day: 25 }.plus_days(at) else panic("it's in the calendar")
        if 1 < first.day < 28 { continue }

        day = if first.month == 2 { min(first.day, 28) } else { first.day }
        next_bill = Date { year: year + 10, month: first.month, day }
        last = next_bill.plus_days(-1) else panic("it's in the calendar")
        expect scenes.enroll("m{first}", "{first}", "{next_bill}").text_at("code") == "bad_term"
        expect scenes.enroll("m{first}", "{first}", "{last}").int_at("billing_dates.size") == 120
      }
    }
  })
}

test "a member who was stored with 121 bills keeps them, and books a freeze" {
  in_june_2030(() => {
    flo = scenes.join("flo", "2028-02-29", "2038-02-27")
    scenes.run_sql("update member set original_ends_on = '2038-02-28', ends_on = '2038-02-28'")
    scenes.run_sql("""
      insert into bill (member_id, number, original_on, due_on)
      values (1, 121, '2038-02-28', '2038-02-28')
      """)

    booked = scenes.freeze(flo, "2030-07-01", "2030-07-10")
    expect booked.status() == 201 and booked.text_at("term_ends_on") == "2038-03-10"
    expect booked.int_at("billing_dates.size") == 121
    expect booked.text_at("billing_dates.120") == "2038-03-10"
  })
}

test "staff find a member, with their term and billing dates" {
  with_server(() => {
    enrolled = scenes.enroll("ann", "2027-01-31", "2027-04-29")
    expect enrolled.json_at("billing_dates") == `["2027-01-31","2027-02-28","2027-03-31"]`
    expect enrolled.text_at("ends_on") == "2027-04-29"

    id = staff().get("/members").int_at("items.0.id")
    expect staff().get("/members/{id}").body == enrolled.body
    expect staff().get("/members/{id + 1}").status() == 404
  })
}

test "an address that can't be sent a code isn't enrolled" {
  with_server(() => {
    for domain in ["gmail", "[1.2.3.4]"] {
      refused = staff().post("/members", new_member("ann").replace("example.com", domain))
      expect refused.status() == 400 and refused.text_at("field") == "email"
    }
  })
}

fn listed(query: Str) -> List<Text> {
  page = staff().get("/members?{query}")
  List.filled_by(page.int_at("items.size"), at => page.text_at("items.{at}.name"))
}

test "staff list the members whose term ends in a month, as freezes have left it" {
  with_server(() => {
    for (name, ends_on) in [("ann", "2028-02-29"), ("bo", "2028-03-01"), ("cy", "2028-02-01")] {
      _ = scenes.enroll(name, "2027-01-15", ends_on)
    }

    di = scenes.join("di", "2027-01-15", "2028-01-31")
    expect listed("ending=2028-02") == ["ann", "cy"] and listed("ending=2028-01") == ["di"]
    expect listed("ending=2027-02").is_empty() and listed("ending=9999-12").is_empty()

    _ = scenes.freeze(di, "2027-04-01", "2027-04-02")
    expect listed("ending=2028-01").is_empty()
    page = staff().get("/members?ending=2028-02&limit=2")
    expect page.int_at("items.size") == 2
    expect staff().get("/members?ending=2028-02&after={page.text_at("next")}").json_at("items")
      == `[{"id":4,"name":"di","email":"di@example.com","ends_on":"2028-02-02"}]`
  })
}

test "staff find a member by their whole address, in any case of letters" {
  with_server(() => {
    for name in ["ann", "joann", "a+n", "a_n"] { _ = scenes.enroll(name) }
    expect listed("email=ANN@Example.com") == ["ann"] and listed("email=bo@example.com").is_empty()
    expect listed("email=a%2Bn@example.com") == ["a+n"]
    expect listed("email=a_n@example.com") == ["a_n"]
    expect listed("email=ann@example.com&ending=2028-01") == ["ann"]
    expect listed("email=ann@example.com&ending=2028-02").is_empty()
  })
}

test "a malformed month or address is refused" {
  with_server(() => {
    for month in ["2031-13", "2031-01-01", "0000-12", ""] {
      refused = staff().get("/members?ending={month}")
      expect refused.status() == 400 and refused.text_at("field") == "ending"
    }

    for email in ["ann", "ann@example", ""] {
      refused = staff().get("/members?email={email}")
      expect refused.status() == 400 and refused.text_at("field") == "email"
    }
  })
}

// ## Names

fn enroll_named(name: Str, mailbox: Str) -> Reply {
  body = json.object()
    .put("name", name)
    .put("email", "{mailbox}@example.com")
    .put("starts_on", "2030-01-15")
    .put("ends_on", "2031-01-14")
  staff().post("/members", body.finish())
}

fn rename(member_id: Int, name: Str) -> Reply {
  scenes.correct(member_id, json.object().put("name", name).finish())
}

test "a blank name is refused as an empty one is, and any other is kept as it was sent" {
  in_june_2030(() => {
    _ = enroll_named("Ann Lee", "ann")
    ann = scenes.sign_in("ann")
    before = ann.get("/me").body
    empty = rename(1, "")
    expect empty.text_at("error") == "name: must have 1 to 200 characters"
    for blank in [" ", "   ", "\t", "\n", "\u{a0}", "\u{3000}"] {
      for refused in [enroll_named(blank, "bo"), rename(1, blank)] {
        expect refused.status() == 400 and refused.body == empty.body
      }
    }

    expect scenes.correct(1, `{"name": " ", "email": "park@example.com"}`).status() == 400
    expect ann.get("/me").body == before and listed("") == ["Ann Lee"]

    for (name, mailbox) in [(" Di ", "di"), ("李", "li")] {
      enrolled = enroll_named(name, mailbox)
      expect enrolled.status() == 201 and enrolled.text_at("name") == name
    }
  })
}

test "a member whose stored name is blank is listed, signs in and is corrected" {
  in_june_2030(() => {
    _ = enroll_named("Ed", "ed")
    scenes.run_sql("update member set name = ' '")
    expect listed("") == [" "]
    ed = scenes.sign_in("ed")
    expect ed.get("/me").text_at("name") == " "
    expect scenes.freeze(ed, "2030-07-01", "2030-07-10").status() == 201
    expect staff().get("/freezes").text_at("items.0.name") == " "
    expect staff().get("/freezes.csv?month=2030-07").contains("ed@example.com")

    readdressed = scenes.readdress(1, "ed2")
    expect readdressed.status() == 200 and readdressed.text_at("name") == " "
    renamed = rename(1, "Ed Moss")
    expect renamed.status() == 200 and renamed.text_at("name") == "Ed Moss"
  })
}

// The 25 characters that have Unicode's White_Space property.
const white_space = (
  "\t\n\u{b}\u{c}\r \u{85}\u{a0}\u{1680}\u{2000}\u{2001}\u{2002}\u{2003}\u{2004}"
    + "\u{2005}\u{2006}\u{2007}\u{2008}\u{2009}\u{200a}\u{2028}\u{2029}\u{202f}\u{205f}\u{3000}"
).char_list()

// Most of these can't be seen either, and some libraries take them for white space.
const others = "A李\u{8}\u{1c}\u{1f}\u{ad}\u{180e}\u{200b}\u{2060}\u{3164}\u{feff}".char_list()

test "a name is saved, just as it was sent, exactly when it has more than white space" {
  set_time_limit(120s)
  in_june_2030(() => {
    var rng = random.new(0)
    var names = (white_space + others).map(char => "{char}")
    for _ in 0..60 {
      chars = List.filled_by(2 + rng.below(4), _ => {
        rng.choice(if rng.below(5) == 0 { others[..] } else { white_space[..] })
          else panic("none is empty")
      })

      names.push(chars.map(char => "{char}").join(""))
    }

    _ = enroll_named("Ann", "ann")
    var stored: List<Text> = ["Ann"]
    for at, name in names {
      statuses = (enroll_named(name, "m{at}").status(), rename(1, name).status())
      if name.chars.all(char => white_space.has(char)) {
        expect statuses == (400, 400)
      } else {
        expect statuses == (201, 200)
        stored[0] = name
        stored.push(name)
      }

      expect listed("") == stored
    }
  })
}
