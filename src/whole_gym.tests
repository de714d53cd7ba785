// Runs the real server beside model.tests' model, and compares each reply and each saved row.
// Days are counted from 2027-01-31, when both members' first terms begin.
import csv
import json
import random
import server/scenarios { Reply, TestClient, kill, move_clock, start }
import server/test_db
import ./model { Model, day_at }
import ./scenes { freeze, join, sign_in, staff, with_server }

with scenarios

// `mailbox` is the part of their address before @example.com.
data Person { name: Text, mailbox: Text, client: TestClient, model: Model }

// `who` is a position in the gym's people, so their id is one more.
data Booking { id: Int, who: Int, first: Int, days: Int }

type Gym {
  people: List<Person>,
  bookings: List<Booking> = [],  // in the order of their ids
  today: Int = 29,
  renewals_made: Int = 0,
  sign_ins: Int = 1,
  outcomes: Set<Text> = Set(),
}

fn date(offset: Int) -> Text { "{day_at(offset)}" }

fn Booking.last(self) -> Int { @first + @days - 1 }

// A term that starts on a 31st is billed on the last day of each month.
fn new_person(name: Str, last_day: Int) -> Person {
  bills = List.filled_by(last_day + 1, day => day).filter(day => date(day + 1).ends_with("-01"))
  Person {
    name,
    mailbox: name,
    client: join(name, date(0), date(last_day)),
    model: Model(last_day, bills),
  }
}

fn Person.contact(self) -> Text { "{@name} {@mailbox}@example.com" }

fn term_end(model: Model) -> Text { date(model.end()) }

fn billing_dates(model: Model) -> Text { json.encode(model.billing_dates().map(day => date(day))) }

fn span(first: Int, days: Int) -> Text {
  "\"starts_on\":\"{date(first)}\",\"ends_on\":\"{date(first + days - 1)}\",\"days\":{days}"
}

// ## Steps

// Takes the offer, if the request is refused with one.
fn Gym.request(edit self, who: Int, first: Int, days: Int) {
  reply = freeze(@people[who].client, date(first), date(first + days - 1))
  if @people[who].model.accepts(first, days, @today) {
    return @expect_booked(reply, Booking { id: reply.int_at("id"), who, first, days })
  }

  model = @people[who].model
  code: Str = if first <= @today {
    "too_soon"
  } else if not model.is_in_a_term(first) {
    "outside_term"
  } else if model.frozen.any(day => first <= day < first + days) {
    "overlaps"
  } else {
    "over_limit"
  }

  expect reply.status() == 409 and reply.text_at("code") == code
  longest = model.offer(first, days, @today)
  offer: Text = if longest > 0 { "\{{span(first, longest)}}" } else { "null" }
  expect reply.json_at("longest_that_fits") == offer

  @outcomes.add(if longest > 0 { "{code} with an offer" } else { code })
  if longest > 0 {
    @request(who, first, longest)
    @request(who, first + longest, 1)  // There's no room for one more day.
  }
}

fn Gym.expect_booked(edit self, reply: Reply, booking: Booking) {
  edit model = @people[booking.who].model
  for day in booking.first..=booking.last() { model.frozen.add(day) }
  expect reply.status() == 201 and reply.contains(span(booking.first, booking.days))
  expect reply.text_at("term_ends_on") == term_end(model)
  expect reply.json_at("billing_dates") == billing_dates(model)

  @bookings.push(booking)
  @outcomes.add("booked")
}

// `by` is none for the staff.
fn Gym.cancel(edit self, booking: Booking, by: Int?) {
  reply = match by {
    some(who) => @people[who].client.delete("/me/freezes/{booking.id}")
    none => staff().delete("/freezes/{booking.id}")
  }

  edit model = @people[booking.who].model
  if by is some(who) and who != booking.who {
    expect reply.status() == 404
    @outcomes.add("not theirs")
  } else if model.can_cancel(booking.first, booking.days, @today) {
    expect reply.status() == 204
    model.frozen.retain(day => not (booking.first <= day <= booking.last()))
    @bookings.retain(other => other.id != booking.id)
    @outcomes.add("canceled")
  } else {
    code: Str = if booking.first <= @today { "started" } else { "later_freeze" }
    expect reply.status() == 409 and reply.text_at("code") == code
    @outcomes.add(code)
  }
}

fn Gym.pass_days(edit self, days: Int) {
  move_clock(24h * days)
  @today += days
  @allow_sign_in()
  for edit person in @people { person.client = sign_in(person.mailbox) }
}

// A server mails an address five codes an hour, and moving the clock lets no time pass for that.
fn Gym.allow_sign_in(edit self) {
  @sign_ins += 1
  if @sign_ins % 5 == 0 {
    kill()
    start([])
  }
}

fn Gym.step(edit self, edit rng: random.Rng) {
  match rng.below(12) {
    0 => @pass_days(1 + rng.below(20))
    1 => {
      kill()
      start([])
    }
    2..=5 => if rng.choice(@bookings) is some(booking) {
      @cancel(booking, if rng.below(2) == 0 { none } else { some(rng.below(2)) })
    }
    else => {
      who = rng.below(2)
      end = @people[who].model.end()
      first = match rng.below(4) {
        0 => @today + rng.below(3)
        1 => end - 1 + rng.below(3)
        else => rng.below(end)
      }

      @request(who, first, 1 + rng.below(if rng.below(3) == 0 { 100 } else { 10 }))
    }
  }
}

fn Gym.renew(edit self, who: Int, months: Int, starts_on: Int?) {
  reply = match starts_on {
    some(day) => scenes.renew(who + 1, months, date(day))
    none => scenes.renew(who + 1, months)
  }

  outcome = @people[who].model.renew(@renewals_made + 1, months, starts_on, @today)
  if outcome == "renewed" {
    expect reply.status() == 201 and reply.body == staff().get("/members/{who + 1}").body
    @renewals_made += 1
    @outcomes.add(if starts_on is none { "extension" } else { "new term" })
  } else {
    expect reply.status() == 409 and reply.text_at("code") == outcome
    @outcomes.add("renewal {outcome}")
  }
}

fn Gym.take_back(edit self, who: Int, at: Int) {
  reply = scenes.take_back(@people[who].model.renewals[at].id)
  outcome = @people[who].model.take_back(at, @today)
  if outcome == "taken back" {
    expect reply.status() == 204
  } else {
    expect reply.status() == 409 and reply.text_at("code") == outcome
  }

  @outcomes.add("renewal {outcome}")
}

// These steps gather around a term's end, where renewals, lapses and freezes meet.
fn Gym.renewal_step(edit self, edit rng: random.Rng) {
  who = rng.below(2)
  (end, renewals) = (@people[who].model.end(), @people[who].model.renewals.size)
  match rng.below(11) {
    0 => @pass_days((end - @today + rng.below(3)).clamp(1, 90))
    1..=3 => {
      starts_on: Int? = match rng.below(4) {
        0 => @today - 1 + rng.below(2)
        1 => @today + rng.below(30)
        else => none
      }

      @renew(who, 1 + rng.below(2), starts_on)
    }
    4..=6 => if renewals > 0 { @take_back(who, max(renewals - 1 - rng.below(2), 0)) }
    7 => @request(who, end - rng.below(20), 1 + rng.below(10))
    8 => if @people[who].model.billing_dates().any(day => day > @today) { @renew(who, 120, none) }
    else => @step(edit rng)
  }
}

// There are three addresses for two people, so they clash, and take over each other's old ones.
fn Gym.correction_step(edit self, edit rng: random.Rng) {
  who = rng.below(2)
  name: Text? = if rng.below(3) > 0 { "Lee, no. {rng.below(3)}" } else { none }
  mailbox = ["ann", "bo", "cy"].get(rng.below(4))
  var body = json.object()
  if name is some(text) { body = body.put("name", text) }
  if mailbox is some(text) { body = body.put("email", "{text.upper_ascii()}@Example.com") }
  reply = scenes.correct(who + 1, body.finish())

  if name is none and mailbox is none {
    expect reply.status() == 400
    @outcomes.add("correction empty")
  } else if mailbox is some(text) and text == @people[1 - who].mailbox {
    expect reply.status() == 409 and reply.text_at("code") == "email_taken"
    @outcomes.add("correction taken")
  } else {
    expect reply.status() == 200 and reply.body == staff().get("/members/{who + 1}").body
    if name is some(text) { @people[who].name = text }
    if mailbox is some(text) and text != @people[who].mailbox {
      expect @people[who].client.get("/me").status() == 401
      @allow_sign_in()
      @people[who].mailbox = text
      @people[who].client = sign_in(text)
      @outcomes.add("correction new address")
    } else {
      @outcomes.add("correction same address")
    }
  }
}

// ## What's saved, and what's read back

fn lines(rows: List<List<Text?>>) -> List<Text> {
  rows.map(row => row.map(cell => cell else "null").join(" "))
}

fn Gym.expect_rows(self) {
  var members = List<Text>(), bills = List<Text>()
  for who, person in @people {
    model = person.model
    term = model.latest()
    members.push("{who + 1} {date(term.first_day)} {date(term.last_day)} {term_end(model)}")
    originals = model.terms.flat_map(each_term => each_term.bills)
    for at, due in model.billing_dates() {
      bills.push("{who + 1} {at + 1} {date(originals[at])} {date(due)}")
    }
  }

  expect lines(
    test_db.rows("select id, starts_on, original_ends_on, ends_on from member order by 1")
  ) == members
  expect lines(
    test_db.rows("select member_id, number, original_on, due_on from bill order by 1, 2")
  ) == bills
  expect lines(
    test_db.rows("select id, member_id, starts_on, ends_on from freeze_period order by 1")
  ) == @bookings.map(it => "{it.id} {it.who + 1} {date(it.first)} {date(it.last())}")
}

fn contact_at(reply: Reply, path: Str) -> Text {
  "{reply.text_at("{path}name")} {reply.text_at("{path}email")}"
}

fn Gym.expect_views(self) {
  in_order = @bookings.sorted_by(booking => booking.first)
  for who, person in @people {
    me = person.client.get("/me")
    expect contact_at(me, "") == person.contact()
    expect me.text_at("starts_on") == date(person.model.latest().first_day)
    expect me.text_at("original_ends_on") == date(person.model.latest().last_day)
    expect me.text_at("ends_on") == term_end(person.model)
    expect me.json_at("billing_dates") == billing_dates(person.model)

    earlier = person.model.terms[..person.model.terms.size - 1].map(term => {
      json.object()
        .put("starts_on", date(term.first_day))
        .put("original_ends_on", date(term.last_day))
        .put("ends_on", date(person.model.end_of(term)))
        .finish()
    })

    expect me.json_at("earlier_terms") == "[{earlier.join(",")}]"

    renewals = person.model.renewals.map(it => "\{\"id\":{it.id},\"months\":{it.months}}")
    expect me.json_at("renewals") == "[{renewals.join(",")}]"

    own = in_order
      .filter(it => it.who == who)
      .map(it => "\{\"id\":{it.id},{span(it.first, it.days)}}")
    expect me.json_at("freezes") == "[{own.join(",")}]"
    expect staff().get("/members/{who + 1}").body == me.body
  }

  everyone = staff().get("/members")
  for who, person in @people {
    expect everyone.text_at("items.{who}.ends_on") == term_end(person.model)
    expect contact_at(everyone, "items.{who}.") == person.contact()
  }

  listed = staff().get("/freezes")
  upcoming = in_order.filter(booking => booking.first > @today)
  expect List.filled_by(listed.int_at("items.size"), at => listed.int_at("items.{at}.id"))
    == upcoming.map(booking => booking.id)
  for at, booking in upcoming {
    expect contact_at(listed, "items.{at}.") == @people[booking.who].contact()
  }
}

// Each member's rows in a month's sheet add up to their frozen days that have a date in that month.
fn Gym.expect_sheets(self) {
  for year in 2027..=2030 {
    for number in 1..=12 {
      month = "{year}-{number.zero_pad(2)}"
      rows = csv.rows(staff().get("/freezes.csv?month={month}").body, ',')
      for who, person in @people {
        counts = rows
          .filter(row => row[1] == "{who + 1}")
          .map(row => row[7].to_int() else panic("a row has no count"))
        expect counts.sum() == person.model.frozen.count(day => date(day).starts_with(month))
        expect not counts.has(0)
        expect rows.all(row => row[1] != "{who + 1}" or "{row[2]} {row[3]}" == person.contact())
      }
    }
  }
}

test "every reply and saved row agrees with the model" {
  set_time_limit(5m)
  with_server(() => {
    var rng = random.new(each(0..3))
    var gym = Gym { people: [new_person("ann", 150), new_person("bo", 800)] }
    for _ in 0..120 {
      gym.step(edit rng)
      gym.expect_rows()
      gym.expect_views()
    }

    gym.expect_sheets()

    // Each run has met every answer that the routes can give.
    expect gym.outcomes.keys().sorted() == [
      "booked",
      "canceled",
      "later_freeze",
      "not theirs",
      "outside_term",
      "over_limit",
      "over_limit with an offer",
      "overlaps",
      "overlaps with an offer",
      "started",
      "too_soon",
    ]
  })
}

test "every reply and saved row agrees with the model, through renewals and lapses too" {
  set_time_limit(5m)
  with_server(() => {
    var rng = random.new(each(0..2))
    var gym = Gym { people: [new_person("ann", 20), new_person("bo", 60)] }
    for _ in 0..200 {
      gym.renewal_step(edit rng)
      gym.expect_rows()
      gym.expect_views()
    }

    gym.expect_sheets()

    // Each run has met every answer that the renewals' routes can give.
    expect gym.outcomes.has("extension") and gym.outcomes.has("new term")
    expect gym.outcomes.keys().filter_map(it => it.strip_prefix("renewal ")).sorted() == [
      "later_freeze", "later_renewal", "started", "still_running", "taken back", "term_ended",
      "too_long", "too_soon",
    ]
  })
}

test "every reply and saved row agrees with the model, through corrections too" {
  set_time_limit(5m)
  with_server(() => {
    var rng = random.new(0)
    var gym = Gym { people: [new_person("ann", 20), new_person("bo", 300)] }
    gym.renew(0, 2, 40)
    gym.renew(1, 2, none)
    for who in 0..2 { gym.request(who, 50, 10) }

    for _ in 0..160 {
      match rng.below(3) {
        0 => gym.step(edit rng)
        1 => gym.renewal_step(edit rng)
        else => gym.correction_step(edit rng)
      }

      gym.expect_rows()
      gym.expect_views()
    }

    gym.expect_sheets()

    // There were freezes and renewals for a correction to disturb, and it met each of its answers.
    expect ["booked", "extension", "new term"].all(outcome => gym.outcomes.has(outcome))
    expect gym.outcomes.keys().filter_map(it => it.strip_prefix("correction ")).sorted()
      == ["empty", "new address", "same address", "taken"]
  })
}
