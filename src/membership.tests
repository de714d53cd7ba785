fn date(text: Str) -> Date { Date.parse(text) else panic("a test has a bad date") }

fn membership(starts_on: Str, ends_on: Str) -> Membership {
  Membership(date(starts_on), date(ends_on))
}

fn freeze(starts_on: Str, ends_on: Str) -> Freeze {
  Freeze { starts_on: Day.of(date(starts_on)), ends_on: Day.of(date(ends_on)) }
}

const today = Day.of(date("2027-03-01"))

fn Membership.shown_dates(self) -> Text { @billing_dates().map(day => "{day}").join(" ") }

test "bills are monthly, and return to their day after a short month" {
  expect membership("2028-01-31", "2028-04-29").shown_dates() == "2028-01-31 2028-02-29 2028-03-31"
}

test "a bill may fall on the term's last day" {
  expect membership("2027-03-01", "2027-03-01").shown_dates() == "2027-03-01"
  expect membership("2027-03-01", "2027-04-01").shown_dates() == "2027-03-01 2027-04-01"
}

test "the longest term has a bill in each of its 120 months" {
  dates = membership("2027-01-31", "2037-01-30").billing_dates()
  expect dates.size == 120 and "{dates[109]} {dates[119]}" == "2036-02-29 2036-12-31"
}

test "a new membership is valid" (starts_on: Date, days: u8) {
  ends_on = starts_on.plus_days(Int(days) * 14) else return
  expect Membership(starts_on, ends_on).is_valid()
}

test "a bill on a freeze's first day moves to the day after its last" {
  var ann = membership("2027-03-15", "2027-05-14")
  ann.request(freeze("2027-03-16", "2027-03-17"), today)
  expect ann.shown_dates() == "2027-03-15 2027-04-17"
  ann.request(freeze("2027-04-17", "2027-04-19"), today)
  expect ann.shown_dates() == "2027-03-15 2027-04-20"
}

test "a bill that's moved into an earlier booking moves past that too" {
  var ann = membership("2027-04-10", "2027-05-31")
  ann.request(freeze("2027-05-12", "2027-05-20"), today)
  expect ann.shown_dates() == "2027-04-10 2027-05-10"
  ann.request(freeze("2027-05-05", "2027-05-07"), today)
  expect ann.shown_dates() == "2027-04-10 2027-05-22" and ann.is_valid()
}

test "a freeze may start on any day of the term, as it has been extended" {
  var ann = membership("2027-04-01", "2027-04-30")
  expect ann.request(freeze("2027-03-31", "2027-04-02"), today) fails :outside_term
  expect ann.request(freeze("2027-05-01", "2027-05-02"), today) fails :outside_term
  ann.request(freeze("2027-04-30", "2027-05-09"), today)
  ann.request(freeze("2027-05-10", "2027-05-10"), today)
  expect "{ann.term.ends_on}" == "2027-05-11" and ann.is_valid()
}

test "ninety days fit, and a longer freeze is offered ninety" {
  var ann = membership("2027-01-01", "2029-12-31")
  ninety = freeze("2027-04-01", "2027-06-29")
  expect ann.refusal(freeze("2027-04-01", "2027-06-30"), today) == :over_limit(ninety)
  expect ann.refusal(freeze("2027-04-01", "9999-12-31"), today) == :over_limit(ninety)
  ann.request(ninety, today)
  expect ann.refusal(freeze("2027-12-01", "2027-12-01"), today) == :over_limit(none)
}

test "a frozen day stops counting after 365 days, even in a leap year" {
  var ann = membership("2027-01-01", "2029-12-31")
  ann.request(freeze("2027-04-01", "2027-06-29"), today)
  expect ann.refusal(freeze("2028-03-30", "2028-03-31"), today) == :over_limit(none)

  // Each new day comes in as an old one leaves the window.
  ann.request(freeze("2028-03-31", "2028-06-28"), today)
  expect ann.is_valid()
}

test "a freeze that's booked for later limits an earlier one" {
  var ann = membership("2027-01-01", "2029-12-31")
  ann.request(freeze("2027-10-01", "2027-12-19"), today)
  expect ann.refusal(freeze("2027-04-01", "2027-04-30"), today)
    == :over_limit(freeze("2027-04-01", "2027-04-10"))
}

test "an offer stops short of the next freeze" {
  var ann = membership("2027-01-01", "2029-12-31")
  ann.request(freeze("2027-04-06", "2027-04-07"), today)
  expect ann.refusal(freeze("2027-04-01", "2027-12-31"), today)
    == :overlaps(freeze("2027-04-01", "2027-04-05"))
  expect ann.refusal(freeze("2027-04-07", "2027-04-09"), today) == :overlaps(none)
}

// Returns the new freeze's key.
fn Membership.book(edit self, starts_on: Str, ends_on: Str) -> Int {
  @request(freeze(starts_on, ends_on), today)
  maps.last_key(@freezes)
}

test "canceling a freeze leaves the dates as if it had never been booked" {
  var ann = membership("2027-04-10", "2027-06-30")
  _ = ann.book("2027-05-12", "2027-05-20")
  before = ann
  id = ann.book("2027-05-05", "2027-05-07")
  ann.cancel(id, today)
  expect ann == before
  expect ann.cancel(id, today) fails :unknown
}

test "a freeze can't be canceled while a later one lies in the days that it added" {
  var ann = membership("2027-04-01", "2027-04-30")
  first = ann.book("2027-04-11", "2027-04-20")
  on_last_day = ann.book("2027-04-30", "2027-04-30")
  beyond = ann.book("2027-05-02", "2027-05-02")
  expect ann.cancel(first, today) fails :later_freeze

  ann.cancel(beyond, today)
  ann.cancel(first, today)
  expect ann.freezes.keys() == [on_last_day] and ann.is_valid()
}

test "an earlier term's freeze can't be canceled, even if the clock is set back" {
  var ann = membership("2027-04-01", "2027-04-30")
  id = ann.book("2027-04-11", "2027-04-20")
  next_day = ann.term.ends_on.plus(1)
  ann.renew(1, next_day, next_day)
  expect ann.cancel(id, today) fails :started
  expect ann.request(freeze("2027-04-01", "2027-04-02"), today) fails :outside_term
}
