fn date(text: Str) -> Date { Date.parse(text) else panic("a test has a bad date") }

fn membership(starts_on: Str, ends_on: Str) -> Membership {
  Membership(date(starts_on), date(ends_on))
}

fn Membership.shown_dates(self) -> Text { @billing_dates().map(day => "{day}").join(" ") }

test "bills are monthly, and return to their day after a short month" {
  expect membership("2028-01-31", "2028-04-29").shown_dates() == "2028-01-31 2028-02-29 2028-03-31"
}

test "a bill may fall on the term's last day" {
  expect membership("2027-03-01", "2027-03-01").shown_dates() == "2027-03-01"
  expect membership("2027-03-01", "2027-04-01").shown_dates() == "2027-03-01 2027-04-01"
}

test "a new membership is valid" (starts_on: Date, days: u8) {
  ends_on = starts_on.plus_days(Int(days) * 14) else return
  expect Membership(starts_on, ends_on).is_valid()
}
