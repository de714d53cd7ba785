// Calendar days, as numbers that the rules can add and compare.
import time { Date }

// JSON and the database have it as a date, such as 2027-03-01.
pub data Day { number: time.DayNumber }
pub Day is Ordered

pub Day is Shown {
  fn text(self) -> Text { "{@date()}" }
}

pub Day is FromText {
  misfit = "must be a date, such as 2027-03-01"

  fn read(text: Str) -> Day? { Day.of(try Date.parse(text)) }
}

pub fn Day.of(date: Date) -> Day { Day { number: date.day_number() } }

pub fn Day.date(self) -> Date { Date.from_day_number(@number) }

test "a day reads back from its text" (day: Day) { expect Day.read("{day}") == day }
