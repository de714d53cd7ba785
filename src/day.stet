// Calendar days, as numbers that the rules can add and compare.
import settings
import time { Date, YearMonth }
import zone { Zone }

// JSON and the database have it as a date, such as 2027-03-01.
pub data Day { number: time.DayNumber }
pub Day is Ordered

pub Day is Shown {
  fn text(self) -> Text { "{@date()}" }
}

pub Day is FromText {
  misfit = "must be a date, such as 2027-03-01"

  fn read(text: Str) -> Day? { Day.of(try Date.parse(text)) }
}

pub fn Day.of(date: Date) -> Day { Day { number: date.day_number() } }

// The date at the gym.
pub fn Day.today() -> Day {
  Day.of(settings.Given<Zone>.get().to_local(Clock.now()).date)
}

pub fn Day.date(self) -> Date { Date.from_day_number(@number) }

// A term is bounded, and so is how far its freezes can extend it, so no caller leaves the calendar.
pub fn Day.plus(self, days: i128) -> Day { Day { number: Int(@number + days) } }

// A month that a caller asks about. Postgres has no year 0.
pub type Month = YearMonth where it.year >= 1, "must be in the year 1 or later"

test "a day reads back from its text" (day: Day) { expect Day.read("{day}") == day }
