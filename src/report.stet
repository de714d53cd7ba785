// The monthly sheet of freezes, which staff hand to the accountant.
import csv
import time { YearMonth }
import server/db
import server/http { Staff }
import server/sheets
import server/verbs { Verbs }
import ./access { FreezeOfMember }
import ./calendar { Freeze }
import ./day { Day, Month }

pub fn add_routes(edit router: http.Router<Text>) {
  router.read("GET /freezes.csv", download_month)
}

const header: List<Text> = [
  "freeze_id", "member_id", "name", "email", "starts_on", "ends_on", "days", "days_in_month",
]

data Wanted is http.Query { month: Month }

// A freeze that spans months is in each one's sheet, with its days in that month.
fn download_month(staff: Staff<Text>, wanted: Wanted) -> http.Response {
  claim before cells(_, month) { month == wanted.month }

  (first, last) = first_and_last(wanted.month)
  freezes = access.all_freezes(staff).where("starts_on <= {last} and ends_on >= {first}")

  var sheet = csv.Writer.for_people(',', [:general, :general, :words, :words])
  sheet.write_row(header)
  db.each_batch("select * from {freezes} order by starts_on, id", (batch: List<FreezeOfMember>) => {
    for row in batch { sheet.write_row(cells(row, wanted.month)) }
  })

  sheets.download("freezes-{wanted.month}.csv", sheet)
}

fn cells(row: FreezeOfMember, month: YearMonth) -> List<Text> {
  claim result.size == header.size
  claim every at, title in header {
    title != "days_in_month" or result[at] == "{days_in(row.freeze, month)}"
  }

  [
    "{row.id}",
    "{row.member_id}",
    row.name,
    "{row.email}",
    "{row.freeze.starts_on}",
    "{row.freeze.ends_on}",
    "{row.freeze.days()}",
    "{days_in(row.freeze, month)}",
  ]
}

fn first_and_last(month: YearMonth) -> (Day, Day) {
  claim every day: Int {
    (result.0.number <= day <= result.1.number) == falls_in(day, month)
  }

  (Day.of(month.first_day()), Day.of(month.last_day()))
}

// A day falls in just one month, so over all the months this counts each frozen day once.
fn days_in(freeze: Freeze, month: YearMonth) -> Int {
  claim result == range_list(freeze.starts_on.number, freeze.ends_on.number + 1)
    .count(day => falls_in(day, month))

  (first, last) = first_and_last(month)
  proof count_in_month(
    freeze.starts_on.number,
    freeze.ends_on.number + 1,
    month,
    first.number,
    last.number,
  )
  freeze.days_within(first.number, last.number)
}

spec fn falls_in(day: Int, month: YearMonth) -> Bool {
  time.DayNumber.of(day) is some(number)
    and time.Date.from_day_number(number).year == month.year
    and time.Date.from_day_number(number).month == month.month
}

proof fn count_in_month(from: Int, end: Int, month: YearMonth, first: Int, last: Int) {
  require every day: Int { (first <= day <= last) == falls_in(day, month) }
  decreases max(end - from, 0)
  claim range_list(from, end).count(day => falls_in(day, month))
    == calendar.shared_days(from, end - 1, first, last)

  if from < end { count_in_month(from, end - 1, month, first, last) }
}
