// The monthly sheet of freezes, which staff hand to the accountant.
import csv
import time { YearMonth }
import server/db
import server/http { Staff }
import server/sheets
import server/verbs { Verbs }
import ./access { FreezeOfMember }
import ./day { Day }

pub fn add_routes(edit router: http.Router<Text>) {
  router.read("GET /freezes.csv", download_month)
}

const header: List<Text> = [
  "freeze_id", "member_id", "name", "email", "starts_on", "ends_on", "days", "days_in_month",
]

// Postgres has no year 0.
type Month = YearMonth where it.year >= 1, "must be in the year 1 or later"

data Wanted is http.Query { month: Month }

// A freeze that spans months is in each one's sheet, with its days in that month.
fn download_month(staff: Staff<Text>, wanted: Wanted) -> http.Response {
  (first, last) = (Day.of(wanted.month.first_day()), Day.of(wanted.month.last_day()))
  freezes = access.all_freezes(staff).where("starts_on <= {last} and ends_on >= {first}")

  var sheet = csv.Writer.for_people(',', [:general, :general, :words, :words])
  sheet.write_row(header)
  db.each_batch("select * from {freezes} order by starts_on, id", (batch: List<FreezeOfMember>) => {
    for row in batch { sheet.write_row(cells(row, first, last)) }
  })

  sheets.download("freezes-{wanted.month}.csv", sheet)
}

fn cells(row: FreezeOfMember, first: Day, last: Day) -> List<Text> {
  [
    "{row.id}",
    "{row.member_id}",
    row.name,
    "{row.email}",
    "{row.freeze.starts_on}",
    "{row.freeze.ends_on}",
    "{row.freeze.days()}",
    "{row.freeze.days_within(first.number, last.number)}",
  ]
}
