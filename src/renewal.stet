// Renewing a membership.
part of membership

pub const max_bills_to_come = 120
pub const last_year = 2999

pub type Months = Int where 1 <= it <= 120

// `previous` is the term as it would be without this renewal or any later one. Freezes move its end
// as they do a bill.
pub data Renewal is Row { months: Months, previous: Term }

pub type CantRenew = term_ended | too_long

pub fn Membership.renew(edit self, months: Months, today: Day) {
  if @term.ends_on < today { fail CantRenew.term_ended }

  first_day = @term.starts_on.date()
  billed = months_billed(@term)
  last_day = end_after(first_day, billed + months) else fail CantRenew.too_long
  if @bills.count((_, bill) => today < bill.due_on) + months > max_bills_to_come {
    fail CantRenew.too_long
  }

  maps.add(edit @renewals, Renewal { months, previous: @term })
  @term.original_ends_on = last_day
  for month in billed..billed + months {
    day = Day.of(first_day.plus_months(month) else panic("it's before the term's end"))
    @bills[@bills.size + 1] = Bill { original_on: day, due_on: day }
  }

  @reschedule()
}

// Counts the monthly dates from the term's first day to its original end.
fn months_billed(term: Term) -> Int {
  (first, last) = (term.starts_on.date(), term.original_ends_on.date())
  months = first.year_month().months_until(last.year_month())
  if first.plus_months(months) is some(date) and date <= last { months + 1 } else { months }
}

// Returns the original end of a term that has this many bills, or none if it's past the last year.
fn end_after(first_day: Date, months: Int) -> Day? {
  last_day = try first_day.plus_months(months)?.plus_days(-1)
  if last_day.year <= last_year { Day.of(last_day) } else { none }
}
