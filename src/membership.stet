// One member's term and billing dates, and the rules about them.
import sql { Row }
import time { Date }
import ./day { Day }

// A term includes both its first and its last day.
pub data Term is Row { starts_on: Day, original_ends_on: Day, ends_on: Day }

// `original_on` is when it would be due with no freezes.
pub data Bill is Row { original_on: Day, due_on: Day }

// Bills are numbered from 1, in the order of their dates.
pub data Membership { term: Term, bills: Map<Int, Bill> = Map() }

// Returns a membership that's billed on its first day, and monthly from then to its last.
pub fn Membership.new(starts_on: Date, ends_on: Date) -> Membership {
  last_day = Day.of(ends_on)
  term = Term { starts_on: Day.of(starts_on), original_ends_on: last_day, ends_on: last_day }

  // Each date is counted from the start, so that a short month doesn't pull the later ones forward.
  var bills = Map<Int, Bill>()
  while starts_on.plus_months(bills.size) is some(date) and date <= ends_on {
    bills[bills.size + 1] = Bill { original_on: Day.of(date), due_on: Day.of(date) }
  }

  Membership { term, bills }
}

pub fn Membership.billing_dates(self) -> List<Day> { @bills.map((_, bill) => bill.due_on) }

// This is checked whenever a membership is saved.
pub fn Membership.is_valid(self) -> Bool {
  @term.ends_on == @term.original_ends_on and are_in_order(@bills)
}

fn are_in_order(bills: Map<Int, Bill>) -> Bool {
  every number, bill in bills {
    every later_number, later in bills { later_number <= number or bill.due_on < later.due_on }
  }
}
