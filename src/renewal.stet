// Renewing a membership.
part of membership

const max_bills_to_come = 120
const last_year = 2999

pub type Months = Int where 1 <= it <= 120

// `new_term_on` is none if it extended a term. `previous` is the latest term as it would be without
// this renewal or any later one, so that term's freezes go on moving its end.
pub data Renewal is Row { months: Months, new_term_on: Day?, previous: Term }

pub fn Renewal.begins_term(self) -> Bool { @new_term_on is not none }

fn Renewal.leads_to(self, term: Term) -> Bool {
  match @new_term_on {
    some(first_day) => term.starts_on == first_day and @previous.ends_on < first_day
    none =>
      term.starts_on == @previous.starts_on and @previous.original_ends_on < term.original_ends_on
  }
}

// They're oldest first.
pub fn Membership.earlier_terms(self) -> List<Term> {
  claim result.size == @renewals.values().count(renewal => renewal.new_term_on is not none)
  claim every term: Term { has_term(self, term) == (term == @term or result.has(term)) }

  @renewals.values().filter(renewal => renewal.begins_term()).map(renewal => renewal.previous)
}

// ## Renewing

pub type CantRenew = still_running | term_ended | too_soon | too_long

// Extends the latest term, or if that's over, begins a new one on `starts_on`.
pub fn Membership.renew(edit self, months: Months, starts_on: Day?, today: Day) {
  claim if is_sound(old self) {
    if renewal_refusal(old self, months, starts_on, today) is some(reason) {
      fails CantRenew(given) and given == reason
    } else {
      succeeds
    }
  }

  claim if fails { identical(self, old self) }

  // It adds a bill for each month, and moves no bill or freeze.
  claim identical(@freezes, old @freezes)
  claim if succeeds { @bills.size == (old @bills).size + months }
  claim every number, bill in old @bills { @bills.get(number) == bill }
  claim if succeeds { adds_months(old self, self, months, starts_on) }

  claim if succeeds {
    @renewals.keys()[..(old @renewals).size] == (old @renewals).keys()
  }

  claim if succeeds {
    @renewals.values()
      == (old @renewals).values()
        + [Renewal { months, new_term_on: starts_on, previous: old @term }]
  }

  claim if succeeds and is_sound(old self) { is_sound(self) }
  claim if succeeds and is_sound(old self) { keeps_past(old self, self, today) }

  is_over = @term.ends_on < today
  (first_day, billed) = match starts_on {
    none if is_over => fail CantRenew.term_ended
    none => (@term.starts_on, months_billed(@term))
    some(_) if not is_over => fail CantRenew.still_running
    some(day) if day < today => fail CantRenew.too_soon
    some(day) => (day, 0)
  }

  last_day = end_after(first_day.date(), billed + months) else fail CantRenew.too_long
  added_after_today = if starts_on == today { months - 1 } else { months }
  if @bills.count((_, bill) => today < bill.due_on) + added_after_today > max_bills_to_come {
    fail CantRenew.too_long
  }

  maps.add(edit @renewals, Renewal { months, new_term_on: starts_on, previous: @term })
  @term = Term {
    starts_on: first_day,
    original_ends_on: last_day,
    ends_on: calendar.moved(@freezes, first_day, last_day),
  }

  @add_bills(billed, months)
  proof if is_sound(old self) {
    renewal_keeps_rules(
      old self,
      self,
      Renewal { months, new_term_on: starts_on, previous: old @term },
      today,
    )
  }
}

// Adds the latest term's next monthly bills, after the `billed` that it has.
fn Membership.add_bills(edit self, billed: Int, months: Months) {
  require 0 <= billed <= 120_000
  claim identical(self, Membership { ..old self, bills: @bills })
  claim @bills.size == (old @bills).size + months
  claim every number, bill in old @bills { @bills.get(number) == bill }
  claim every number, bill in @bills {
    month = billed + number - last_number(old @bills) - 1
    (old @bills).has(number)
      or (billed <= month < billed + months
        and is_months_after(@term.starts_on.date(), month, bill.original_on)
        and calendar.is_moved_to(
          @freezes, @term.starts_on, bill.original_on.number, bill.due_on.number,
        ))
  }

  (first_day, last) = (@term.starts_on, last_number(@bills))
  for added in 0..months {
    date = first_day.date().plus_months(billed + added) else panic("it's before the term's end")
    @bills[last + added + 1] = Bill {
      original_on: Day.of(date),
      due_on: calendar.moved(@freezes, first_day, Day.of(date)),
    }
  }
}

fn last_number(bills: Map<Int, Bill>) -> Int {
  claim every number, _ in bills { number <= result }

  bills.keys().max() else 0
}

// Counts the monthly dates from the term's first day to its original end.
fn months_billed(term: Term) -> Int {
  claim if term.starts_on <= term.original_ends_on { 1 <= result <= 120_000 }
  claim every months: Int {
    every day: Day {
      not is_months_after(term.starts_on.date(), months, day)
        or (months < result) == (day <= term.original_ends_on)
    }
  }

  (first, last) = (term.starts_on.date(), term.original_ends_on.date())
  months = first.year_month().months_until(last.year_month())
  if first.plus_months(months) is some(date) and date <= last { months + 1 } else { months }
}

// Returns the original end of a term that has this many bills, or none if it's past the last year.
fn end_after(first_day: Date, months: Int) -> Day? {
  claim if 1 <= months <= 240_000 { (result is none) == ends_past_2999(first_day, months) }
  claim if result is some(day) { is_months_after(first_day, months, day.plus(1)) }

  last_day = try first_day.plus_months(months)?.plus_days(-1)
  if last_day.year <= last_year { Day.of(last_day) } else { none }
}

// ## Taking a renewal back

pub type CantTakeBack = unknown | started | later_renewal | later_freeze

pub fn Membership.take_back(edit self, id: Int, today: Day) {
  claim if take_back_refusal(old self, id, today) is some(reason) {
    fails CantTakeBack(given) and given == reason
  } else {
    succeeds
  }

  claim if fails { identical(self, old self) }
  claim identical(@freezes, old @freezes)
  claim if succeeds { @term == (old @renewals)[id].previous }
  claim if succeeds {
    @renewals.keys() + [id] == (old @renewals).keys()
      and @renewals.values() + [(old @renewals)[id]] == (old @renewals).values()
  }

  claim if succeeds {
    every number: Int {
      @bills.get(number) == match (old @bills).get(number) {
        some(bill) if bill.original_on <= @term.original_ends_on => some(bill)
        else => none
      }
    }
  }

  claim if succeeds and is_sound(old self) { is_sound(self) }
  claim if succeeds and is_sound(old self) { keeps_past(old self, self, today) }

  renewal = @renewals.get(id) else fail CantTakeBack.unknown
  previous = renewal.previous
  first_added = renewal.new_term_on else previous.ends_on.plus(1)
  if first_added <= today { fail CantTakeBack.started }
  if id != maps.last_key(@renewals) { fail CantTakeBack.later_renewal }
  if any _, freeze in @freezes { first_added <= freeze.starts_on } {
    fail CantTakeBack.later_freeze
  }

  _ = @renewals.swap_remove(id)
  @term = previous
  @bills.retain((_, bill) => bill.original_on <= previous.original_ends_on)
  proof if is_sound(old self) { taking_back_keeps_rules(old self, self, renewal, today) }
}

// ## Terms for claims
// These have the limits written out, so that they don't follow a slip in the constants.

// Returns none if the renewal is allowed.
spec fn renewal_refusal(
  membership: Membership,
  months: Int,
  starts_on: Day?,
  today: Day,
) -> CantRenew? {
  term = membership.term
  to_come = membership.bills.values().count(bill => today < bill.due_on) + months
  if today <= term.ends_on {
    if starts_on is not none { return :still_running }
    is_too_late = ends_past_2999(term.starts_on.date(), months_billed(term) + months)
    return if to_come > 120 or is_too_late { :too_long } else { none }
  }

  first_day = starts_on else return :term_ended
  if first_day < today { return :too_soon }
  is_too_late = ends_past_2999(first_day.date(), months)
  if to_come - Int(first_day == today) > 120 or is_too_late { :too_long } else { none }
}

// A term ends the day before its next bill would fall, which is this many months from its first.
spec fn ends_past_2999(first_day: Date, months: Int) -> Bool {
  not (-120_000 <= months <= 120_000
    and first_day.plus_months(months) is some(next)
    and next <= Date { year: 3000, month: 1, day: 1 })
}

// The new bills are the term's next monthly dates in turn, and it ends just before the one after.
spec fn adds_months(was: Membership, now: Membership, months: Int, starts_on: Day?) -> Bool {
  first_day = now.term.starts_on.date()
  billed = if starts_on is none { months_billed(was.term) } else { 0 }
  now.term.starts_on == (starts_on else was.term.starts_on)
    and is_months_after(first_day, billed + months, now.term.original_ends_on.plus(1))
    and every number, bill in now.bills {
      added = number - last_number(was.bills) - 1
      was.bills.has(number)
        or (0 <= added < months and is_months_after(first_day, billed + added, bill.original_on))
    }
}

// Returns none if the renewal may be taken back.
spec fn take_back_refusal(membership: Membership, id: Int, today: Day) -> CantTakeBack? {
  renewal = membership.renewals.get(id) else return :unknown
  first_added = renewal.new_term_on?.number else (renewal.previous.ends_on.number + 1)
  if first_added <= today.number { return :started }
  if membership.renewals.keys().last() != id { return :later_renewal }

  is_clear = every _, freeze in membership.freezes { freeze.starts_on.number < first_added }
  if is_clear { none } else { :later_freeze }
}
