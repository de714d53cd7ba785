// Why each change keeps a membership sound.
part of membership

// ## Dates in a term

proof fn moved_date_is_later(term: Term, freezes: Calendar, original: Day, day: Day) {
  about is_moved_in(term, freezes, original, day)
  claim if is_moved_in(term, freezes, original, day) { original <= day }
}

proof fn moved_dates_keep_their_order(
  freezes: Calendar,
  term: Term,
  a: Day,
  moved_a: Day,
  other: Term,
  b: Day,
  moved_b: Day,
) {
  about is_moved_in(term, freezes, a, moved_a), is_moved_in(other, freezes, b, moved_b)
  claim if is_moved_in(term, freezes, a, moved_a)
      and is_moved_in(other, freezes, b, moved_b)
      and term.starts_on == other.starts_on {
    (a < b) == (moved_a < moved_b) and (a == b) == (moved_a == moved_b)
  }
}

// ## The order of the terms

// The latest term as it would be with only the first `count` renewals.
spec fn term_after(membership: Membership, count: Int) -> Term {
  if 0 <= count < membership.renewals.size {
    membership.renewals.values()[count].previous
  } else {
    membership.term
  }
}

// What the renewal began from was over before `term`, or is a shorter form of it.
spec fn comes_before(renewal: Renewal, term: Term) -> Bool {
  renewal.previous.ends_on < term.starts_on
    or (renewal.new_term_on is none
      and renewal.previous.starts_on == term.starts_on
      and renewal.previous.original_ends_on < term.original_ends_on)
}

proof fn renewal_comes_before(membership: Membership, at: Int, count: Int) {
  require are_in_sequence(membership.renewals, membership.term), has_moved_ends(membership)
  require 0 <= at < count <= membership.renewals.size
  decreases count - at
  claim comes_before(membership.renewals.values()[at], term_after(membership, count))

  if at + 1 < count { renewal_comes_before(membership, at + 1, count) }
}

proof fn renewals_come_before(membership: Membership) {
  require are_in_sequence(membership.renewals, membership.term), has_moved_ends(membership)
  claim every _, renewal in membership.renewals { comes_before(renewal, membership.term) }

  // The latest term is the one that all of the renewals lead to.
  prove every at in 0..membership.renewals.size {
    comes_before(membership.renewals.values()[at], membership.term)
  } by {
    renewal_comes_before(membership, at, membership.renewals.size)
  }
}

// ## Freezes

proof fn end_has_every_freeze(membership: Membership) {
  require is_sound(membership)
  claim every _, freeze in membership.freezes {
    freeze.ends_on < membership.term.starts_on or membership.term.holds(freeze)
  }

  claim membership.term.ends_on.number
    == membership.term.original_ends_on.number
      + calendar.total_days(membership.freezes, membership.term.starts_on)

  renewals_come_before(membership)
}

proof fn all_have_begun(freezes: Calendar, term: Term) {
  require every _, freeze in freezes { freeze.ends_on < term.starts_on or term.holds(freeze) }
  claim calendar.total_days(freezes, term.starts_on)
    == calendar.begun_total(freezes.values(), term.starts_on, term.ends_on.number)
}

spec fn agree_before(was: Calendar, now: Calendar, first: Day) -> Bool {
  every since: Day {
    every day: Int {
      first.number <= day
        or calendar.begun_total(was.values(), since, day)
          == calendar.begun_total(now.values(), since, day)
    }
  }
}

// Where a date falls depends only on the freezes that have begun by then.
proof fn earlier_date_stays(
  was: Calendar,
  now: Calendar,
  first: Day,
  term: Term,
  original: Day,
  day: Day,
) {
  require agree_before(was, now, first), day < first
  claim is_moved_in(term, was, original, day) == is_moved_in(term, now, original, day)
}

// A freeze that starts on `first` has been added or removed, and the dates worked out again.
spec fn is_change_from(was: Membership, now: Membership, first: Day) -> Bool {
  keeps_originals(was, now)
    and is_rescheduled(was, now)
    and was.term.starts_on <= first
    and agree_before(was.freezes, now.freezes, first)
}

proof fn freeze_keeps_rules(was: Membership, now: Membership, first: Day, today: Day) {
  require is_sound(was), is_change_from(was, now, first), today < first
  require are_apart(now.freezes), calendar.is_under_limit(now.freezes)
  require every _, freeze in now.freezes {
    now.term.holds(freeze)
      or (freeze.ends_on < was.term.starts_on and was.freezes.values().has(freeze))
  }

  claim is_sound(now)
  claim every number, bill in was.bills { today < bill.due_on or now.bills.get(number) == bill }
  claim every number, bill in now.bills { today < bill.due_on or was.bills.get(number) == bill }

  earlier_terms_stay(was, now, first)
  ends_are_moved(was, now, first)
  bills_are_moved(was, now, first)
  past_bills_stay(was, now, first)
  prove are_in_sequence(now.renewals, now.term)
  prove are_within(now)
  prove has_ordered_bills(now)
}

proof fn earlier_terms_stay(was: Membership, now: Membership, first: Day) {
  require is_sound(was), is_change_from(was, now, first)
  claim every at in 0..was.renewals.size {
    not was.renewals.values()[at].begins_term()
      or now.renewals.values()[at] == was.renewals.values()[at]
  }

  renewals_come_before(was)
}

proof fn ends_are_moved(was: Membership, now: Membership, first: Day) {
  require is_sound(was), is_change_from(was, now, first), are_apart(now.freezes)
  require every _, freeze in now.freezes {
    freeze.ends_on < now.term.starts_on or now.term.holds(freeze)
  }

  claim has_moved_ends(now)

  renewals_come_before(was)
  all_have_begun(now.freezes, now.term)
  lands_on_first(
    now.freezes, now.term.starts_on, now.term.original_ends_on.number, now.term.ends_on.number,
  )
  prove every at in 0..now.renewals.size {
    previous = now.renewals.values()[at].previous
    is_moved_in(previous, now.freezes, previous.original_ends_on, previous.ends_on)
  }
}

proof fn bills_are_moved(was: Membership, now: Membership, first: Day) {
  require is_sound(was), is_change_from(was, now, first)
  claim has_moved_bills(now)

  earlier_terms_stay(was, now, first)
  prove every number, bill in now.bills {
    is_billed_in(now, bill, term_of(was, was.bills[number])) or is_billed_in(now, bill, now.term)
  } by {
    term = term_of(was, was.bills[number])
    bill_has_term(was, was.bills[number])
    if term != was.term {
      earlier_date_stays(
        was.freezes,
        now.freezes,
        first,
        term,
        bill.original_on,
        was.bills[number].due_on,
      )
    }
  }
}

proof fn past_bills_stay(was: Membership, now: Membership, first: Day) {
  require is_sound(was), is_change_from(was, now, first)
  claim every number, bill in was.bills {
    (first <= bill.due_on and first <= now.bills[number].due_on) or now.bills.get(number) == bill
  }

  prove every number, bill in was.bills {
    (first <= bill.due_on and first <= now.bills[number].due_on) or now.bills.get(number) == bill
  } by {
    bill_has_term(was, bill)
  }
}

// ## A bill's term

spec fn is_billed_in(membership: Membership, bill: Bill, term: Term) -> Bool {
  has_term(membership, term)
    and is_moved_in(term, membership.freezes, bill.original_on, bill.due_on)
}

spec fn term_of(membership: Membership, bill: Bill) -> Term {
  membership.renewals.values()
      .first_where(renewal => {
        renewal.begins_term()
          and is_moved_in(renewal.previous, membership.freezes, bill.original_on, bill.due_on)
      })?.previous
    else membership.term
}

proof fn bill_has_term(membership: Membership, bill: Bill) {
  require is_sound(membership), membership.bills.values().has(bill)
  claim is_billed_in(membership, bill, term_of(membership, bill))
  claim bill.original_on <= bill.due_on <= term_of(membership, bill).ends_on
  claim term_of(membership, bill) == membership.term
    or term_of(membership, bill).ends_on < membership.term.starts_on

  renewals_come_before(membership)
}

// ## Renewals

// The bills that `now` has beyond those of `was` are in the days that the renewal added.
spec fn is_renewed(was: Membership, now: Membership, renewal: Renewal) -> Bool {
  identical(now.freezes, was.freezes)
    and now.renewals.values() == was.renewals.values() + [renewal]
    and renewal.previous == was.term
    and (every number, bill in was.bills { now.bills.get(number) == bill })
    and every number, bill in now.bills {
      was.bills.has(number) == (bill.original_on <= was.term.original_ends_on)
    }
}

proof fn renewal_keeps_rules(was: Membership, now: Membership, renewal: Renewal, today: Day) {
  require is_sound(was), identical(now.freezes, was.freezes)
  require now.renewals.values() == was.renewals.values() + [renewal]
  require renewal.previous == was.term, renewal.leads_to(now.term)
  require if renewal.new_term_on is some(day) {
    was.term.ends_on < today <= day
  } else {
    today <= was.term.ends_on
  }

  require is_moved_in(now.term, now.freezes, now.term.original_ends_on, now.term.ends_on)
  require every number, bill in was.bills { now.bills.get(number) == bill }
  require every number, bill in now.bills {
    was.bills.has(number)
      or (was.term.original_ends_on < bill.original_on
        and is_moved_in(now.term, now.freezes, bill.original_on, bill.due_on)
        and every other_number, other in now.bills {
          other_number <= number
            or (not was.bills.has(other_number) and bill.original_on < other.original_on)
        })
  }

  claim is_sound(now) and keeps_past(was, now, today) and is_renewed(was, now, renewal)

  renewals_come_before(was)
  prove every _, bill in was.bills { bill.original_on <= was.term.original_ends_on }
  prove now.renewals.values().has(renewal)
  prove every earlier in was.renewals.values() { now.renewals.values().has(earlier) }
  prove are_in_sequence(now.renewals, now.term)
  prove are_within(now)
  prove has_ordered_bills(now)
  prove has_moved_ends(now)
  prove has_moved_bills(now)
}

proof fn taking_back_keeps_rules(was: Membership, now: Membership, renewal: Renewal, today: Day) {
  require is_sound(was), is_renewed(now, was, renewal)
  require today.number < (renewal.new_term_on?.number else (now.term.ends_on.number + 1))
  require every _, freeze in was.freezes {
    freeze.starts_on.number < (renewal.new_term_on?.number else (now.term.ends_on.number + 1))
  }

  claim is_sound(now) and keeps_past(was, now, today)

  prove was.renewals.values()[now.renewals.size] == renewal
  prove renewal.leads_to(was.term)
  prove every earlier in now.renewals.values() { was.renewals.values().has(earlier) }
  prove every earlier in was.renewals.values() {
    earlier == renewal or now.renewals.values().has(earlier)
  }

  prove are_in_sequence(now.renewals, now.term)
  prove has_moved_ends(now)

  renewals_come_before(now)
  calendar.moved_day_is_not_frozen(
    now.freezes, now.term.starts_on, now.term.original_ends_on.number, now.term.ends_on.number,
  )
  prove are_within(now)
  prove has_ordered_bills(now)
  prove has_moved_bills(now)
}
