// What SPEC.md promises, in its own terms, for any sound membership. Frozen days are counted here
// one at a time, so a slip in the code's arithmetic on ranges can't carry over.
part of membership

spec fn is_frozen_day(freezes: [Freeze], day: Int) -> Bool {
  any freeze in freezes { freeze.starts_on.number <= day <= freeze.ends_on.number }
}

// Counts from `first` up to, but not including, `end`.
spec fn count_frozen(freezes: [Freeze], first: Int, end: Int) -> Int {
  range_list(first, end).count(day => is_frozen_day(freezes, day))
}

pub proof fn at_most_ninety_in_any_year(membership: Membership, first: Int) {
  require is_sound(membership)
  claim count_frozen(membership.freezes.values(), first, first + 365) <= 90

  counts_agree(membership.freezes, first, first + 365)
}

pub proof fn terms_never_overlap(membership: Membership, term: Term, other: Term) {
  require is_sound(membership), has_term(membership, term), has_term(membership, other)
  claim term == other or term.ends_on < other.starts_on or other.ends_on < term.starts_on

  renewals_come_before(membership)
  renewals = membership.renewals.values()
  prove every later in 0..renewals.size {
    every at in 0..later { comes_before(renewals[at], renewals[later].previous) }
  } by {
    renewal_comes_before(membership, at, later)
  }
}

pub proof fn term_grows_by_its_frozen_days(membership: Membership, term: Term) {
  require is_sound(membership), has_term(membership, term)
  claim term.ends_on.number
    == term.original_ends_on.number
      + count_frozen(membership.freezes.values(), term.starts_on.number, term.ends_on.number)

  moves_by_frozen_days(membership, term, term.original_ends_on, term.ends_on)
}

pub proof fn bills_increase(membership: Membership, number: Int, later: Int) {
  require is_sound(membership), membership.bills.has(number), membership.bills.has(later)
  claim if number < later {
    membership.bills[number].due_on < membership.bills[later].due_on
  }

  // The original dates are in order. Each bill stays inside its own term, and moving two dates in
  // one term never swaps or merges them.
  (a, b) = (membership.bills[number], membership.bills[later])
  bill_has_term(membership, a)
  bill_has_term(membership, b)
  terms_never_overlap(membership, term_of(membership, a), term_of(membership, b))
}

// The same goes for the list that replies show.
pub proof fn listed_dates_increase(membership: Membership, at: Int, later: Int) {
  require is_sound(membership), membership.bills.keys().is_sorted()
  require 0 <= at < later < membership.bills.size
  claim membership.billing_dates()[at] < membership.billing_dates()[later]

  bills_increase(membership, membership.bills.keys()[at], membership.bills.keys()[later])
}

// Nobody is billed while they're frozen or between terms, or pays for a frozen day.
pub proof fn bill_skips_frozen_days(membership: Membership, bill: Bill) {
  require is_sound(membership), membership.bills.values().has(bill)
  claim not is_frozen_day(membership.freezes.values(), bill.due_on.number)
  claim {
    term = term_of(membership, bill)
    has_term(membership, term)
      and term.starts_on <= bill.original_on <= term.original_ends_on
      and bill.due_on <= term.ends_on
      and bill.due_on.number
        == bill.original_on.number
          + count_frozen(membership.freezes.values(), term.starts_on.number, bill.due_on.number)
  }

  bill_has_term(membership, bill)
  moves_by_frozen_days(membership, term_of(membership, bill), bill.original_on, bill.due_on)
}

// An offer is a shorter freeze from the same day, and would be accepted.
pub proof fn offer_is_accepted(membership: Membership, wanted: Freeze, today: Day) {
  require is_sound(membership)
  claim if membership.refusal(wanted, today)?.offer() is some(offer) {
    offer.starts_on == wanted.starts_on
      and offer.ends_on < wanted.ends_on
      and membership.refusal(offer, today) is none
  }
}

// If any freeze from that day would be accepted, then a refusal offers one that's at least as long.
pub proof fn offer_is_the_longest(
  membership: Membership,
  wanted: Freeze,
  other: Freeze,
  today: Day,
) {
  require is_sound(membership), other.starts_on == wanted.starts_on
  claim if membership.refusal(other, today) is none
      and membership.refusal(wanted, today) is some(refusal) {
    refusal.offer() is some(offer) and other.ends_on <= offer.ends_on
  }
}

// Whoever books a freeze by mistake can cancel it at once, and has their dates back.
pub fn booking_can_be_undone(was: Membership, wanted: Freeze, today: Day) -> ProofOnly<Bool> {
  claim if is_sound(was) { succeeds and result }

  var now = copy was
  now.request(wanted, today) catch _ { return proof_only(true) }
  id = maps.last_key(now.freezes)
  prove if is_sound(was) { now.freezes.get(id) == wanted }
  prove if is_sound(was) { cancel_refusal(now, id, today) is none }
  now.cancel(id, today)
  proof if is_sound(was) { same_freezes_give_same_dates(was, now) }
  proof_only(now == was)
}

// A renewal that's made by mistake can be taken back at once, unless it begins a term that same
// day, and every date is then back.
pub fn renewal_can_be_undone(
  was: Membership,
  months: Months,
  starts_on: Day?,
  today: Day,
) -> ProofOnly<Bool> {
  claim if is_sound(was) and starts_on != today { succeeds and result }

  var now = copy was
  now.renew(months, starts_on, today) catch _ { return proof_only(true) }
  proof if is_sound(was) {
    end_has_every_freeze(was)
    renewals_come_before(was)
  }

  prove if is_sound(was) {
    every _, bill in was.bills { bill.original_on <= was.term.original_ends_on }
  }

  prove if is_sound(was) {
    every number, bill in now.bills {
      was.bills.has(number) or was.term.original_ends_on < bill.original_on
    }
  }

  id = maps.last_key(now.renewals)
  prove now.renewals[id].previous == was.term and now.renewals[id].new_term_on == starts_on
  prove if is_sound(was) and starts_on != today { take_back_refusal(now, id, today) is none }
  now.take_back(id, today)
  prove now.renewals.keys() == was.renewals.keys()
    and now.renewals.values() == was.renewals.values()
  proof_only(now == was)
}

// Nobody is stuck with a freeze that hasn't started: whatever is in its way starts after it, and so
// can be canceled first.
pub proof fn only_a_later_freeze_is_in_the_way(membership: Membership, id: Int, today: Day) {
  require is_sound(membership), membership.freezes.has(id)
  require today < membership.freezes[id].starts_on
  require every _, renewal in membership.renewals {
    not renewal.begins_term() or renewal.previous.ends_on < today  // The earlier terms are over.
  }

  require every _, other in membership.freezes {
    other.starts_on <= membership.freezes[id].starts_on
  }

  claim cancel_refusal(membership, id, today) is none
}

// So the check on saving never turns down a change that the rules have accepted.
pub proof fn sound_is_valid(membership: Membership) {
  require is_sound(membership)
  claim membership.is_valid()

  freezes = membership.freezes
  prove every term: Term {
    every original: Day {
      every day: Day {
        if is_moved_in(term, freezes, original, day) { term.moves(freezes, original, day) }
      }
    }
  } by {
    if is_moved_in(term, freezes, original, day) {
      calendar.moved_day_is_not_frozen(freezes, term.starts_on, original.number, day.number)
    }
  }

  prove every number, bill in membership.bills {
    every later_number, later in membership.bills {
      later_number <= number or bill.due_on < later.due_on
    }
  } by {
    bills_increase(membership, number, later_number)
  }
}

// And whatever passes that check keeps every promise above, whichever code made it.
pub proof fn valid_is_sound(membership: Membership) {
  require membership.is_valid()
  claim is_sound(membership)

  freezes = membership.freezes
  prove every term: Term {
    every original: Day {
      every day: Day {
        if term.moves(freezes, original, day) { is_moved_in(term, freezes, original, day) }
      }
    }
  } by {
    if term.moves(freezes, original, day) {
      lands_on_first(freezes, term.starts_on, original.number, day.number)
    }
  }

  prove has_moved_ends(membership)
  prove has_moved_bills(membership)
  renewals_come_before(membership)
  prove every first: Int { calendar.frozen_total(freezes, first, first + 364) <= 90 } by {
    any_window_is_under_limit(freezes, first, membership.term.ends_on.number)
  }
}

// ## Lemmas

proof fn moves_by_frozen_days(membership: Membership, term: Term, original: Day, day: Day) {
  require is_sound(membership), has_term(membership, term)
  require is_moved_in(term, membership.freezes, original, day)
  claim not is_frozen_day(membership.freezes.values(), day.number)
  claim day.number
    == original.number
      + count_frozen(membership.freezes.values(), term.starts_on.number, day.number)

  freezes = membership.freezes
  calendar.moved_day_is_not_frozen(freezes, term.starts_on, original.number, day.number)

  // No freeze runs into the term from an earlier one.
  prove every _, freeze in freezes {
    freeze.ends_on < term.starts_on or term.starts_on <= freeze.starts_on
  } by {
    terms_never_overlap(membership, term, membership.term)
    prove every _, renewal in membership.renewals {
      not renewal.begins_term()
        or renewal.previous == term
        or renewal.previous.ends_on < term.starts_on
        or term.ends_on < renewal.previous.starts_on
    } by {
      if renewal.begins_term() { terms_never_overlap(membership, term, renewal.previous) }
    }
  }

  begun_are_within(freezes.values(), term.starts_on, day.number)
  counts_agree(freezes, term.starts_on.number, day.number)
}

proof fn begun_are_within(freezes: [Freeze], since: Day, day: Int) {
  require not is_frozen_day(freezes, day), since.number <= day
  require every freeze in freezes { freeze.ends_on < since or since <= freeze.starts_on }
  claim calendar.begun_total(freezes, since, day) == freezes.sum(
    freeze => calendar.shared_days(
      freeze.starts_on.number,
      freeze.ends_on.number,
      since.number,
      day - 1,
    )
  )

  if freezes.size > 0 { begun_are_within(freezes[..freezes.size - 1], since, day) }
}

// A day that adds up, and isn't frozen, is the first that adds up.
proof fn lands_on_first(freezes: Calendar, since: Day, original: Int, day: Int) {
  require are_apart(freezes), not is_frozen_day(freezes.values(), day)
  require day == original + calendar.begun_total(freezes.values(), since, day)
  claim calendar.is_moved_to(freezes, since, original, day)

  prove every earlier: Int {
    earlier >= day or earlier < original + calendar.begun_total(freezes.values(), since, earlier)
  } by {
    if earlier < day { few_begin_between(freezes, since, earlier, day) }
  }
}

proof fn same_freezes_give_same_dates(was: Membership, now: Membership) {
  require is_sound(was),
    is_sound(now),
    keeps_originals(was, now),
    was.freezes.keys() == now.freezes.keys(),
    was.freezes.values() == now.freezes.values()
  claim now == was

  prove every at in 0..was.renewals.size {
    now.renewals.values()[at] == was.renewals.values()[at]
  } by {
    (before, after) = (was.renewals.values()[at].previous, now.renewals.values()[at].previous)
    prove is_moved_in(before, was.freezes, before.original_ends_on, before.ends_on)
    prove is_moved_in(after, was.freezes, after.original_ends_on, after.ends_on)
  }

  prove every number, bill in was.bills { now.bills.get(number) == bill } by {
    after = now.bills[number]
    bill_has_term(was, bill)
    bill_has_term(now, after)
    prove has_term(was, term_of(now, after))
    terms_never_overlap(was, term_of(was, bill), term_of(now, after))
    prove is_moved_in(term_of(was, bill), was.freezes, after.original_on, after.due_on)
  }
}

// A window slides forward, losing nothing, until it starts on a frozen day or is past them all.
proof fn any_window_is_under_limit(freezes: Calendar, first: Int, end: Int) {
  require are_under_limit(freezes), every _, freeze in freezes { freeze.ends_on.number < end }
  decreases max(end - first, 0)
  claim calendar.frozen_total(freezes, first, first + 364) <= 90

  if first < end and not is_frozen_day(freezes.values(), first) {
    any_window_is_under_limit(freezes, first + 1, end)
  }
}

// The freezes that begin after `earlier`, and are over by `day`, have to fit between the two.
proof fn few_begin_between(freezes: Calendar, since: Day, earlier: Int, day: Int) {
  require are_apart(freezes), earlier < day, not is_frozen_day(freezes.values(), day)
  claim calendar.begun_total(freezes.values(), since, day)
      - calendar.begun_total(freezes.values(), since, earlier)
    < day - earlier

  counts_agree(freezes, earlier + 1, day)
  begun_between_are_within(freezes.values(), since, earlier, day)
}

proof fn begun_between_are_within(freezes: [Freeze], since: Day, earlier: Int, day: Int) {
  require earlier < day, not is_frozen_day(freezes, day)
  claim calendar.begun_total(freezes, since, day) - calendar.begun_total(freezes, since, earlier)
    <= freezes.sum(
      freeze => calendar.shared_days(
        freeze.starts_on.number,
        freeze.ends_on.number,
        earlier + 1,
        day - 1,
      )
    )

  if freezes.size > 0 {
    begun_between_are_within(freezes[..freezes.size - 1], since, earlier, day)
  }
}

// Adding up the freezes' ranges counts each frozen day once, since no two of them overlap.
proof fn counts_agree(freezes: Calendar, first: Int, end: Int) {
  require are_apart(freezes)
  decreases max(end - first, 0)
  claim count_frozen(freezes.values(), first, end) == calendar.frozen_total(freezes, first, end - 1)

  if first < end {
    counts_agree(freezes, first, end - 1)
    one_more_day(freezes.values(), first, end - 1)
  }
}

proof fn one_more_day(freezes: [Freeze], first: Int, day: Int) {
  require first <= day
  require every i in 0..freezes.size {
    every j in 0..i { not freezes[i].overlaps(freezes[j]) }
  }

  claim freezes.sum(
    freeze => calendar.shared_days(freeze.starts_on.number, freeze.ends_on.number, first, day)
  )
    == freezes.sum(
      freeze => calendar.shared_days(freeze.starts_on.number, freeze.ends_on.number, first, day - 1)
    ) + Int(is_frozen_day(freezes, day))

  if freezes.size > 0 { one_more_day(freezes[..freezes.size - 1], first, day) }
}
