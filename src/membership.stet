// One member's terms, billing dates and freezes, and the rules about them.
part guarantees, lemmas, renewal

import json { Json }
import maps
import sql { Row }
import time { Date }
import ./calendar { Calendar, Freeze, max_frozen_days, window_days }
import ./day { Day }

// A term includes both its first and its last day.
pub data Term is Json, Row { starts_on: Day, original_ends_on: Day, ends_on: Day }

// `original_on` is when it would be due with no freezes.
pub data Bill is Row { original_on: Day, due_on: Day }

// `term` is the latest, and each earlier one is kept by the renewal that followed it. The bills and
// the freezes are those of all terms. Bills are numbered from 1, in the order of their dates, and
// renewals are oldest first.
pub data Membership {
  term: Term,
  bills: Map<Int, Bill> = Map(),
  freezes: Calendar = Map(),
  renewals: Map<Int, Renewal> = Map(),
}

// Returns a membership that's billed on its first day, and monthly from then to its last.
pub fn Membership.new(starts_on: Date, ends_on: Date) -> Membership {
  claim if starts_on <= ends_on { is_sound(result) }
  claim result.freezes.is_empty() and result.renewals.is_empty()
  claim result.term.starts_on == Day.of(starts_on) and result.term.ends_on == Day.of(ends_on)
  claim is_billed_monthly(result, starts_on, ends_on)
  claim result.bills.keys() == range_list(1, result.bills.size + 1)
  claim every _, bill in result.bills { bill.due_on == bill.original_on }

  last_day = Day.of(ends_on)
  term = Term { starts_on: Day.of(starts_on), original_ends_on: last_day, ends_on: last_day }

  // Each date is counted from the start, so that a short month doesn't pull the later ones forward.
  var bills = Map<Int, Bill>()
  while starts_on.plus_months(bills.size) is some(date) and date <= ends_on {
    invariant bills.keys() == range_list(1, bills.size + 1)
    invariant every number, bill in bills {
      bill.due_on == bill.original_on
        and bill.original_on <= last_day
        and is_months_after(starts_on, number - 1, bill.original_on)
    }

    bills[bills.size + 1] = Bill { original_on: Day.of(date), due_on: Day.of(date) }
  }

  Membership { term, bills }
}

// The dates are in the Map's order, which is that of the bills' numbers whenever it's loaded.
pub fn Membership.billing_dates(self) -> List<Day> {
  claim result == @bills.values().map(bill => bill.due_on)

  @bills.map((_, bill) => bill.due_on)
}

// ## Requesting a freeze

// An offer is the longest freeze that fits from the same first day, if any does.
pub type Refusal = too_soon | outside_term | overlaps(offer: Freeze?) | over_limit(offer: Freeze?)

pub fn Refusal.offer(self) -> Freeze? {
  match self {
    :overlaps(offer) | :over_limit(offer) => offer
    :too_soon | :outside_term => none
  }
}

// A freeze may run past the term's last day, since it moves that day too.
pub fn Membership.refusal(self, wanted: Freeze, today: Day) -> Refusal? {
  claim if is_sound(self) {
    (result is none) == may_freeze(self, wanted.starts_on, wanted.days(), today)
  }

  claim if is_sound(self) and result is some(refusal) { is_reason(self, wanted, today, refusal) }
  claim if is_sound(self) and result is some(refusal) {
    match refusal.offer() {
      some(offer) => offer.starts_on == wanted.starts_on
        and offer.ends_on < wanted.ends_on
        and is_longest(self, offer.starts_on, offer.days(), today)
      none => is_longest(self, wanted.starts_on, 0, today)
    }
  }

  if wanted.starts_on <= today { return :too_soon }
  if not (@term.starts_on <= wanted.starts_on <= @term.ends_on) { return :outside_term }

  longest = calendar.longest_from(@freezes, wanted.starts_on)
  if wanted.days() <= longest { return none }

  offer: Freeze? = if longest > 0 {
    Freeze { starts_on: wanted.starts_on, ends_on: wanted.starts_on.plus(longest - 1) }
  } else {
    none
  }

  overlaps = any _, freeze in @freezes { freeze.overlaps(wanted) }
  if overlaps { :overlaps(offer) } else { :over_limit(offer) }
}

pub fn Membership.request(edit self, wanted: Freeze, today: Day) {
  claim if (old self).refusal(wanted, today) is some(refusal) {
    fails Refusal(given) and given == refusal
  } else {
    succeeds
  }

  claim if fails { identical(self, old self) }
  claim if succeeds { @freezes.values() == (old @freezes).values() + [wanted] }
  claim if succeeds {
    @freezes.keys()[..(old @freezes).size] == (old @freezes).keys()
  }

  claim if succeeds and is_sound(old self) { is_sound(self) }
  claim if succeeds and is_sound(old self) { keeps_past(old self, self, today) }
  claim keeps_originals(old self, self)

  if @refusal(wanted, today) is some(refusal) { fail refusal }
  maps.add(edit @freezes, wanted)
  @reschedule()
  proof if is_sound(old self) {
    renewals_come_before(old self)
    end_has_every_freeze(old self)
    freeze_keeps_rules(old self, self, wanted.starts_on, today)
  }
}

// ## Canceling a freeze

// `later_freeze` means that another freeze lies in the days that this one added to the term.
pub type CantCancel = unknown | started | later_freeze

pub fn Membership.cancel(edit self, id: Int, today: Day) {
  claim if cancel_refusal(old self, id, today) is some(reason) {
    fails CantCancel(given) and given == reason
  } else {
    succeeds
  }

  claim if fails { identical(self, old self) }
  claim if succeeds { not @freezes.has(id) }
  claim if succeeds and (old @freezes).keys().last() == id {
    @freezes.keys() + [id] == (old @freezes).keys()
      and @freezes.values() + [(old @freezes)[id]] == (old @freezes).values()
  }

  claim every other: Int {
    other == id or @freezes.get(other) == (old @freezes).get(other)
  }

  claim if succeeds and is_sound(old self) { is_sound(self) }
  claim if succeeds and is_sound(old self) { keeps_past(old self, self, today) }
  claim keeps_originals(old self, self)

  freeze = @freezes.get(id) else fail CantCancel.unknown

  // An earlier term is over, even if the clock has been set back since.
  if freeze.starts_on <= today or freeze.starts_on < @term.starts_on { fail CantCancel.started }

  new_end = @term.ends_on.number - freeze.days()
  if any other_id, other in @freezes { other_id != id and other.ends_on.number >= new_end } {
    fail CantCancel.later_freeze
  }

  _ = @freezes.swap_remove(id)
  @reschedule()
  proof if is_sound(old self) {
    renewals_come_before(old self)
    end_has_every_freeze(old self)
    freeze_keeps_rules(old self, self, freeze.starts_on, today)
  }
}

// ## After a change

// Every date is worked out from its original, so the order of the changes makes no difference. Only
// the latest term's can move.
fn Membership.reschedule(edit self) {
  claim identical(@freezes, old @freezes) and keeps_originals(old self, self)
  claim is_rescheduled(old self, self)

  since = @term.starts_on
  @term.ends_on = @term.original_ends_on.plus(calendar.total_days(@freezes, since))
  for _, edit bill in @bills {
    if since <= bill.original_on {
      bill.due_on = calendar.moved(@freezes, since, bill.original_on)
    }
  }

  for _, edit renewal in @renewals {
    edit previous = renewal.previous
    if previous.starts_on == since {
      previous.ends_on = calendar.moved(@freezes, since, previous.original_ends_on)
    }
  }
}

// ## What has to hold

// This is checked whenever a membership is saved.
pub fn Membership.is_valid(self) -> Bool {
  are_in_sequence(@renewals, @term)
    and are_within(self)
    and are_apart(@freezes)
    and are_under_limit(@freezes)
    and are_in_order(@bills)
    and are_ends_moved(self)
    and are_bills_moved(self)
}

// Each renewal leads to the term that the next one began from, and the last to the latest term.
fn are_in_sequence(renewals: Map<Int, Renewal>, latest: Term) -> Bool {
  in_order = renewals.values()
  every at, renewal in in_order {
    renewal.leads_to(if at + 1 < in_order.size { in_order[at + 1].previous } else { latest })
  }
}

fn are_within(membership: Membership) -> Bool {
  every _, freeze in membership.freezes {
    membership.term.holds(freeze) or any _, renewal in membership.renewals {
      renewal.begins_term() and renewal.previous.holds(freeze)
    }
  }
}

// A term's last day is never frozen, since a freeze that reached it would have moved it.
fn Term.holds(self, freeze: Freeze) -> Bool {
  @starts_on <= freeze.starts_on and freeze.ends_on < @ends_on
}

fn are_apart(freezes: Calendar) -> Bool {
  every id, freeze in freezes {
    every other_id, other in freezes { id == other_id or not freeze.overlaps(other) }
  }
}

// A window that starts on any other day loses nothing by starting a day later.
fn are_under_limit(freezes: Calendar) -> Bool {
  every _, freeze in freezes {
    every first in freeze.starts_on.number..=freeze.ends_on.number {
      calendar.frozen_within(freezes, first, first + window_days - 1) <= max_frozen_days
    }
  }
}

fn are_in_order(bills: Map<Int, Bill>) -> Bool {
  every number, bill in bills {
    every later_number, later in bills {
      later_number <= number
        or (bill.original_on < later.original_on and bill.due_on < later.due_on)
    }
  }
}

fn are_ends_moved(membership: Membership) -> Bool {
  Membership { term, freezes, renewals, .. } = membership
  term.moves(freezes, term.original_ends_on, term.ends_on) and every _, renewal in renewals {
    renewal.previous.moves(freezes, renewal.previous.original_ends_on, renewal.previous.ends_on)
  }
}

fn are_bills_moved(membership: Membership) -> Bool {
  Membership { term, bills, freezes, renewals } = membership
  every _, bill in bills {
    term.moves(freezes, bill.original_on, bill.due_on) or any _, renewal in renewals {
      renewal.begins_term() and renewal.previous.moves(freezes, bill.original_on, bill.due_on)
    }
  }
}

// Whether `original` is one of the term's original days, and its freezes have moved that to `day`.
fn Term.moves(self, freezes: Calendar, original: Day, day: Day) -> Bool {
  @starts_on <= original <= @original_ends_on
    and not calendar.is_frozen(freezes, day.number)
    and day.number == original.number + calendar.days_begun_by(freezes, @starts_on, day.number)
}

// ## Terms for claims

// A new membership is sound, and each change keeps it so.
pub spec fn is_sound(membership: Membership) -> Bool {
  are_in_sequence(membership.renewals, membership.term)
    and are_within(membership)
    and are_apart(membership.freezes)
    and calendar.is_under_limit(membership.freezes)
    and has_ordered_bills(membership)
    and has_moved_ends(membership)
    and has_moved_bills(membership)
}

spec fn has_ordered_bills(membership: Membership) -> Bool {
  every number, bill in membership.bills {
    every later_number, later in membership.bills {
      later_number <= number or bill.original_on < later.original_on
    }
  }
}

spec fn has_moved_ends(membership: Membership) -> Bool {
  Membership { term, freezes, renewals, .. } = membership
  is_moved_in(term, freezes, term.original_ends_on, term.ends_on) and every _, renewal in renewals {
    is_moved_in(
      renewal.previous, freezes, renewal.previous.original_ends_on, renewal.previous.ends_on,
    )
  }
}

spec fn has_moved_bills(membership: Membership) -> Bool {
  Membership { term, bills, freezes, renewals } = membership
  every _, bill in bills {
    is_moved_in(term, freezes, bill.original_on, bill.due_on) or any _, renewal in renewals {
      renewal.begins_term()
        and is_moved_in(renewal.previous, freezes, bill.original_on, bill.due_on)
    }
  }
}

spec fn is_moved_in(term: Term, freezes: Calendar, original: Day, day: Day) -> Bool {
  term.starts_on <= original <= term.original_ends_on
    and calendar.is_moved_to(freezes, term.starts_on, original.number, day.number)
}

// Whether it's the latest term or an earlier one.
pub spec fn has_term(membership: Membership, term: Term) -> Bool {
  term == membership.term
    or any _, renewal in membership.renewals { renewal.begins_term() and renewal.previous == term }
}

pub spec fn may_freeze(membership: Membership, start: Day, days: Int, today: Day) -> Bool {
  today < start
    and membership.term.starts_on <= start <= membership.term.ends_on
    and calendar.fits(membership.freezes, start.number, days)
}

// If several reasons apply, the first of these is the one to give.
spec fn is_reason(membership: Membership, wanted: Freeze, today: Day, refusal: Refusal) -> Bool {
  (start, days) = (wanted.starts_on, wanted.days())
  if start <= today { return refusal is :too_soon }
  if start < membership.term.starts_on or membership.term.ends_on < start {
    return refusal is :outside_term
  }

  if not calendar.is_free(membership.freezes, start.number, days) { return refusal is :overlaps(_) }
  refusal is :over_limit(_) and any first: Int {
    not calendar.window_has_room(membership.freezes, first, start.number, days)
  }
}

// Returns none if the freeze may be canceled.
pub spec fn cancel_refusal(membership: Membership, id: Int, today: Day) -> CantCancel? {
  freeze = membership.freezes.get(id) else return :unknown
  if freeze.starts_on <= today or freeze.starts_on < membership.term.starts_on { return :started }

  others_fit = every other_id, other in membership.freezes {
    other_id == id or other.ends_on.number + freeze.days() < membership.term.ends_on.number
  }

  if others_fit { none } else { :later_freeze }
}

spec fn is_longest(membership: Membership, start: Day, longest: Int, today: Day) -> Bool {
  every days: Int {
    days < 1 or may_freeze(membership, start, days, today) == (days <= longest)
  }
}

// No bill or renewal is added or dropped, and the dates that were agreed stay on record.
pub spec fn keeps_originals(was: Membership, now: Membership) -> Bool {
  has_same_originals(was.term, now.term)
    and now.bills.keys() == was.bills.keys()
    and (every number: Int {
      now.bills.get(number)?.original_on == was.bills.get(number)?.original_on
    })
    and now.renewals.keys() == was.renewals.keys()
    and every at in 0..now.renewals.size {
      (before, after) = (was.renewals.values()[at], now.renewals.values()[at])
      after.months == before.months
        and after.new_term_on == before.new_term_on
        and has_same_originals(before.previous, after.previous)
    }
}

spec fn has_same_originals(was: Term, now: Term) -> Bool {
  now.starts_on == was.starts_on and now.original_ends_on == was.original_ends_on
}

// The latest term's dates are where its freezes put them, and the earlier terms' are untouched.
spec fn is_rescheduled(was: Membership, now: Membership) -> Bool {
  Membership { term, bills, freezes, renewals } = now
  since = term.starts_on
  term.ends_on.number == term.original_ends_on.number + calendar.total_days(freezes, since)
    and (every number, bill in bills {
      if since <= bill.original_on {
        calendar.is_moved_to(freezes, since, bill.original_on.number, bill.due_on.number)
      } else {
        was.bills.get(number) == bill
      }
    })
    and renewals.size == was.renewals.size
    and every at in 0..renewals.size {
      previous = renewals.values()[at].previous
      if previous.starts_on == since {
        calendar.is_moved_to(
          freezes, since, previous.original_ends_on.number, previous.ends_on.number,
        )
      } else {
        previous == was.renewals.values()[at].previous
      }
    }
}

// Nothing that's on or before `today` is added, removed or moved, except that a new term may begin
// today, with its first bill.
pub spec fn keeps_past(was: Membership, now: Membership, today: Day) -> Bool {
  begins_today = was.term.ends_on < today and now.term.starts_on == today
  (every id, freeze in was.freezes { today < freeze.starts_on or now.freezes.get(id) == freeze })
    and (every id, freeze in now.freezes {
      today < freeze.starts_on or was.freezes.get(id) == freeze
    })
    and (every number, bill in was.bills { today < bill.due_on or now.bills.get(number) == bill })
    and (every number, bill in now.bills {
      today < bill.due_on
        or was.bills.get(number) == bill
        or (begins_today and bill.due_on == today)
    })
}

// There's a bill for each monthly date in the term, and no other.
pub spec fn is_billed_monthly(membership: Membership, starts_on: Date, ends_on: Date) -> Bool {
  (every number, _ in membership.bills { 1 <= number <= 120_000 }) and every months in 0..120_000 {
    membership.bills.get(months + 1)?.original_on == match starts_on.plus_months(months) {
      some(date) if date <= ends_on => some(Day.of(date))
      else => none
    }
  }
}

spec fn is_months_after(start: Date, months: Int, day: Day) -> Bool {
  -120_000 <= months <= 120_000 and start.plus_months(months) is some(date) and day == Day.of(date)
}

proof fn months_are_in_order(start: Date, months: Int, day: Day, more: Int, later: Day) {
  about is_months_after(start, months, day), is_months_after(start, more, later)
  claim if is_months_after(start, months, day)
      and is_months_after(start, more, later)
      and months < more {
    day < later
  }
}
