// Arithmetic on one member's freezes. Days are given by their numbers, as in `Day.number`.
import maps
import sql { Row }
import ./day { Day }

pub const max_frozen_days = 90
pub const window_days = 365

// Both of its dates are frozen.
pub data Freeze is Row { starts_on: Day, ends_on: Day } where @starts_on <= @ends_on

// The keys are the freezes' ids.
pub type Calendar = Map<Int, Freeze>

pub fn Freeze.days(self) -> Int { @ends_on.number - @starts_on.number + 1 }

pub fn Freeze.covers(self, day: Int) -> Bool { @starts_on.number <= day <= @ends_on.number }

pub fn Freeze.overlaps(self, other: Freeze) -> Bool {
  @starts_on <= other.ends_on and other.starts_on <= @ends_on
}

// Counts its days from `first` to `last`, including both.
pub fn Freeze.days_within(self, first: Int, last: Int) -> Int {
  claim result == shared_days(@starts_on.number, @ends_on.number, first, last)

  (from, to) = (max(@starts_on.number, first), min(@ends_on.number, last))
  if from <= to { to - from + 1 } else { 0 }
}

pub fn is_frozen(freezes: Calendar, day: Int) -> Bool {
  any _, freeze in freezes { freeze.covers(day) }
}

// ## Moving a date
// `since` is the first day of the date's term. Freezes that were over by then move nothing.

pub fn total_days(freezes: Calendar, since: Day) -> i128 {
  maps.sum(freezes, freeze => if since <= freeze.ends_on { freeze.days() } else { 0 })
}

// Adds up the whole of each freeze that starts on or before `day`.
pub fn days_begun_by(freezes: Calendar, since: Day, day: Int) -> i128 {
  claim result == begun_total(freezes.values(), since, day)

  maps.sum(freezes, freeze => {
    if since <= freeze.ends_on and freeze.starts_on.number <= day { freeze.days() } else { 0 }
  })
}

// Returns the day that the freezes move `original` to. Moving past one freeze may reach another,
// so it goes on until no more are reached.
pub fn moved(freezes: Calendar, since: Day, original: Day) -> Day {
  claim is_moved_to(freezes, since, original.number, result.number)

  var day = original
  loop {
    // It never passes a day that would have done, so it stops at the first.
    invariant every earlier: Int {
      earlier >= day.number
        or earlier < original.number + begun_total(freezes.values(), since, earlier)
    }

    next = original.plus(days_begun_by(freezes, since, day.number))
    if next == day { return day }
    day = next
  }
}

// ## The limit

pub fn frozen_within(freezes: Calendar, first: Int, last: Int) -> i128 {
  claim result == frozen_total(freezes, first, last)

  maps.sum(freezes, freeze => freeze.days_within(first, last))
}

// Returns how many days a new freeze from `start` may last, which is 0 if none fits.
pub fn longest_from(freezes: Calendar, start: Day) -> Int {
  claim if is_under_limit(freezes) {
    every days: Int {
      days < 1 or (days <= result) == fits(freezes, start.number, days)
    }
  }

  prove every days: Int {
    days <= 90 or not window_has_room(freezes, start.number, start.number, days)
  }

  min(days_until_frozen(freezes, start), days_until_limit(freezes, start))
}

// It looks no further than the longest freeze could reach.
fn days_until_frozen(freezes: Calendar, start: Day) -> Int {
  claim 0 <= result <= 90
  claim every days in 1..=90 { (days <= result) == is_free(freezes, start.number, days) }

  var days = max_frozen_days
  for _, freeze in freezes {
    if start <= freeze.ends_on {
      days = min(days, max(freeze.starts_on.number - start.number, 0))
    }
  }

  days
}

// Freezes that are booked for later count too, so this tries each window that the new one could
// touch, and not just the year before it.
fn days_until_limit(freezes: Calendar, start: Day) -> Int {
  claim result <= 90
  claim every first: Int {
    not is_under_limit(freezes)
      or result < 1
      or window_has_room(freezes, first, start.number, result)
  }

  claim result == 90 or any first: Int {
    not window_has_room(freezes, first, start.number, result + 1)
  }

  var days = max_frozen_days
  for first in start.number - window_days + 1..start.number + max_frozen_days {
    invariant every done in start.number - 364..first {
      not is_under_limit(freezes) or window_has_room(freezes, done, start.number, days)
    }

    last = first + window_days - 1
    room = max_frozen_days - Int(frozen_within(freezes, first, last))

    // The new freeze enters the window on this day. If the window ends before its room is used up,
    // it sets no limit.
    entry = max(first, start.number)
    if entry + room <= last { days = min(days, entry + room - start.number) }
  }

  days
}

// ## Terms for claims
// These have SPEC.md's numbers written out, so that they don't follow a slip in the constants.

pub spec fn shared_days(from: Int, to: Int, first: Int, last: Int) -> Int {
  max(min(to, last) - max(from, first) + 1, 0)
}

pub spec fn frozen_total(freezes: Calendar, first: Int, last: Int) -> Int {
  freezes.values()
    .sum(freeze => shared_days(freeze.starts_on.number, freeze.ends_on.number, first, last))
}

pub spec fn is_under_limit(freezes: Calendar) -> Bool {
  every first: Int { frozen_total(freezes, first, first + 364) <= 90 }
}

pub spec fn is_free(freezes: Calendar, start: Int, days: Int) -> Bool {
  every _, freeze in freezes {
    freeze.ends_on.number < start or start + days <= freeze.starts_on.number
  }
}

pub spec fn window_has_room(freezes: Calendar, first: Int, start: Int, days: Int) -> Bool {
  frozen_total(freezes, first, first + 364)
      + shared_days(start, start + days - 1, first, first + 364)
    <= 90
}

// Whether a new freeze of this many days, from `start`, overlaps no other and keeps to the limit.
pub spec fn fits(freezes: Calendar, start: Int, days: Int) -> Bool {
  is_free(freezes, start, days)
    and every first: Int { window_has_room(freezes, first, start, days) }
}

pub spec fn begun_total(freezes: [Freeze], since: Day, day: Int) -> Int {
  freezes.sum(freeze => if since <= freeze.ends_on and freeze.starts_on.number <= day {
    freeze.ends_on.number - freeze.starts_on.number + 1
  } else {
    0
  })
}

// Whether `day` is the first that's `original` plus the freezes that have begun by then.
pub spec fn is_moved_to(freezes: Calendar, since: Day, original: Int, day: Int) -> Bool {
  day == original + begun_total(freezes.values(), since, day) and every earlier: Int {
    earlier >= day or earlier < original + begun_total(freezes.values(), since, earlier)
  }
}

// ## Lemmas

proof fn begun_total_grows(freezes: [Freeze], since: Day, earlier: Int, later: Int) {
  about begun_total(freezes, since, earlier), begun_total(freezes, since, later)
  claim if earlier <= later {
    0 <= begun_total(freezes, since, earlier) <= begun_total(freezes, since, later)
  }
}

proof fn begun_total_jumps(freezes: [Freeze], since: Day, freeze: Freeze, day: Int) {
  require freezes.has(freeze), since <= freeze.ends_on, freeze.starts_on.number <= day
  claim begun_total(freezes, since, freeze.starts_on.number - 1) + freeze.days()
    <= begun_total(freezes, since, day)
}

// If the day were frozen, the day before that freeze would have come too late already.
pub proof fn moved_day_is_not_frozen(freezes: Calendar, since: Day, original: Int, day: Int) {
  require is_moved_to(freezes, since, original, day), since.number <= original
  claim every _, freeze in freezes {
    not (freeze.starts_on.number <= day <= freeze.ends_on.number)
  }

  prove every _, freeze in freezes {
    not (freeze.starts_on.number <= day <= freeze.ends_on.number)
  } by {
    if since <= freeze.ends_on and freeze.starts_on.number <= day {
      begun_total_jumps(freezes.values(), since, freeze, day)
    }
  }
}

pub proof fn moved_days_keep_their_order(
  freezes: Calendar,
  since: Day,
  a: Int,
  moved_a: Int,
  b: Int,
  moved_b: Int,
) {
  require is_moved_to(freezes, since, a, moved_a), is_moved_to(freezes, since, b, moved_b)
  claim if a < b { moved_a < moved_b }
  claim if a == b { moved_a == moved_b }
}
