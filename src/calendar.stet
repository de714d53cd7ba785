// Arithmetic on one member's freezes. Days are given by their numbers, as in `Day.number`.
import maps
import sql { Row }
import ./day { Day }

// Both of its dates are frozen.
pub data Freeze is Row { starts_on: Day, ends_on: Day } where @starts_on <= @ends_on

// The keys are the freezes' ids.
pub type Calendar = Map<Int, Freeze>

pub fn Freeze.days(self) -> Int { @ends_on.number - @starts_on.number + 1 }

pub fn Freeze.covers(self, day: Int) -> Bool { @starts_on.number <= day <= @ends_on.number }

pub fn Freeze.overlaps(self, other: Freeze) -> Bool {
  @starts_on <= other.ends_on and other.starts_on <= @ends_on
}

pub fn is_frozen(freezes: Calendar, day: Int) -> Bool {
  any _, freeze in freezes { freeze.covers(day) }
}

pub fn total_days(freezes: Calendar) -> i128 { maps.sum(freezes, freeze => freeze.days()) }

// Adds up the whole of each freeze that starts on or before `day`.
pub fn days_begun_by(freezes: Calendar, day: Int) -> i128 {
  maps.sum(freezes, freeze => if freeze.starts_on.number <= day { freeze.days() } else { 0 })
}

// Returns the day that the freezes move `original` to. Moving past one freeze may reach another,
// so it goes on until no more are reached.
pub fn moved(freezes: Calendar, original: Day) -> Day {
  var day = original
  loop {
    next = original.plus(days_begun_by(freezes, day.number))
    if next == day { return day }
    day = next
  }
}
