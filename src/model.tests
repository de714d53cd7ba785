// Compares `Membership` with a model that's written from SPEC.md, and goes one day at a time.
import random
import time { Date }
import ./calendar { Freeze }
import ./day { Day }
import ./membership { CantCancel, Membership }

// Days are counted from the term's first.
pub data Model { last_day: Int, bills: List<Int>, frozen: Set<Int> = Set() }

// The member gets all of the days that they paid for, so count off that many that aren't frozen.
pub fn Model.moved(self, original: Int) -> Int {
  var day = 0, used = 0
  while @frozen.has(day) or used < original {
    if not @frozen.has(day) { used += 1 }
    day += 1
  }

  day
}

pub fn Model.accepts(self, first: Int, days: Int, today: Int) -> Bool {
  if first <= today or first < 0 or first > @moved(@last_day) { return false }
  var frozen = copy @frozen
  for day in first..first + days {
    if frozen.has(day) { return false }
    frozen.add(day)
  }

  // Among any 91 frozen days, the first and the last have to be too far apart for one window.
  sorted = frozen.keys().sorted()
  every i in 90..sorted.size { sorted[i] - sorted[i - 90] >= 365 }
}

// Returns the most days, short of `days`, that would be accepted. It's 0 if none would.
pub fn Model.offer(self, first: Int, days: Int, today: Int) -> Int {
  var longest = days - 1
  while longest > 0 and not @accepts(first, longest, today) { longest -= 1 }
  longest
}

pub fn Model.can_cancel(self, first: Int, days: Int, today: Int) -> Bool {
  var after = copy self
  after.frozen.retain(day => not (first <= day < first + days))
  end = after.moved(@last_day)
  first > today and after.frozen.all(day => day < end)
}

const start = Date { year: 2027, month: 1, day: 31 }

pub fn day_at(offset: Int) -> Day { Day { number: start.day_number() + offset } }

fn freeze_at(first: Int, days: Int) -> Freeze {
  Freeze { starts_on: day_at(first), ends_on: day_at(first + days - 1) }
}

pub fn offset_of(day: Day) -> Int { day.number - start.day_number() }

// Takes the offer, if the request is refused with one.
fn request(edit real: Membership, edit model: Model, first: Int, days: Int, today: Int) {
  real.request(freeze_at(first, days), day_at(today)) catch refusal {
    expect not model.accepts(first, days, today)
    longest = model.offer(first, days, today)
    expect refusal.offer() == if longest > 0 { some(freeze_at(first, longest)) } else { none }
    if longest > 0 { request(edit real, edit model, first, longest, today) }
    return
  }

  expect model.accepts(first, days, today)
  for day in first..first + days { model.frozen.add(day) }
}

fn cancel(edit real: Membership, edit model: Model, id: Int, today: Int) {
  (first, days) = (offset_of(real.freezes[id].starts_on), real.freezes[id].days())
  real.cancel(id, day_at(today)) catch reason {
    expect not model.can_cancel(first, days, today)
    expect reason == if first <= today { :started } else { :later_freeze }
    return
  }

  expect model.can_cancel(first, days, today)
  model.frozen.retain(day => not (first <= day < first + days))
}

test "a membership agrees with the model, through requests, cancellations and passing days" {
  set_time_limit(120s)
  var rng = random.new(each(0..40))
  last_day = rng.below(900)
  var real = Membership(start, day_at(last_day).date()), today = -10
  var model = Model { last_day, bills: real.billing_dates().map(offset_of) }

  for _ in 0..40 {
    match rng.below(6) {
      0 => today += rng.below(30)
      1 | 2 => if rng.choice(real.freezes.keys()) is some(id) {
        cancel(edit real, edit model, id, today)
      }
      else => {
        days = 1 + rng.below(if rng.below(2) == 0 { 10 } else { 100 })
        request(edit real, edit model, rng.below(last_day + 120) - 10, days, today)
      }
    }

    expect real.is_valid()
    expect offset_of(real.term.ends_on) == last_day + model.frozen.size
    expect real.billing_dates().map(offset_of) == model.bills.map(bill => model.moved(bill))
  }
}
