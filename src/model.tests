// Compares `Membership` with a model that's written from SPEC.md and NOTES.md, and goes one day at
// a time.
import random
import time { Date }
import ./calendar { Freeze }
import ./day { Day }
import ./membership { CantCancel, Membership, Months }

// Days are counted from the first term's first. These are the days as they'd be with no freezes.
pub data ModelTerm { first_day: Int, last_day: Int, bills: List<Int> }

pub data ModelRenewal { id: Int, months: Int, terms_before: List<ModelTerm>, new_term_on: Int? }

pub data Model {
  terms: List<ModelTerm>,
  frozen: Set<Int> = Set(),
  renewals: List<ModelRenewal> = [],
}

pub fn Model.new(last_day: Int, bills: List<Int>) -> Model {
  Model { terms: [ModelTerm { first_day: 0, last_day, bills }] }
}

pub fn Model.latest(self) -> ModelTerm { @terms[@terms.size - 1] }

// The member gets all of the days that they paid for, so count off that many that aren't frozen.
pub fn Model.moved(self, term: ModelTerm, original: Int) -> Int {
  var day = term.first_day, used = 0
  while @frozen.has(day) or used < original - term.first_day {
    if not @frozen.has(day) { used += 1 }
    day += 1
  }

  day
}

pub fn Model.end_of(self, term: ModelTerm) -> Int { @moved(term, term.last_day) }

pub fn Model.end(self) -> Int { @end_of(@latest()) }

pub fn Model.billing_dates(self) -> List<Int> {
  @terms.flat_map(term => term.bills.map(bill => @moved(term, bill)))
}

pub fn Model.is_in_a_term(self, day: Int) -> Bool {
  @terms.any(term => term.first_day <= day <= @end_of(term))
}

pub fn Model.accepts(self, first: Int, days: Int, today: Int) -> Bool {
  if first <= today or not @is_in_a_term(first) { return false }
  var frozen = copy @frozen
  for day in first..first + days {
    if frozen.has(day) { return false }
    frozen.add(day)
  }

  // Among any 91 frozen days, the first and the last have to be too far apart for one window.
  sorted = frozen.keys().sorted()
  every i in 90..sorted.size { sorted[i] - sorted[i - 90] >= 365 }
}

// Returns the most days, short of `days`, that would be accepted. It's 0 if none would.
pub fn Model.offer(self, first: Int, days: Int, today: Int) -> Int {
  var longest = days - 1
  while longest > 0 and not @accepts(first, longest, today) { longest -= 1 }
  longest
}

pub fn Model.can_cancel(self, first: Int, days: Int, today: Int) -> Bool {
  var after = copy self
  after.frozen.retain(day => not (first <= day < first + days))
  end = after.end()
  first > today and after.frozen.all(day => day < end)
}

// Returns the next day that has the same day of the month as `first_day`, or ends a shorter month.
fn next_monthly(first_day: Int, after: Int) -> Int {
  wanted = day_at(first_day).date().day
  var day = after + 1
  loop {
    (this, next) = (day_at(day).date().day, day_at(day + 1).date().day)
    if this == wanted or (this < wanted and next == 1) { return day }
    day += 1
  }
}

// Returns the code of the refusal, or "renewed". `id` is the one that the renewal is to have.
pub fn Model.renew(edit self, id: Int, months: Int, starts_on: Int?, today: Int) -> Text {
  var after = copy self
  if today <= @end() {
    if starts_on is not none { return "still_running" }
  } else {
    first_day = starts_on else return "term_ended"
    if first_day < today { return "too_soon" }
    after.terms.push(ModelTerm { first_day, last_day: first_day - 1, bills: [] })
  }

  edit term = after.terms[after.terms.size - 1]
  for _ in 0..months {
    bill = next_monthly(term.first_day, term.last_day)
    term.bills.push(bill)
    term.last_day = next_monthly(term.first_day, bill) - 1
  }

  if day_at(term.last_day).date().year > 2999 { return "too_long" }
  if after.billing_dates().count(day => day > today) > 120 { return "too_long" }
  after.renewals.push(ModelRenewal { id, months, terms_before: @terms, new_term_on: starts_on })
  self = after
  "renewed"
}

// Returns the code of the refusal, or "taken back".
pub fn Model.take_back(edit self, at: Int, today: Int) -> Text {
  renewal = copy @renewals[at]
  without = Model { terms: renewal.terms_before, frozen: @frozen }
  first_added = renewal.new_term_on else (without.end() + 1)
  if first_added <= today { return "started" }
  if at < @renewals.size - 1 { return "later_renewal" }
  if @frozen.any(day => day >= first_added) { return "later_freeze" }

  @terms = renewal.terms_before
  @renewals.truncate(at)
  "taken back"
}

const start = Date { year: 2027, month: 1, day: 31 }

pub fn day_at(offset: Int) -> Day { Day { number: start.day_number() + offset } }

fn freeze_at(first: Int, days: Int) -> Freeze {
  Freeze { starts_on: day_at(first), ends_on: day_at(first + days - 1) }
}

pub fn offset_of(day: Day) -> Int { day.number - start.day_number() }

// Takes the offer, if the request is refused with one.
fn request(edit real: Membership, edit model: Model, first: Int, days: Int, today: Int) {
  real.request(freeze_at(first, days), day_at(today)) catch refusal {
    expect not model.accepts(first, days, today)
    longest = model.offer(first, days, today)
    expect refusal.offer() == if longest > 0 { some(freeze_at(first, longest)) } else { none }
    if longest > 0 { request(edit real, edit model, first, longest, today) }
    return
  }

  expect model.accepts(first, days, today)
  for day in first..first + days { model.frozen.add(day) }
}

fn cancel(edit real: Membership, edit model: Model, id: Int, today: Int) {
  (first, days) = (offset_of(real.freezes[id].starts_on), real.freezes[id].days())
  real.cancel(id, day_at(today)) catch reason {
    expect not model.can_cancel(first, days, today)
    expect reason == if first <= today { :started } else { :later_freeze }
    return
  }

  expect model.can_cancel(first, days, today)
  model.frozen.retain(day => not (first <= day < first + days))
}

test "a membership agrees with the model, through requests, cancellations and passing days" {
  set_time_limit(120s)
  var rng = random.new(each(0..40))
  last_day = rng.below(900)
  var real = Membership(start, day_at(last_day).date()), today = -10
  var model = Model(last_day, real.billing_dates().map(offset_of))

  for _ in 0..40 {
    match rng.below(6) {
      0 => today += rng.below(30)
      1 | 2 => if rng.choice(real.freezes.keys()) is some(id) {
        cancel(edit real, edit model, id, today)
      }
      else => {
        days = 1 + rng.below(if rng.below(2) == 0 { 10 } else { 100 })
        request(edit real, edit model, rng.below(last_day + 120) - 10, days, today)
      }
    }

    expect real.is_valid()
    expect offset_of(real.term.ends_on) == last_day + model.frozen.size
    expect real.billing_dates().map(offset_of) == model.billing_dates()
  }
}

fn renew(
  edit real: Membership,
  edit model: Model,
  months: Months,
  starts_on: Int?,
  today: Int,
) -> Text {
  expected = model.renew(0, months, starts_on, today)
  real.renew(months, starts_on.map(day_at), day_at(today)) catch reason {
    expect reason.name == expected
    return expected
  }

  expect expected == "renewed"
  if starts_on is none { "extended" } else { "new term" }
}

fn take_back(edit real: Membership, edit model: Model, at: Int, today: Int) -> Text {
  expected = model.take_back(at, today)
  real.take_back(real.renewals.keys()[at], day_at(today)) catch reason {
    expect reason.name == expected
    return expected
  }

  expect expected == "taken back"
  expected
}

// Most days are drawn near the term's end, where renewals, lapses and freezes meet.
fn step(edit real: Membership, edit model: Model, edit today: Int, edit rng: random.Rng) -> Text? {
  end = model.end()
  match rng.below(12) {
    0 => today += rng.below(30)
    1 => if end < today + 400 { today = max(today, end - 1 + rng.below(4)) }
    2 | 3 => {
      months = if rng.below(8) == 0 { 118 + rng.below(3) } else { 1 + rng.below(3) }
      starts_on: Int? = match rng.below(4) {
        0 => today - 1 + rng.below(3)
        1 => today + rng.below(60)
        else => none
      }

      return renew(edit real, edit model, months, starts_on, today)
    }
    4..=6 => if not model.renewals.is_empty() {
      at = max(model.renewals.size - 1 - rng.below(2), 0)
      return take_back(edit real, edit model, at, today)
    }
    7 | 8 => if rng.choice(real.freezes.keys().last_items(3)) is some(id) {
      cancel(edit real, edit model, id, today)
    }
    else => {
      days = 1 + rng.below(if rng.below(4) == 0 { 100 } else { 10 })
      first = match rng.below(3) {
        0 => today + rng.below(40)
        1 => end - 1 + rng.below(3)
        else => model.latest().first_day - 1 + rng.below(3)
      }

      request(edit real, edit model, first, days, today)
    }
  }

  none
}

test "a membership agrees with the model through renewals and lapses too" {
  set_time_limit(120s)
  var outcomes = Set<Text>()
  for seed in 0..60 {
    var rng = random.new(seed)
    last_day = rng.below(100)
    var real = Membership(start, day_at(last_day).date()), today = -10
    var model = Model(last_day, real.billing_dates().map(offset_of))

    for _ in 0..80 {
      if step(edit real, edit model, edit today, edit rng) is some(outcome) {
        outcomes.add(outcome)
      }

      expect real.is_valid()
      expect (real.earlier_terms() + [real.term]).map(term => {
        (offset_of(term.starts_on), offset_of(term.original_ends_on), offset_of(term.ends_on))
      }) == model.terms.map(term => (term.first_day, term.last_day, model.end_of(term)))

      expect real.billing_dates().map(offset_of) == model.billing_dates()
      expect real.renewals.values().map(it => Int(it.months)) == model.renewals.map(it => it.months)
    }
  }

  expect outcomes.keys().sorted() == [
    "extended", "later_freeze", "later_renewal", "new term", "started", "still_running",
    "taken back", "term_ended", "too_long", "too_soon",
  ]
}
