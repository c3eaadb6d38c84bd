// The second half of chain ladder: growing each year's latest total to see what's still unpaid.
import ./factor { Factor, one }
import ./growth { Pattern, product_of }
import ./history { Age, Cell, Cents, History, Year, is_latest, is_marked_to, max_total, max_year }

// The span of all the histories together. Every estimate covers the same accident years and runs
// to the same age, so that they can be compared. `latest_payments` is the calendar year of the
// latest known total, which dates the estimate.
pub data Frame { first_year: Year, final_age: Age, latest_payments: Int }

// The accident years go up to that of the latest payments, since having no figures for one doesn't
// mean that it had no claims. The two only differ if a payment is dated after `max_year`, which no
// accident year can be.
pub fn Frame.last_year(self) -> Int { min(@latest_payments, max_year) }

// Returns none if there are no figures at all.
pub fn frame_of(histories: [History]) -> Frame? {
  claim (result is none) == every history in histories { history.totals.is_empty() }
  claim if result is some(frame) { spans(frame, histories) }

  date = try date_of(histories)
  cells = histories.flat_map(history => history.reach(date))
  prove every cell in cells { counts(cell, histories, date) }
  prove every cell: Cell {
    if counts(cell, histories, date) {
      any last in cells { last.year == cell.year and last.age >= cell.age }
    }
  }

  prove any cell in cells { cell.paid_in() == date }
  frame_around(cells)
}

// The year of the latest known total. A mark never moves it.
pub fn date_of(histories: [History]) -> Int? {
  histories.flat_map(history => history.totals.keys()).map(cell => cell.paid_in()).max()
}

pub fn frame_around(cells: [Cell]) -> Frame? {
  claim (result is none) == cells.is_empty()
  claim if result is some(frame) {
    (every cell in cells { covers(frame, cell) })
      and (any cell in cells { cell.year == frame.first_year })
      and (any cell in cells { max(cell.age, 2) == frame.final_age })
      and (any cell in cells { cell.paid_in() == frame.latest_payments })
  }

  Frame {
    first_year: try cells.map(cell => cell.year).min(),
    // With first-year figures alone, nothing is known of growth. That doesn't mean that there's
    // none.
    final_age: max(try cells.map(cell => cell.age).max(), 2),
    latest_payments: try cells.map(cell => cell.paid_in()).max(),
  }
}

// The frame is dated by the known figures. It takes in all of them and every mark up to that date,
// and reaches no further than they do.
pub spec fn spans(frame: Frame, histories: [History]) -> Bool {
  (known, date) = (histories.flat_map(history => history.totals.keys()), frame.latest_payments)
  (every cell in known { covers(frame, cell) })
    and (any cell in known { cell.paid_in() == date })
    and frame.last_year() == min(date, max_year)
    and (every cell: Cell {
      if counts(cell, histories, date) { covers(frame, cell) }
    })
    and (any cell: Cell {
      counts(cell, histories, date) and cell.year == frame.first_year
    })
    and (any cell: Cell {
      counts(cell, histories, date) and max(cell.age, 2) == frame.final_age
    })
}

spec fn counts(cell: Cell, histories: [History], date: Int) -> Bool {
  cell.paid_in() <= date
    and any history in histories { history.totals.has(cell) or is_marked_to(history, cell) }
}

pub spec fn covers(frame: Frame, cell: Cell) -> Bool {
  frame.first_year <= cell.year <= frame.last_year()
    and cell.age <= frame.final_age
    and cell.paid_in() <= frame.latest_payments
}

pub fn Frame.years(self) -> List<Year> {
  claim result.size == max(@last_year() - @first_year + 1, 0)
  claim every at, year in result { year == @first_year + at }
  claim every year: Year { result.has(year) == (@first_year <= year <= @last_year()) }

  var years = List<Year>()
  for year in @first_year..=@last_year() { years.push(year) }
  years
}

// A year that reached the oldest age before the year of the latest payments has paid an unknown
// part of its tail, if there is one.
pub fn Frame.is_into_tail(self, year: Int, tail: Factor) -> Bool {
  tail != one and year + @final_age - 1 < @latest_payments
}

// What a total comes to at a later age. It's none if that can't be measured, or is absurdly large.
pub fn grown(total: Cents, from: Age, to: Age, pattern: Pattern) -> Int? {
  claim result == grown_total(total, from, to, pattern)

  later = try expected_total(total, from, to, pattern)
  if later > max_total { none } else { later }
}

fn expected_total(total: Cents, from: Age, to: Age, pattern: Pattern) -> Int? {
  claim result == nearest_total(total, from, to, pattern)
  claim if result is some(later) { later >= 0 }

  if to <= from { return total }
  (F64(total) * try pattern.growth(from, to)).round().to_int()
}

// The total times each step's factor, to the nearest hundredth.
spec fn nearest_total(total: Cents, from: Int, to: Int, pattern: Pattern) -> Int? {
  if to <= from { return total }
  if any age in from..to { not pattern.steps.has(age + 1) } { return none }
  (F64(total) * product_of(pattern, from, to)).round().to_int()
}

// The same, unless that's over a trillion.
pub spec fn grown_total(total: Cents, from: Age, to: Age, pattern: Pattern) -> Int? {
  nearest = nearest_total(total, from, to, pattern)
  if nearest is some(later) and later <= max_total { nearest } else { none }
}

// What the total at `cell` comes to once all is paid, tail included.
pub fn in_the_end(cell: Cell, total: Cents, pattern: Pattern, tail: Factor, frame: Frame) -> Int? {
  claim result == final_total(cell, total, pattern, tail, frame)
  claim if result is some(later) { 0 <= later <= max_total }

  if frame.is_into_tail(cell.year, tail) { return none }
  if tail == one { return grown(total, cell.age, frame.final_age, pattern) }
  growth = try pattern.growth(cell.age, frame.final_age)
  later = try (F64(total) * growth * (F64(tail) / F64(one))).round().to_int()
  if later > max_total { none } else { later }
}

// The tail is applied once, and before rounding. A tail of 1 is none.
pub spec fn final_total(
  cell: Cell,
  total: Cents,
  pattern: Pattern,
  tail: Factor,
  frame: Frame,
) -> Int? {
  if tail == one {
    return grown_total(total, cell.age, frame.final_age, pattern)
  }

  if cell.year + frame.final_age <= frame.latest_payments { return none }
  if any age in cell.age..frame.final_age { not pattern.steps.has(age + 1) } { return none }
  exact = F64(total) * product_of(pattern, cell.age, frame.final_age) * (F64(tail) / F64(one))
  nearest = exact.round().to_int()
  if nearest is some(later) and later <= max_total { nearest } else { none }
}

// What's unpaid for each of the frame's years, or none for a year that can't be estimated.
pub fn unpaid_by_year(
  history: History,
  pattern: Pattern,
  frame: Frame,
  tail: Factor,
) -> List<Int?> {
  claim is_unpaid_of(result, history, pattern, frame, tail)

  // With no tail, a year whose last payments were due by now has nothing left to pay, whichever
  // totals it lacks.
  claim every at, estimate in result {
    is_over = frame.first_year + at + frame.final_age - 1 <= frame.latest_payments
    if tail == one and is_over and every cell, _ in history.totals { covers(frame, cell) } {
      estimate is none or estimate == 0
    }
  }

  // A tail that may have been partly paid is never counted as unpaid, nor taken to be zero.
  claim every at, estimate in result {
    if tail != one and frame.first_year + at + frame.final_age <= frame.latest_payments {
      estimate is none
    }
  }

  latest = history.latest()
  frame.years().map(year => {
    (age, total) = try latest.get(year)
    unpaid_from(Cell { year, age }, total, pattern, frame, tail)
  })
}

// `cell` is the last one of its accident year whose total is known.
fn unpaid_from(cell: Cell, total: Cents, pattern: Pattern, frame: Frame, tail: Factor) -> Int? {
  claim if covers(frame, cell) { is_still_to_pay(result, cell, total, pattern, frame, tail) }

  // If the latest total is there, all that it grows by is unpaid.
  claim if covers(frame, cell) and cell.paid_in() == frame.latest_payments and total <= max_total {
    match final_total(cell, total, pattern, tail, frame) {
      some(later) => result is some(unpaid) and total + unpaid == later
      none => result is none
    }
  }

  at_last = try in_the_end(cell, total, pattern, tail, frame)

  // The payments up to now have been made, even if nobody knows what they were.
  age_now = min(frame.latest_payments - cell.year + 1, frame.final_age)
  by_now = try expected_total(total, cell.age, age_now, pattern)

  // Like any other estimate, this has to be within a trillion of zero, or their sum might not fit.
  if by_now > at_last + max_total { none } else { at_last - by_now }
}

// Each year that has figures is estimated from its last known total. A year with none is never
// given an estimate, not even of zero.
pub spec fn is_unpaid_of(
  estimates: [Int?],
  history: History,
  pattern: Pattern,
  frame: Frame,
  tail: Factor,
) -> Bool {
  estimates.size == max(frame.last_year() - frame.first_year + 1, 0)
    and (every at, estimate in estimates {
      estimate is none or any cell, _ in history.totals { cell.year == frame.first_year + at }
    })
    and every cell, total in history.totals {
      if is_latest(history, cell) and covers(frame, cell) {
        is_still_to_pay(estimates[cell.year - frame.first_year], cell, total, pattern, frame, tail)
      }
    }
}

// The estimate is what the total at `cell` grows by after the year of the book's latest payments.
spec fn is_still_to_pay(
  estimate: Int?,
  cell: Cell,
  total: Cents,
  pattern: Pattern,
  frame: Frame,
  tail: Factor,
) -> Bool {
  at_last = final_total(cell, total, pattern, tail, frame) else return estimate is none
  age_now = min(cell.age + frame.latest_payments - cell.paid_in(), frame.final_age)
  if nearest_total(total, cell.age, age_now, pattern) is some(by_now)
      and by_now <= at_last + max_total {
    estimate is some(unpaid) and by_now + unpaid == at_last
  } else {
    estimate is none
  }
}

// A sum of estimates, which keeps count of those that couldn't be made.
pub data Unpaid { amount: Int, counted: Int, left_out: Int }

pub fn total_unpaid(estimates: [Int?]) -> Unpaid {
  claim result.amount == estimates.filter_map(estimate => estimate).sum()
  claim result.left_out == estimates.count(estimate => estimate is none)
  claim result.counted + result.left_out == estimates.size
  claim result.is_complete() == every estimate in estimates { estimate is not none }

  Unpaid {
    amount: estimates.sum(estimate => estimate else 0),
    counted: estimates.count(estimate => estimate is not none),
    left_out: estimates.count(estimate => estimate is none),
  }
}

pub fn Unpaid.is_complete(self) -> Bool { @left_out == 0 }
