// The second half of chain ladder: growing each year's latest total to see what's still unpaid.
import ./growth { Pattern }
import ./history { Age, Cents, History, Year, max_total }

// The span of all the histories together. Every estimate covers the same accident years and runs
// to the same age, so that they can be compared.
pub data Frame { first_year: Year, last_year: Year, final_age: Age, latest_payments: Int }

// Returns none if there are no figures at all.
pub fn frame_of(histories: [History]) -> Frame? {
  cells = histories.flat_map(history => history.totals.keys())
  years = cells.map(cell => cell.year)
  Frame {
    first_year: try years.min(),
    last_year: try years.max(),
    // With first-year figures alone, nothing is known of growth. That doesn't mean that there's
    // none.
    final_age: max(try cells.map(cell => cell.age).max(), 2),
    latest_payments: try cells.map(cell => cell.paid_in()).max(),
  }
}

pub fn Frame.years(self) -> List<Year> {
  claim every at, year in result { year == @first_year + at }

  var years = List<Year>()
  for year in @first_year..=@last_year { years.push(year) }
  years
}

// What a total comes to at a later age. It's none if that can't be measured, or is absurdly large.
pub fn grown(total: Cents, from: Age, to: Age, pattern: Pattern) -> Int? {
  claim if result is not none {
    every age in from..to { pattern.steps.has(age + 1) }
  }

  later = try (F64(total) * try pattern.growth(from, to)).round().to_int()
  if later > max_total { none } else { later }
}

// What's unpaid for each of the frame's years, or none for a year that can't be estimated.
pub fn unpaid_by_year(history: History, pattern: Pattern, frame: Frame) -> List<Int?> {
  // A year with no figures is never given an estimate, not even of zero.
  claim every at, estimate in result {
    estimate is none or any cell, _ in history.totals { cell.year == frame.first_year + at }
  }

  latest = history.latest()
  frame.years().map(year => {
    (age, total) = try latest.get(year)
    (try grown(total, age, frame.final_age, pattern)) - total
  })
}

// A sum of estimates, which keeps count of those that couldn't be made.
pub data Unpaid { amount: Int, counted: Int, left_out: Int }

pub fn total_unpaid(estimates: [Int?]) -> Unpaid {
  claim result.counted + result.left_out == estimates.size
  claim result.is_complete() == every estimate in estimates { estimate is not none }

  Unpaid {
    amount: estimates.sum(estimate => estimate else 0),
    counted: estimates.count(estimate => estimate is not none),
    left_out: estimates.count(estimate => estimate is none),
  }
}

pub fn Unpaid.is_complete(self) -> Bool { @left_out == 0 }
