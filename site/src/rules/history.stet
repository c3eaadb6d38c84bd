// Payment histories, which actuaries draw as triangles. A figure that nobody knows is simply
// absent, so it can't be mistaken for a zero.
import json { Json }

// Money is counted in whole hundredths, so that sums are exact.
pub type Cents = Int where it >= 0

// No figure for a single class is above a trillion, which keeps every sum well within an Int.
pub const max_total = 1_000_000_000_000_00

pub const max_year = 2199
pub type Year = Int where 1900 <= it <= max_year
pub const max_age = 300
pub type Age = Int where 1 <= it <= max_age

// A place in a history: the claims of one accident year, at an age. Age 1 is the year itself.
pub data Cell is Json { year: Year, age: Age }

// The calendar year at whose end this cell's total became known.
pub fn Cell.paid_in(self) -> Int { Int(@year) + @age - 1 }

// The same claims, a year younger.
pub fn Cell.previous(self) -> Cell? {
  claim (result is none) == (@age == 1)
  claim if result is some(cell) { cell.year == @year and cell.paid_in() == @paid_in() - 1 }

  if @age == 1 { return none }
  Cell { year: @year, age: @age - 1 }
}

// - `totals` has the running total that had been paid at each cell that's known.
// - `marked_to` has each accident year whose row ends in totals that are marked missing, with the
//   age of the last. A gap before a known total needs no mark, since that total shows it.
pub data History is Json { totals: Map<Cell, Cents> = Map(), marked_to: Map<Year, Age> = Map() }

pub fn History.at(self, cell: Cell) -> Cents? { @totals.get(cell) }

// What was paid during a cell's own year. Recoveries can make that negative.
pub fn History.paid_during(self, cell: Cell) -> Int? {
  spec opening = if cell.previous() is some(previous) { @at(previous) } else { some(0) }
  claim result
    == if @at(cell) is some(to) and opening is some(from) { some(to - from) } else { none }

  total = try @at(cell)
  previous = cell.previous() else return total
  Int(total) - try @at(previous)
}

// The total at `cell` is `to`, and a year before it was `from`, which may be zero.
pub data Ratio { cell: Cell, from: Cents, to: Cents }

pub fn History.ratio_at(self, cell: Cell) -> Ratio? {
  claim result == ratio_of(self, cell)

  Ratio { cell, from: try @at(try cell.previous()), to: try @at(cell) }
}

// By accident year, and then by age.
pub fn History.ratios(self) -> List<Ratio> {
  @totals.filter_map((cell, _) => @ratio_at(cell)).sorted_by(it => (it.cell.year, it.cell.age))
}

// Both totals of a ratio are really there, so a gap never counts as a total of zero.
pub spec fn ratio_of(history: History, cell: Cell) -> Ratio? {
  from = opening_of(history, cell) else return none
  to = history.at(cell) else return none
  Ratio { cell, from, to }
}

// The total a year before this cell.
pub spec fn opening_of(history: History, cell: Cell) -> Cents? {
  if cell.age == 1 { none } else { history.at(Cell { year: cell.year, age: cell.age - 1 }) }
}

// The oldest known cell of each accident year, with its total.
pub fn History.latest(self) -> Map<Year, (Age, Cents)> {
  claim every year, found in result { @at(Cell { year, age: found.0 }) == found.1 }
  claim every cell, _ in @totals { result.get(cell.year) is some((age, _)) and age >= cell.age }

  var latest = Map<Year, (Age, Cents)>()
  for cell, total in @totals {
    if latest.get(cell.year) is some((age, _)) and age > cell.age { continue }
    latest[cell.year] = (cell.age, total)
  }

  latest
}

// Whether this is the oldest known cell of its accident year.
pub spec fn is_latest(history: History, cell: Cell) -> Bool {
  history.at(cell) is not none
    and every other, _ in history.totals { other.year != cell.year or other.age <= cell.age }
}

// The row is marked missing at this age or an older one.
pub spec fn is_marked_to(history: History, cell: Cell) -> Bool {
  history.marked_to.get(cell.year) is some(age) and cell.age <= age
}

// The cells that a book has to take in if its latest payments are in `date`: every known one, and
// each accident year's last mark up to then.
pub fn History.reach(self, date: Int) -> List<Cell> {
  claim every cell, _ in @totals { result.has(cell) }
  claim every cell in result {
    @totals.has(cell) or (is_marked_to(self, cell) and cell.paid_in() <= date)
  }

  claim every cell: Cell {
    if is_marked_to(self, cell) and cell.paid_in() <= date {
      any last in result { last.year == cell.year and last.age >= cell.age }
    }
  }

  @totals.keys() + @marked_to.filter_map((year, age) => {
    if year > date { none } else { Cell { year, age: min(age, date - year + 1) } }
  })
}

// The totals as they stood before anything was paid in `year`. A trial has no use for marks.
pub fn History.before(self, year: Int) -> History {
  claim every cell: Cell {
    result.at(cell) == if cell.paid_in() < year { @at(cell) } else { none }
  }

  History { totals: @totals.filter((cell, _) => cell.paid_in() < year), marked_to: Map() }
}

// Adds histories cell by cell. A cell that any of them lacks is missing from the sum too.
pub fn sum_of(histories: [History]) -> History {
  claim every cell: Cell { (result.at(cell) is not none) == all_know(histories, cell) }
  claim every cell, total in result.totals { total == total_at(histories, cell) }

  first = histories.first() else return History {}
  var totals = Map<Cell, Cents>()
  for cell, _ in first.totals {
    if sum_at(histories, cell) is some(total) { totals[cell] = total }
  }

  History { totals }
}

fn sum_at(histories: [History], cell: Cell) -> Cents? {
  claim (result is not none) == every history in histories { history.at(cell) is not none }
  claim if result is some(total) { total == total_at(histories, cell) }

  var total: Cents = 0
  for history in histories { total += try history.at(cell) }
  total
}

pub spec fn all_know(histories: [History], cell: Cell) -> Bool {
  histories.size > 0 and every history in histories { history.at(cell) is not none }
}

// This only means something where `all_know` holds.
pub spec fn total_at(histories: [History], cell: Cell) -> Int {
  histories.sum(history => Int(history.at(cell) else 0))
}
