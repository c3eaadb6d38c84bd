// What a reader should know about one class's estimate before relying on it.
import ./branch { Line }
import ./factor { Factor }
import ./growth { Pattern }
import ./history { Age, Cell, Cents, History, Year, is_marked_to }
import ./projection { Frame, covers }

part proofs/caveat

// What may be amiss with one accident year, in the order that the caveats are shown.
// - `no_figures`, `no_growth` and `into_tail` are why a year is left out of the estimate. The last
//   means that it has paid an unknown part of its tail.
// - A `stale` year stops short of the book's latest year. What it has paid since is in neither Paid
//   nor the estimate.
// - One with `holes` has a gap before its latest figure.
// - One with `nothing_paid` is known to stand at zero now, which no growth can raise.
pub type Concern = no_figures | no_growth | into_tail | stale | holes | nothing_paid

pub type Caveat = of_years(Concern, List<Year>) | borrowed(pool: Text, ages: List<Age>)

// A caveat for each concern that some year raises. `tail` is the one that the class takes.
pub fn year_caveats(history: History, line: Line, frame: Frame, tail: Factor) -> List<Caveat> {
  claim owns_up(result, line, frame)
  claim if every cell, _ in history.totals { covers(frame, cell) } {
    are_zeros_known(result, history, frame)
  }

  claim if are_marks_covered(history, frame) { are_marks_named(result, history, frame) }

  latest = history.latest()
  first_paid = frame.years().first_where(year => latest.get(year) is some((_, total)) and total > 0)
    else frame.first_year
  facts = Facts { history, latest, first_paid, line, frame, tail }
  caveats = facts.caveats()
  proof zeros_are_known(caveats, facts)
  proof marks_are_named(caveats, facts)
  caveats
}

// All that a class's concerns go by. `first_paid` is its first accident year that stands above
// zero.
type Facts {
  history: read History,
  latest: Map<Year, (Age, Cents)>,
  first_paid: Year,
  line: read Line,
  frame: Frame,
  tail: Factor,
}
  // `latest` has each accident year's oldest known total.
  claim every year, (age, total) in @latest { @history.at(Cell { year, age }) == total }
  claim every cell, _ in @history.totals {
    @latest.get(cell.year) is some((age, _)) and age >= cell.age
  }

fn Facts.caveats(self) -> List<Caveat> {
  claim tell_of(result, self)

  var caveats = List<Caveat>()
  for concern in Concern.all {
    years = @frame.years().filter(year => @raises(year, concern))
    if not years.is_empty() { caveats.push(:of_years(concern, years)) }
  }

  caveats
}

fn Facts.raises(self, year: Year, concern: Concern) -> Bool {
  (age, total) = @latest.get(year) else return concern == :no_figures
  is_left_out = @line.unpaid.get(year - @frame.first_year) is not some(some(_))
  is_growing = age < @frame.final_age
  is_behind = year + age - 1 < @frame.latest_payments
  match concern {
    :no_figures => false
    :no_growth => is_left_out and not @frame.is_into_tail(year, @tail)
    :into_tail => is_left_out and @frame.is_into_tail(year, @tail)
    :stale => is_growing and is_behind
    :holes => @history.totals.count((cell, _) => cell.year == year) < age
    // Zeros from before the class's first payment just mean that it hadn't begun.
    :nothing_paid => is_growing and not is_behind and total == 0 and year >= @first_paid
  }
}

// The borrowed steps that some year's total is grown by.
pub fn loans_to(history: History, pattern: Pattern) -> List<Caveat> {
  claim every caveat in result { caveat is :borrowed(_, _) }

  youngest = history.latest().values().map(((age, _)) => age).min() else return []
  var loans = Map<Text, List<Age>>()
  for age, step in pattern.steps {
    if age > youngest and step.lender is some(pool) { loans.get_or_insert(pool, []).push(age) }
  }

  loans.map((pool, ages) => Caveat.borrowed(pool, ages.sorted()))
}

// Every year that's left out of the line is named in a caveat.
pub spec fn owns_up(caveats: [Caveat], line: Line, frame: Frame) -> Bool {
  every year in frame.first_year..=frame.last_year() {
    line.unpaid.get(year - frame.first_year) is some(some(_)) or any caveat in caveats {
      caveat is :of_years(:no_figures | :no_growth | :into_tail, years) and years.has(year)
    }
  }
}

// A year is only said to have paid nothing if its total at the estimate's date is known to be zero.
pub spec fn are_zeros_known(caveats: [Caveat], history: History, frame: Frame) -> Bool {
  every caveat in caveats {
    if caveat is :of_years(:nothing_paid, years) {
      every year in years {
        any cell, total in history.totals {
          cell.year == year and cell.paid_in() == frame.latest_payments and total == 0
        }
      }
    }
  }
}

// If a total is marked missing by the estimate's date, and no later one makes up for it, then its
// year is among those that Paid is short of.
pub spec fn are_marks_named(caveats: [Caveat], history: History, frame: Frame) -> Bool {
  every cell: Cell {
    if is_marked_to(history, cell)
        and cell.paid_in() <= frame.latest_payments
        and is_past_known(history, cell) {
      any caveat in caveats {
        caveat is :of_years(:no_figures | :stale, years) and years.has(cell.year)
      }
    }
  }
}

spec fn is_past_known(history: History, cell: Cell) -> Bool {
  every known, _ in history.totals { known.year != cell.year or known.age < cell.age }
}

pub spec fn are_marks_covered(history: History, frame: Frame) -> Bool {
  every cell: Cell {
    if is_marked_to(history, cell) and cell.paid_in() <= frame.latest_payments {
      covers(frame, cell)
    }
  }
}
