// The final estimate, class by class, with what a reader should know before relying on it.
import ./branch { Line, lines_under }
import ./factor { Factor }
import ./growth { Pattern }
import ./history { Age, Cell, History, Year, is_marked_to }
import ./outline { classes_in }
import ./projection { Frame, covers }
import ./study { Study, is_line_for }

// Most of these list the accident years that they're about.
// - `into_tail` years have paid an unknown part of their tail.
// - `stale` years stop short of the book's latest year. What they've paid since is in neither
//   `paid` nor the estimate.
// - `holes` are years with a gap before their latest figure.
// - `nothing_paid` years are known to stand at zero now, which no growth can raise.
pub type Caveat =
  | no_figures(List<Year>)
  | no_growth(List<Year>)
  | into_tail(List<Year>)
  | stale(List<Year>)
  | holes(List<Year>)
  | nothing_paid(List<Year>)
  | borrowed(pool: Text, ages: List<Age>)

// `paid` adds up the latest known total of each accident year. `tail` is the one that it takes.
pub data Posting { name: Text, line: Line, paid: Int, tail: Factor?, caveats: List<Caveat> }

// How many accident years `paid` lacks some payments of.
pub fn Posting.years_short(self) -> Int {
  claim (result > 0) == any caveat in @caveats {
    caveat is :no_figures(years) | :stale(years) and years.size > 0
  }

  @caveats.sum(caveat => if caveat is :no_figures(years) | :stale(years) { years.size } else { 0 })
}

pub fn postings_of(study: Study) -> List<Posting> {
  // The lines are those of the final estimate, and each is under the class that it came from.
  claim identical(result.map(posting => posting.line), lines_under(study.top, :chosen))
  claim result.size == classes_in(study.root).size
  claim every at, class in classes_in(study.root) {
    result[at].name == class.name
      and is_line_for(result[at].line, class, study.method)
      and result[at].paid == class.history.latest().values().sum(((_, total)) => Int(total))
      and result[at].tail == study.method.patterns.get(class.id)?.taken?.tail.factor
  }

  claim every posting in result { owns_up(posting.caveats, posting.line, study.method.frame) }

  claim every at, class in classes_in(study.root) {
    are_zeros_known(result[at].caveats, class.history, study.method.frame)
      and are_marks_named(result[at].caveats, class.history, study.method.frame)
  }

  (classes, lines) = (study.root.classes(), study.estimate(:chosen))
  List.filled_by(lines.size, at => {
    (history, line) = (classes[at].history, lines[at])
    prove every cell, _ in history.totals { covers(study.method.frame, cell) }
    prove are_marks_covered(history, study.method.frame)
    own = study.method.patterns[line.class]
    Posting {
      name: classes[at].name,
      paid: history.latest().values().sum(((_, total)) => Int(total)),
      tail: own.taken?.tail.factor,
      caveats: gaps_in(history, line, study.method.frame, own.tail())
        + loans_to(history, study.method.patterns[line.basis]),
      line,
    }
  })
}

// Every year that's left out of the line is named in a caveat.
spec fn owns_up(caveats: [Caveat], line: Line, frame: Frame) -> Bool {
  every year in frame.first_year..=frame.last_year {
    line.unpaid.get(year - frame.first_year) is some(some(_)) or any caveat in caveats {
      caveat is :no_figures(years) | :no_growth(years) | :into_tail(years) and years.has(year)
    }
  }
}

// A year is only said to have paid nothing if its total at the estimate's date is known to be zero.
spec fn are_zeros_known(caveats: [Caveat], history: History, frame: Frame) -> Bool {
  every caveat in caveats {
    if caveat is :nothing_paid(years) {
      every year in years {
        any cell, total in history.totals {
          cell.year == year and cell.paid_in() == frame.latest_payments and total == 0
        }
      }
    }
  }
}

// If a total is marked missing by the estimate's date, and no later one makes up for it, then its
// year is among those that Paid is short of.
spec fn are_marks_named(caveats: [Caveat], history: History, frame: Frame) -> Bool {
  every cell: Cell {
    if is_marked_to(history, cell)
        and cell.paid_in() <= frame.latest_payments
        and is_past_known(history, cell) {
      any caveat in caveats {
        caveat is :no_figures(years) | :stale(years) and years.has(cell.year)
      }
    }
  }
}

spec fn is_past_known(history: History, cell: Cell) -> Bool {
  every known, _ in history.totals { known.year != cell.year or known.age < cell.age }
}

spec fn are_marks_covered(history: History, frame: Frame) -> Bool {
  every cell: Cell {
    if is_marked_to(history, cell) and cell.paid_in() <= frame.latest_payments {
      covers(frame, cell)
    }
  }
}

fn gaps_in(history: History, line: Line, frame: Frame, tail: Factor) -> List<Caveat> {
  claim owns_up(result, line, frame)
  claim if every cell, _ in history.totals { covers(frame, cell) } {
    are_zeros_known(result, history, frame)
  }

  claim if are_marks_covered(history, frame) { are_marks_named(result, history, frame) }

  latest = history.latest()
  known = frame.years().filter(year => latest.has(year))
  growing = known.filter(year => latest[year].0 < frame.final_age)

  // Zeros from before the class's first payment just mean that it hadn't begun.
  first_paid = known.first_where(year => latest[year].1 > 0) else frame.first_year

  absent = frame.years().filter(year => not latest.has(year))
  left_out = known.filter(year => line.unpaid[year - frame.first_year] is none)
  into_tail = left_out.filter(year => frame.is_into_tail(year, tail))
  unmeasured = left_out.filter(year => not frame.is_into_tail(year, tail))
  stale = growing.filter(year => year + latest[year].0 - 1 < frame.latest_payments)
  holes =
    known.filter(year => history.totals.count((cell, _) => cell.year == year) < latest[year].0)
  zeros = growing.filter(year => year >= first_paid and latest[year].1 == 0 and not stale.has(year))

  prove every year in frame.first_year..=frame.last_year {
    frame.years()[year - frame.first_year] == year
  }

  prove every year in frame.first_year..=frame.last_year {
    line.unpaid.get(year - frame.first_year) is some(some(_))
      or absent.has(year)
      or unmeasured.has(year)
      or into_tail.has(year)
  }

  prove every year in zeros {
    (age, total) = latest[year]
    total == 0 and history.at(Cell { year, age }) == 0 and year + age > frame.latest_payments
  }

  prove every cell: Cell {
    if is_past_known(history, cell) and latest.get(cell.year) is some((age, total)) {
      history.at(Cell { year: cell.year, age }) == total and age < cell.age
    }
  }

  prove every cell: Cell {
    if covers(frame, cell) and latest.get(cell.year) is some((age, _)) and age < cell.age {
      known.has(cell.year) and growing.has(cell.year) and stale.has(cell.year)
    }
  }

  prove every cell: Cell {
    if covers(frame, cell) and is_past_known(history, cell) {
      absent.has(cell.year) or stale.has(cell.year)
    }
  }

  var caveats = List<Caveat>()
  if not absent.is_empty() { caveats.push(:no_figures(absent)) }
  if not unmeasured.is_empty() { caveats.push(:no_growth(unmeasured)) }
  if not into_tail.is_empty() { caveats.push(:into_tail(into_tail)) }
  if not stale.is_empty() { caveats.push(:stale(stale)) }
  if not holes.is_empty() { caveats.push(:holes(holes)) }
  if not zeros.is_empty() { caveats.push(:nothing_paid(zeros)) }
  caveats
}

// The borrowed steps that some year's total is grown by.
fn loans_to(history: History, pattern: Pattern) -> List<Caveat> {
  claim every caveat in result { caveat is :borrowed(_, _) }

  youngest = history.latest().values().map(((age, _)) => age).min() else return []
  var loans = Map<Text, List<Age>>()
  for age, step in pattern.steps {
    if age > youngest and step.source is :borrowed(pool) { loans.get_or_insert(pool, []).push(age) }
  }

  loans.map((pool, ages) => Caveat.borrowed(pool, ages.sorted()))
}

