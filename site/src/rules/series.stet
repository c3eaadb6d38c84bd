// The numbers behind the charts.
import ./branch { Line }
import ./growth { Pattern }
import ./history { Age }
import ./projection { Frame, total_unpaid }
import ./report { Report }
import ./trial { Guess }

// One accident year's figure under each approach, and what was really paid if that's known.
pub data YearColumn { year: Int, separate: Int?, pooled: Int?, actual: Int? = none }

pub fn unpaid_columns(report: Report, frame: Frame) -> List<YearColumn> {
  claim result.size == frame.years().size
  claim every at, column in result {
    column.year == frame.first_year + at
      and column.separate == unpaid_at(report.separate, at)
      and column.pooled == unpaid_at(report.pooled, at)
  }

  var columns = List<YearColumn>()
  for at, year in frame.years() {
    columns.push(YearColumn {
      year,
      separate: unpaid_at(report.separate, at),
      pooled: unpaid_at(report.pooled, at),
    })
  }

  columns
}

// A year that lacks any class has no total, since a shorter bar would pass for a smaller amount.
fn unpaid_at(lines: [Line], at: Int) -> Int? {
  claim result
    == if every line in lines { line.unpaid.get(at) is some(some(_)) } {
      some(lines.sum(line => (line.unpaid.get(at) else none) else 0))
    } else {
      none
    }

  total = total_unpaid(lines.map(line => line.unpaid[at]))
  if total.is_complete() { total.amount } else { none }
}

pub fn trial_columns(report: Report) -> List<YearColumn> {
  (separate, pooled) = (guesses_by_year(report.separate), guesses_by_year(report.pooled))
  separate.keys().sorted().map(year => YearColumn {
    year,
    separate: separate[year].sum(guess => guess.predicted),
    pooled: pooled.get(year)?.sum(guess => guess.predicted),
    actual: separate[year].sum(guess => guess.actual),
  })
}

fn guesses_by_year(lines: [Line]) -> Map<Int, List<Guess>> {
  lines.flat_map(line => line.guesses).group_by(guess => Int(guess.cell.year))
}

// The share of the final total that has been paid, at each age where that can be told.
pub fn paid_shares(pattern: Pattern, final_age: Age) -> List<(Age, F64)> {
  var shares = List<(Age, F64)>()
  for age in 1..=final_age {
    growth = pattern.growth(age, final_age) else continue
    if 0.0 < growth < F64.infinity() { shares.push((age, 1.0 / growth)) }
  }

  shares
}

// Evenly spaced round numbers that take in zero and all the values.
pub fn ticks_for(values: [F64]) -> List<F64> {
  (low, high) = (min(values.min() else 0.0, 0.0), max(values.max() else 0.0, 0.0))
  if low == high { return [0.0, 1.0] }
  rough = (high - low) / 5.0
  power = 10.0.pow(rough.log10().floor())
  stride = power * ([1.0, 2.0, 5.0].first_where(it => it * power >= rough) else 10.0)
  (first, last) = ((low / stride).floor(), (high / stride).ceil())
  List.filled_by((last - first).to_int_clamped(1, 20) + 1, n => (first + F64(n)) * stride)
}

expect ticks_for([0.0, 1840.0]) == [0.0, 500.0, 1000.0, 1500.0, 2000.0]
expect ticks_for([-3.0, 14.0]) == [-5.0, 0.0, 5.0, 10.0, 15.0]
expect ticks_for([50.0, 100.0]) == [0.0, 20.0, 40.0, 60.0, 80.0, 100.0]
expect ticks_for([]) == [0.0, 1.0]
