// How figures are written on the page.
import ./desk
import ./rules/branch { Line, unpaid_of }
import ./rules/history { Ratio }
import ./rules/money { shown_amount }

live totals = desk.current.top().classes().flat_map(class => class.history.totals.values())

// A book that's kept in millions would lose too much by being rounded to whole units.
live shows_cents = @totals.all(it => it < 100_00)
  or (@totals.any(it => it % 100 != 0) and @totals.all(it => it < 10_000_00))

pub fn amount(cents: Int) -> Text { shown_amount(cents, @shows_cents) }

// A figure as it was pasted.
pub fn exact_amount(cents: Int) -> Text { shown_amount(cents, cents % 100 != 0) }

pub fn ratio(it: Ratio) -> Text {
  (from, to) = (exact_amount(it.from), exact_amount(it.to))
  "{it.cell.year}'s ratio from {from} to {to} at step {it.cell.age}"
}

pub fn signed_amount(cents: Int) -> Text {
  shown = amount(cents)
  if cents > 0 and shown != amount(0) { "+{shown}" } else { shown }
}

// A total that leaves out some years never passes for the whole.
pub fn unpaid(lines: [Line]) -> Text {
  total = unpaid_of(lines)
  if total.counted == 0 { return "?" }
  if total.is_complete() { amount(total.amount) } else { "{amount(total.amount)} + ?" }
}

pub fn percent(share: F64) -> Text {
  points = share.abs() * 100.0
  "{points.to_fixed(if points < 9.95 { 1 } else { 0 }).with_commas()}%"
}

pub fn signed_percent(share: F64) -> Text {
  sign = if share.abs() < 0.0005 { "" } else if share < 0.0 { "−" } else { "+" }
  "{sign}{percent(share)}"
}

pub fn classes(count: Int) -> Text { count.with_noun("class", "classes") }

// The years that the trials hide, as in "2026" or "2024–2026".
pub fn hidden_years() -> Text {
  latest = desk.study?.method.frame.latest_payments else return ""
  span(latest - desk.current.trial_count + 1, latest)
}

pub const counted_whole = "It's counted as a whole year, so the estimate may be far too low."

pub fn span(first: Int, last: Int) -> Text {
  if first == last { "{first}" } else { "{first}–{last}" }
}

pub fn maybe_amount(cents: Int?) -> Text { cents.map(amount) else "?" }

// A round number for an axis, such as "1.5k".
pub fn compact(value: F64) -> Text {
  scales = [(1e12, "tn"), (1e9, "bn"), (1e6, "m"), (1e3, "k")]
  (scale, suffix) = scales.first_where(((size, _)) => value.abs() >= size) else (1.0, "")
  "{(value / scale).to_fixed(3).without_trailing_zeros().replace("-", "−")}{suffix}"
}

// Rising numbers, with each unbroken run as a span, as in "2017–2019, 2022".
pub fn runs(numbers: [Int]) -> Text {
  var found = List<(Int, Int)>()
  for number in numbers {
    if edit found.last() is some(run) and run.1 == number - 1 {
      run.1 = number
    } else {
      found.push((number, number))
    }
  }

  found.map(((first, last)) => span(first, last)).join(", ")
}

expect runs([2017, 2018, 2019, 2022]) == "2017–2019, 2022"
