// The final estimate as a CSV file.
import csv
import ./branch { Line, unpaid_of }
import ./factor { plain_factor }
import ./ledger { Posting }
import ./money { plain_amount }
import ./projection { Frame }

// A row for each class, with a column for each accident year. What can't be estimated is left
// blank. `before` is the estimate before judgment, if there's any judgment.
pub fn csv_of(
  postings: [Posting],
  frame: Frame,
  group_of: fn(Line) -> Text,
  before: List<Line>? = none,
) -> Text {
  var out = csv.Writer.for_people(',')
  out.write_row(
    ["Class", "Estimated with", "Paid", "Unpaid", "Years left out"]
      + frame.years().map(year => "Unpaid for {year}")
      + ["Years missing from Paid", "Tail", "Unpaid before judgment"]
  )
  for at, posting in postings {
    total = unpaid_of([posting.line])
    unpaid = plain_unpaid(posting.line)
    tail = posting.tail.map(factor => plain_factor(factor)) else ""
    unjudged = if before is some(lines) { plain_unpaid(lines[at]) } else { unpaid }
    by_year = posting.line.unpaid.map(year => year.map(cents => plain_amount(cents)) else "")
    out.write_row(
      [posting.name, group_of(posting.line), plain_amount(posting.paid), unpaid, "{total.left_out}"]
        + by_year
        + ["{posting.years_short()}", tail, unjudged]
    )
  }

  // Excel needs this mark to read the names as UTF-8.
  "\u{feff}{out.take_text()}"
}

fn plain_unpaid(line: Line) -> Text {
  total = unpaid_of([line])
  if total.counted > 0 { plain_amount(total.amount) } else { "" }
}
