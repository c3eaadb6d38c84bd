// Follows generated pastes from their text to the final estimate. A slow, plain version says which
// totals are known and which are marked missing, from the cells as they were typed.
import ./grid { triangle_of }
import ./helpers { book_of, studied }
import ./history { History }
import ./ledger { postings_of }
import ./paste { Figures }

type Small = Int where 0 <= it <= 9
type Typed = amount(Small) | question | dash | blank
type Cells = List<Typed> where it.size <= 4

// One class's rows, for 2021 to 2024. With calendar headings, the first column is 2023.
data Sheet { rows: [Cells; 4], is_by_calendar: Bool }
type Sheets = List<Sheet> where 1 <= it.size <= 3

// `amount` is none if the total is marked missing.
data Total { year: Int, age: Int, amount: Int? }

fn Total.date(self) -> Int { @year + @age - 1 }

fn Sheet.age(self, row: Int, column: Int) -> Int {
  if @is_by_calendar { 2023 + column - (2021 + row) + 1 } else { column + 1 }
}

fn Sheet.text(self) -> Text {
  var text = if @is_by_calendar { "Year,2023,2024,2025,2026" } else { "Year,1,2,3,4" }
  for row, cells in @rows {
    text.add("\n{2021 + row},")
    for column, typed in cells {
      text.add(match typed {
        :amount(units) => if @age(row, column) < 1 { "0," } else { "{units}," }
        :question => "?,"
        :dash => "-,"
        :blank => ","
      })
    }
  }

  text
}

fn Sheet.totals(self, figures: Figures) -> List<Total> {
  var totals = List<Total>()
  for row, cells in @rows {
    var so_far: Int? = if @age(row, 0) > 1 { none } else { 0 }
    for column, typed in cells {
      age = @age(row, column)
      if age < 1 or cells[column..].all(it => it == :blank) { continue }
      so_far = match (typed, figures) {
        (:amount(units), :running) => some(Int(units) * 100)
        (:amount(units), :yearly) => so_far.map(it => it + units * 100)
        else => none
      }

      totals.push(Total { year: 2021 + row, age, amount: so_far })
    }
  }

  totals
}

// A class with no known total is refused, so those are left out.
fn usable(sheets: [Sheet], figures: Figures) -> List<Sheet> {
  sheets.filter(sheet => sheet.totals(figures).any(it => it.amount is not none))
}

fn text_of(sheets: [Sheet]) -> Text {
  List.filled_by(sheets.size, at => "Class {at}\n{sheets[at].text()}").join("\n")
}

test "what's pasted as missing is shown as missing, whichever classes are beside it" (
  drawn: Sheets,
  figures: Figures,
) {
  sheets = usable(drawn, figures)
  pasted = sheets.flat_map(sheet => sheet.totals(figures))
  date = pasted.filter(it => it.amount is not none).map(it => it.date()).max() else return
  counted = pasted.filter(it => it.date() <= date)
  book = book_of(text_of(sheets), figures: figures)
  study = studied(book.top(), trials: 2)

  frame = study.method.frame
  expect frame.latest_payments == date
  expect counted.map(it => it.year).min() == Int(frame.first_year)
  expect counted.map(it => max(it.age, 2)).max() == Int(frame.final_age)

  for at, posting in postings_of(study) {
    totals = sheets[at].totals(figures).filter(it => it.date() <= date)
    triangle = triangle_of(book.root.children[at], study.method)
    for total in totals {
      (_, entry) = triangle[total.year - frame.first_year].entries[total.age - 1]
      expect entry == if total.amount is some(amount) { :known(amount) } else { :missing }
    }

    var paid = 0
    for year, row in totals.group_by(it => it.year) {
      paid += row.filter_map(it => it.amount).last() else 0
      if row[row.size - 1].amount is none {
        expect posting.caveats.any(
          it => it is :of_years(:no_figures | :stale, years) and years.has(year)
        )
      }
    }

    expect posting.paid == paid
  }
}

test "marks change no growth, trial or Paid" (drawn: Sheets, figures: Figures) {
  sheets = usable(drawn, figures)
  if sheets.is_empty() { return }
  marked = book_of(text_of(sheets), figures: figures)
  var plain = copy marked
  for class in marked.top().classes() {
    plain.set_history(class.id, History { totals: class.history.totals, marked_to: Map() })
  }

  seen = [marked, plain].map(book => {
    study = studied(book.top(), trials: 2)
    (study.method.patterns, postings_of(study).map(it => (it.paid, it.line.basis, it.line.guesses)))
  })

  expect seen[0] == seen[1]
}
