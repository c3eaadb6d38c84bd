// Reads payment histories from pasted text, and writes one out for editing.
import ./heading { Heading, Layout, read_heading }
import ./history { Age, Cell, Cents, History, Year, max_age, max_total }
import ./money { plain_amount, read_amount }
import ./path { missing_name, read_path }
import ./rows { Row, Unreadable, YearRow, is_gap, rows_of, separator_of }

// Whether each figure is all that had been paid by then, or what was paid in that year alone.
pub type Figures = running | yearly

// `path` is from a line such as "Motor > Vans" above the figures, and is empty if there was none.
pub data Pasted { path: List<Text>, history: History }

// A name, a heading and the rows under them. Only the rows are required, and each has the number
// of its line.
data Block {
  line: Int,
  path: List<Text> = [],
  heading: Heading? = none,
  rows: List<(Int, YearRow)> = [],
}

data Format { figures: Figures, has_decimal_comma: Bool, this_year: Int }

pub fn read_paste(text: Str, figures: Figures, this_year: Int) -> List<Pasted> {
  separator = separator_of(text)
  format = Format { figures, has_decimal_comma: separator == ';', this_year }
  blocks_of(rows_of(text, separator))
    .map(block => Pasted { path: block.path, history: history_of(block, format) })
}

fn blocks_of(take rows: List<(Int, Row)>) -> List<Block> {
  var blocks = List<Block>()
  for (line, row) in take rows {
    if blocks.is_empty() and row is not :name_line(_) { blocks.push(Block { line }) }
    match take row {
      :name_line(text) => {
        path = read_path(text) else fail Unreadable { line, reason: missing_name }
        blocks.push(Block { line, path })
      }
      :headings(cells) => blocks[blocks.size - 1].add_heading(line, cells)
      :figures(figures) => blocks[blocks.size - 1].add_row(line, figures)
    }
  }

  // With no headings a class is read by age, which would shift one that shares calendar years.
  for at in 1..blocks.size {
    if blocks[at].heading is none and blocks[at - 1].heading?.layout is some(:by_calendar(_)) {
      reason =
        "The class above has calendar years as headings, so this one needs its own headings too."
      fail Unreadable { line: blocks[at].line, reason }
    }
  }

  blocks
}

fn Block.add_row(edit self, line: Int, take row: YearRow) {
  if @rows.any(((_, other)) => other.year == row.year) {
    reason =
      "{row.year} is there twice. To paste several classes, put each one's name on a line above it."
    fail Unreadable { line, reason }
  }

  if @heading is some(heading) and row.cells.size > heading.columns {
    fail Unreadable { line, reason: "It has more figures than there are headings." }
  }

  @rows.push((line, row))
}

fn Block.add_heading(edit self, line: Int, cells: [Text]) {
  if @heading is not none or not @rows.is_empty() {
    reason = "“{cells[0]}” isn't an accident year. A class's name goes on a line by itself."
    fail Unreadable { line, reason }
  }

  @heading = read_heading(cells) else fail Unreadable {
    line,
    reason: "Start it with an accident year. Or if it has headings, make them a year apart, as in 1, 2, 3 or 12, 24, 36, and leave out any other column.",
  }
}

fn history_of(block: Block, format: Format) -> History {
  layout = block.heading?.layout else Layout.by_age
  spans = block.rows.flat_map(((_, row)) => row.spans)
  var history = History {}
  for (line, row) in block.rows {
    row.check_aligned(line, spans)
    add_figures(edit history, line, row, layout, format)
    if marked_age(history, row, layout) is some(age) { history.marked_to[row.year] = age }
  }

  if history.totals.is_empty() { fail lack_of_figures(block) }
  history
}

fn lack_of_figures(block: Block) -> Unreadable {
  what =
    block.path.last().map(name => "“{name}” has no figures under it.") else "There are no figures."
  Unreadable {
    line: block.line,
    reason: "{what} Each row is an accident year and then its payments.",
  }
}

// The age of a row's last cell, if `history` has no total there. That cell isn't a blank, so it's
// marked missing. One from before the accident year is only padding.
fn marked_age(history: History, row: YearRow, layout: Layout) -> Age? {
  if row.cells.is_empty() { return none }
  age = try Age.of(min(layout.age(row.cells.size - 1, row.year), max_age))
  if history.at(Cell { year: row.year, age }) is none { age } else { none }
}

fn add_figures(edit history: History, line: Int, row: YearRow, layout: Layout, format: Format) {
  for column, text in row.cells {
    if is_gap(text) { continue }
    add_figure(edit history, row.year, layout.age(column, row.year), text, format) catch bad {
      fail Unreadable { line, reason: "“{text}” {bad.reason}" }
    }
  }
}

data BadFigure { reason: Text }

fn add_figure(edit history: History, year: Year, age: Int, text: Str, format: Format) {
  amount = read_amount(text, format.has_decimal_comma) else {
    example = if format.has_decimal_comma { "1.234,50" } else { "1,234.50" }
    fail BadFigure { reason: "isn't an amount such as {example}, with two decimals at most." }
  }

  if amount.abs() > max_total { fail BadFigure { reason: "is over a trillion." } }

  // A calendar layout may be padded with zeros from before the accidents happened.
  if age < 1 and amount == 0 { return }
  if age < 1 {
    fail BadFigure { reason: "would have been paid before its accident year." }
  }

  paid_in = year + age - 1
  if paid_in > format.this_year {
    fail BadFigure {
      reason: "falls in {paid_in}, which is still to come. Leave future cells blank.",
    }
  }

  cell = Cell { year, age: Age.of(age) else fail BadFigure { reason: "is too long after {year}." } }
  opening = match (format.figures, cell.previous()) {
    // Once one year's payments are missing, so is every total after them.
    (:yearly, some(previous)) => history.at(previous) else return
    else => 0
  }

  total = Cents.of(opening + amount)
    else fail BadFigure { reason: "makes the running total less than zero." }
  if total > max_total {
    fail BadFigure { reason: "takes the running total over a trillion." }
  }

  history.totals[cell] = total
}

// Running totals, in columns that are parted by bars. A tab can't be typed in a field, and spaces
// wouldn't keep the place of a figure that's deleted.
pub fn write_history(history: History) -> Text {
  var last_ages = copy history.marked_to
  for cell, _ in history.totals {
    last_ages[cell.year] = max(cell.age, last_ages.get(cell.year) else cell.age)
  }

  width = history.totals.map((_, total) => plain_amount(total).size).max() else 0
  rows = last_ages.keys().sorted().map(year => {
    totals = List.filled_by(last_ages[year], column => {
      total = history.at(Cell { year, age: column + 1 })
      (total.map(cents => plain_amount(cents)) else "?").pad_start(width)
    })

    "{year} | {totals.join(" | ")}"
  })

  rows.join("\n")
}
