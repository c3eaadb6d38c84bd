// Reads payment histories from pasted text, and writes one out for editing.
import csv
import unicode
import ./heading { Heading, Layout, is_in_thousands, read_heading }
import ./history { Age, Cell, Cents, History, Year, max_age, max_total }
import ./money { plain_amount, read_amount }

// Whether each figure is all that had been paid by then, or what was paid in that year alone.
pub type Figures = running | yearly

// `path` is from a line such as "Motor > Vans" above the figures, and is empty if there was none.
pub data Pasted { path: List<Text>, history: History }

pub data Unreadable { line: Int, reason: Text }

// If spaces part the cells, `spans` says where each one is on its line.
data Row { line: Int, cells: List<Text>, spans: List<Span> }

// The characters from `start` up to `end`.
data Span { start: Int, end: Int }

// A name, a heading and the rows under them. Only the rows are required.
data Block {
  line: Int,
  path: List<Text> = [],
  heading: Heading? = none,
  rows: List<(Year, Row)> = [],
}

data Format { figures: Figures, has_decimal_comma: Bool, this_year: Int }

const gaps = ["", "-", "–", "—", "?", "na", "n/a", "#n/a", "nan", "null"]

pub fn read_paste(text: Str, figures: Figures, this_year: Int) -> List<Pasted> {
  separator = separator_of(text)
  format = Format { figures, has_decimal_comma: separator == ';', this_year }
  blocks_of(rows_of(text, separator))
    .map(block => Pasted { path: block.path, history: history_of(block, format) })
}

// Goes by what follows the first accident year, since amounts and names may have commas in them.
fn separator_of(text: Str) -> csv.Separator {
  if text.lines().any(line => line.trim().has('\t')) { return '\t' }
  for line in text.lines() {
    bare = unicode.trim(line).replace("\"", "")
    if year_in(bare.first_bytes(4)) is none { continue }
    match bare[4..].trim().get(0) else continue {
      ',' => return ','
      ';' => return ';'
      '|' => return '|'
      '0'..='9' | '-' | '?' | '$' => return ' '
      else => continue
    }
  }

  ' '
}

fn year_in(cell: Str) -> Year? { Year.of(try cell.parse_digits(10)) }

fn rows_of(text: Str, separator: csv.Separator) -> List<Row> {
  var rows = List<Row>()
  for index, line in text.lines() {
    var cells = cells_of(line, separator) catch error {
      fail Unreadable {
        line: index + 1,
        reason: "It can't be split into cells, as {error.kind.message()}.",
      }
    }

    while cells.last() is some("") { cells.pop() }
    if cells.is_empty() { continue }
    if is_whole_row(cells[0]) {
      reason = "Its figures aren't parted as the other rows' are, by {name_of(separator)}."
      fail Unreadable { line: index + 1, reason }
    }

    rows.push(Row {
      line: index + 1,
      cells,
      spans: if separator == ' ' { spans_in(line) } else { [] },
    })
  }

  rows
}

// A year and its figures, which some other separator has kept in one cell.
fn is_whole_row(cell: Str) -> Bool {
  spaced = cell.replace("\u{a0}", " ")
  parts = spaced.split_in(ascii_set(" \t,;|"))
  parts.size > 1 and year_in(parts[0]) is not none and parts[1..].all(is_like_figure)
}

// This takes in a mistyped figure, but not the "H1" of a name such as "2019 H1".
fn is_like_figure(part: Str) -> Bool {
  lower = part.lower_ascii()
  gaps.has(lower) or (has_digit(lower) and lower[0] is not 'a'..='z')
}

table name_of(separator: csv.Separator) -> Str {
  '\t' => "tabs"
  ','  => "commas"
  ';'  => "semicolons"
  '|'  => "bars"
  else => "spaces"
}

fn spans_in(line: Str) -> List<Span> {
  var spans = List<Span>()
  for at, character in line.char_list() {
    if character.is_space() { continue }
    if edit spans.last() is some(span) and span.end == at {
      span.end += 1
    } else {
      spans.push(Span { start: at, end: at + 1 })
    }
  }

  spans
}

fn cells_of(line: Str, separator: csv.Separator) -> List<Text> {
  if separator != ' ' {
    return csv.rows(line, separator).flatten().map(cell => Text(unicode.trim(cell)))
  }

  // Spaces also part the words of a name, which is any line with an arrow or fewer than two
  // numbers.
  words = unicode.trim(line).words().list().map(word => Text(word))
  if (words.any(word => arrows.has(word)) or words.count(has_digit) < 2)
      and year_in(words.first() else "") is none {
    return [words.join(" ")]
  }

  // The words before the first number are one cell, such as a heading's "Accident year ($000)".
  corner = max(words.find_where(it => has_digit(it) and not is_in_thousands(it)) else 1, 1)
  [words[..corner].join(" ")] + words[corner..]
}

fn has_digit(word: Str) -> Bool { word.bytes.any(c => c.is_digit()) }

pub const missing_name = "A name is missing beside “>”."

// What goes between a pool and what's in it: as it's typed, and as the page writes it.
pub const arrows = [">", "›"]

// The names in a line such as "Motor > Vans", unless one is blank.
pub fn path_in(line: Str) -> List<Text>? {
  path = line.replace("›", ">").split('>').list().map(part => Text(unicode.trim(part)))
  if path.has("") { none } else { path }
}

fn blocks_of(rows: [Row]) -> List<Block> {
  var blocks = List<Block>()
  for row in rows {
    year = year_in(row.cells[0])
    if year is none and row.cells.size == 1 {
      path = path_in(row.cells[0]) else fail Unreadable { line: row.line, reason: missing_name }
      blocks.push(Block { line: row.line, path })
      continue
    }

    if blocks.is_empty() { blocks.push(Block { line: row.line }) }
    edit block = blocks[blocks.size - 1]
    if year is some(found) { block.add_row(found, row) } else { block.add_heading(row) }
  }

  // With no headings a class is read by age, which would shift one that shares calendar years.
  for at in 1..blocks.size {
    if blocks[at].heading is none and blocks[at - 1].heading?.layout is some(:by_calendar(_)) {
      reason =
        "The class above has calendar years as headings, so this one needs its own headings too."
      fail Unreadable { line: blocks[at].line, reason }
    }
  }

  blocks
}

fn Block.add_row(edit self, year: Year, row: Row) {
  if @rows.any(((other, _)) => other == year) {
    reason =
      "{year} is there twice. To paste several classes, put each one's name on a line above it."
    fail Unreadable { line: row.line, reason }
  }

  if @heading is some(heading) and row.cells.size - 1 > heading.columns {
    fail Unreadable { line: row.line, reason: "It has more figures than there are headings." }
  }

  @rows.push((year, row))
}

fn Block.add_heading(edit self, row: Row) {
  if @heading is not none or not @rows.is_empty() {
    reason = "“{row.cells[0]}” isn't an accident year. A class's name goes on a line by itself."
    fail Unreadable { line: row.line, reason }
  }

  @heading = read_heading(row.cells) else fail Unreadable {
    line: row.line,
    reason: "Start it with an accident year. Or if it has headings, make them a year apart, as in 1, 2, 3 or 12, 24, 36, and leave out any other column.",
  }
}

fn history_of(block: Block, format: Format) -> History {
  layout = block.heading?.layout else Layout.by_age
  var history = History {}
  spans = block.rows.flat_map(((_, row)) => row.spans)
  for (year, row) in block.rows {
    if row.skips_any(spans) {
      reason = "It seems to have a blank, which spaces can't mark. Write ? for a missing figure."
      fail Unreadable { line: row.line, reason }
    }

    for column, text in row.cells[1..] {
      if gaps.has(text.lower_ascii()) { continue }
      add_figure(edit history, year, layout.age(column, year), text, format) catch BadFigure(bad) {
        fail Unreadable { line: row.line, reason: "“{text}” {bad.reason}" }
      }
    }

    // The blanks that ended the row are gone, so its last cell is either known or marked missing.
    last_column = row.cells.size - 2
    if last_column < 0 { continue }
    age = Age.of(min(layout.age(last_column, year), max_age)) else continue
    if history.at(Cell { year, age }) is none { history.marked_to[year] = age }
  }

  if history.totals.is_empty() {
    what = if block.path.last() is some(name) {
      "“{name}” has no figures under it."
    } else {
      "There are no figures."
    }

    fail Unreadable {
      line: block.line,
      reason: "{what} Each row is an accident year and then its payments.",
    }
  }

  history
}

// Whether one of these lies wholly above or below the space between two of the row's cells.
fn Row.skips_any(self, others: [Span]) -> Bool {
  for at in 1..@spans.size {
    if others.any(it => @spans[at - 1].end < it.start and it.end < @spans[at].start) { return true }
  }

  false
}

data BadFigure { reason: Text }

fn add_figure(edit history: History, year: Year, age: Int, text: Str, format: Format) {
  amount = read_amount(text, format.has_decimal_comma) else {
    example = if format.has_decimal_comma { "1.234,50" } else { "1,234.50" }
    fail BadFigure { reason: "isn't an amount such as {example}, with two decimals at most." }
  }

  if amount.abs() > max_total { fail BadFigure { reason: "is over a trillion." } }

  // A calendar layout may be padded with zeros from before the accidents happened.
  if age < 1 and amount == 0 { return }
  if age < 1 {
    fail BadFigure { reason: "would have been paid before its accident year." }
  }

  paid_in = year + age - 1
  if paid_in > format.this_year {
    fail BadFigure {
      reason: "falls in {paid_in}, which is still to come. Leave future cells blank.",
    }
  }

  cell = Cell { year, age: Age.of(age) else fail BadFigure { reason: "is too long after {year}." } }
  opening = match (format.figures, cell.previous()) {
    // Once one year's payments are missing, so is every total after them.
    (:yearly, some(previous)) => history.at(previous) else return
    else => 0
  }

  total = Cents.of(opening + amount)
    else fail BadFigure { reason: "makes the running total less than zero." }
  if total > max_total {
    fail BadFigure { reason: "takes the running total over a trillion." }
  }

  history.totals[cell] = total
}

// Running totals, in columns that are parted by bars. A tab can't be typed in a field, and spaces
// wouldn't keep the place of a figure that's deleted.
pub fn write_history(history: History) -> Text {
  var last_ages = copy history.marked_to
  for cell, _ in history.totals {
    last_ages[cell.year] = max(cell.age, last_ages.get(cell.year) else cell.age)
  }

  width = history.totals.map((_, total) => plain_amount(total).size).max() else 0
  rows = last_ages.keys().sorted().map(year => {
    totals = List.filled_by(last_ages[year], column => {
      total = history.at(Cell { year, age: column + 1 })
      (total.map(cents => plain_amount(cents)) else "?").pad_start(width)
    })

    "{year} | {totals.join(" | ")}"
  })

  rows.join("\n")
}
