// Splitting pasted text into rows, and telling name lines, headings and figures apart.
import csv
import unicode
import ./heading { corner_size, has_digit }
import ./history { Year }
import ./path { arrows }

pub data Unreadable { line: Int, reason: Text }

// Blanks that end a row aren't among its cells.
pub type Row = name_line(Text) | headings(List<Text>) | figures(YearRow)

// An accident year, and the cells after it. If spaces part them, `spans` says where the year and
// each cell are on their line.
pub data YearRow { year: Year, cells: List<Text>, spans: List<Span> }

// The characters from `start` up to `end`.
pub data Span { start: Int, end: Int }

const gaps = ["", "-", "–", "—", "?", "na", "n/a", "#n/a", "nan", "null"]

pub fn is_gap(cell: Str) -> Bool { gaps.has(cell.lower_ascii()) }

// Goes by what follows the first accident year, since amounts and names may have commas in them.
pub fn separator_of(text: Str) -> csv.Separator {
  if text.lines().any(line => line.trim().has('\t')) { return '\t' }
  for line in text.lines() {
    bare = unicode.trim(line).replace("\"", "")
    if year_in(bare.first_bytes(4)) is none { continue }
    match bare[4..].trim().get(0) else continue {
      ',' => return ','
      ';' => return ';'
      '|' => return '|'
      '0'..='9' | '-' | '?' | '$' => return ' '
      else => continue
    }
  }

  ' '
}

fn year_in(cell: Str) -> Year? { Year.of(try cell.parse_digits(10)) }

// Each row that isn't blank, with the number of its line.
pub fn rows_of(text: Str, separator: csv.Separator) -> List<(Int, Row)> {
  var rows = List<(Int, Row)>()
  for index, written in text.lines() {
    line = index + 1
    var cells = cells_of(written, separator) catch error {
      fail Unreadable { line, reason: "It can't be split into cells, as {error.kind.message()}." }
    }

    while cells.last() is some("") { cells.pop() }
    if cells.is_empty() { continue }
    if separator == ' ' { cells = with_first_cell_joined(cells) }
    if is_whole_row(cells[0]) {
      reason = "Its figures aren't parted as the other rows' are, by {name_of(separator)}."
      fail Unreadable { line, reason }
    }

    rows.push((line, row_of(cells, if separator == ' ' { spans_in(written) } else { [] })))
  }

  rows
}

fn cells_of(line: Str, separator: csv.Separator) -> List<Text> {
  if separator == ' ' {
    return unicode.trim(line).words().list().map(word => Text(word))
  }

  csv.rows(line, separator).flatten().map(cell => Text(unicode.trim(cell)))
}

fn row_of(take cells: List<Text>, take spans: List<Span>) -> Row {
  if year_in(cells[0]) is some(year) {
    cells.remove(0)
    return :figures(YearRow { year, cells, spans })
  }

  if cells is [name] { :name_line(name) } else { :headings(cells) }
}

// Spaces also part the words within a first cell, which may be a whole name line or a corner.
fn with_first_cell_joined(words: [Text]) -> List<Text> {
  size = if are_a_name_line(words) { words.size } else { corner_size(words) }
  [words[..size].join(" ")] + words[size..]
}

// Headings have two numbers or more, and no arrow.
fn are_a_name_line(words: [Text]) -> Bool {
  year_in(words[0]) is none and (words.any(word => arrows.has(word)) or words.count(has_digit) < 2)
}

// A year and its figures, which some other separator has kept in one cell.
fn is_whole_row(cell: Str) -> Bool {
  spaced = cell.replace("\u{a0}", " ")
  parts = spaced.split_in(ascii_set(" \t,;|"))
  parts.size > 1 and year_in(parts[0]) is not none and parts[1..].all(is_like_figure)
}

// This takes in a mistyped figure, but not the "H1" of a name such as "2019 H1".
fn is_like_figure(part: Str) -> Bool {
  is_gap(part) or (has_digit(part) and part[0] is not 'a'..='z' | 'A'..='Z')
}

table name_of(separator: csv.Separator) -> Str {
  '\t' => "tabs"
  ','  => "commas"
  ';'  => "semicolons"
  '|'  => "bars"
  else => "spaces"
}

fn spans_in(line: Str) -> List<Span> {
  var spans = List<Span>()
  for at, character in line.char_list() {
    if character.is_space() { continue }
    if edit spans.last() is some(span) and span.end == at {
      span.end += 1
    } else {
      spans.push(Span { start: at, end: at + 1 })
    }
  }

  spans
}

// Refuses the row if one of `others` lies wholly above or below the space between two of its cells.
pub fn YearRow.check_aligned(self, line: Int, others: [Span]) {
  for at in 1..@spans.size {
    if others.any(it => @spans[at - 1].end < it.start and it.end < @spans[at].start) {
      reason = "It seems to have a blank, which spaces can't mark. Write ? for a missing figure."
      fail Unreadable { line, reason }
    }
  }
}
