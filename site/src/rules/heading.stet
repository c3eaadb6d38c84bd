// The optional row of headings above a pasted history, which says what its columns are.

// Columns follow the claims' age, or else the calendar from the year that's given.
pub type Layout = by_age | by_calendar(first: Int)

pub data Heading { layout: Layout, columns: Int }

// The age in a column, counted from 0, for the claims of one accident year.
pub fn Layout.age(self, column: Int, accident_year: Int) -> Int {
  match self {
    :by_age => column + 1
    :by_calendar(first) => first + column - accident_year + 1
  }
}

// Accepts years from 0 or 1, months such as 12, 24, 36, and calendar years. Anything else, such as
// quarters, would make "the latest year" mean something different, so it gives none.
pub fn read_heading(cells: [Text]) -> Heading? {
  is_under_a_year = cells.any(names_part_of_year)

  // The corner usually holds words such as "Accident year", but it may have been left off.
  heading_of(cells, is_under_a_year) else heading_of(cells[1..], is_under_a_year)
}

// How many of a row's words are its corner, such as "Accident year ($000)". They're those before
// the first number.
pub fn corner_size(words: [Text]) -> Int {
  max(words.find_where(word => has_digit(word) and not is_in_thousands(word)) else 1, 1)
}

pub fn has_digit(word: Str) -> Bool { word.bytes.any(c => c.is_digit()) }

const parts_of_year = ["half", "quarter", "qtr", "month", "mth", "week"]
const short_parts_of_year = ["h", "hy", "q", "m", "mo", "w", "wk"]

// A letter only counts beside a number, as in "Q1", since a corner may well say "£m".
fn names_part_of_year(cell: Str) -> Bool {
  words = words_in(cell)
  words.any(word => parts_of_year.has(word.trim_suffix("s")))
    or (number_in(cell) is not none and words.any(word => short_parts_of_year.has(word)))
}

fn words_in(cell: Str) -> List<Text> {
  cell.lower_ascii().split_in(ascii_set_where(c => c is not 'a'..='z')).map(it => Text(it))
}

// These may be in some headings and not in others, as in "Dev 1, 2, 3" or "1st, 2nd, 3rd".
const age_words = [
  "", "age", "dev", "development", "lag", "paid", "year", "yr", "y", "cy", "ytd",
  "month", "mth", "mo", "m", "st", "nd", "rd", "th",
]

// What a heading says besides its age, such as the "premium" of "Premium 1".
fn subject_of(cell: Str) -> List<Text> {
  words_in(cell).map(word => Text(word.trim_suffix("s"))).filter(word => not age_words.has(word))
}

// `is_under_a_year` says that the numbers count something shorter, such as months.
fn heading_of(cells: [Text], is_under_a_year: Bool) -> Heading? {
  if cells.any(cell => subject_of(cell) != subject_of(cells[0])) { return none }
  numbers = cells.map(number_in)
  first = try try numbers.first()
  (layout, stride) = match first {
    0 | 1 if not is_under_a_year => (Layout.by_age, 1)
    3..=12 => (Layout.by_age, 12)
    1900..=2199 => (Layout.by_calendar(first), 1)
    else => return none
  }

  for column, number in numbers {
    if number != first + column * stride { return none }
  }

  Heading { layout, columns: numbers.size }
}

// The 12 in "12", "12m" or "Dev 12".
fn number_in(cell: Str) -> Int? {
  if is_in_thousands(cell) { none } else { digits_in(cell).parse_digits(10) }
}

// Its digits are units, as in "($000)", and so aren't age 0.
fn is_in_thousands(cell: Str) -> Bool { digits_in(cell).starts_with("000") }

fn digits_in(cell: Str) -> Str { cell.trim_chars(ascii_set_where(c => not c.is_digit())) }

fn read(text: Str) -> Heading? { read_heading(text.split(',').list().map(it => Text(it))) }

test read {
  "Year,1,2,3"         => Heading { layout: :by_age, columns: 3 }
  ",Dev 0,Dev 1"       => Heading { layout: :by_age, columns: 2 }
  "12m,24m,36m"        => Heading { layout: :by_age, columns: 3 }
  "Class 7,12,24"      => Heading { layout: :by_age, columns: 2 }
  "AY,2021,2022"       => Heading { layout: :by_calendar(2021), columns: 2 }
  "Year,3,6,9"         => none
  "Year,24,36"         => none
  "Year,1,2,4"         => none
  "Year,1,2,Total"     => none
  "Year,6,12,24"       => none
  "Year,Dev Q1,Dev Q2" => none
}
