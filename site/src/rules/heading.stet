// The optional row of headings above a pasted history, which says what its columns are.

// Columns follow the claims' age, or else the calendar from the year that's given.
pub type Layout = by_age | by_calendar(first: Int)

pub data Heading { layout: Layout, columns: Int }

// The age in a column, counted from 0, for the claims of one accident year.
pub fn Layout.age(self, column: Int, accident_year: Int) -> Int {
  match self {
    :by_age => column + 1
    :by_calendar(first) => first + column - accident_year + 1
  }
}

// Accepts years from 0 or 1, months such as 12, 24, 36, and calendar years. Anything else, such as
// quarters, would make "the latest year" mean something different, so it gives none.
pub fn read_heading(cells: [Text]) -> Heading? {
  is_under_a_year = cells.any(names_part_of_year)

  // The corner usually holds words such as "Accident year", but it may have been left off.
  heading_of(cells, is_under_a_year) else heading_of(cells[1..], is_under_a_year)
}

// How many of a row's words are its corner, such as "Accident year ($000)". They're those before
// the first number.
pub fn corner_size(words: [Text]) -> Int {
  max(words.find_where(word => has_digit(word) and not is_in_thousands(word)) else 1, 1)
}

pub fn has_digit(word: Str) -> Bool { word.bytes.any(c => c.is_digit()) }

// The words that mean something in a heading, in the singular.
// - `of_age` words only go with an age, as in "Dev 1", "1st" or "CY 2024".
// - `month` is one of those too, but months have to go up by twelve.
// - A `part_of_year` is any other span that's under a year.
// - The `short_` ones only name such a span beside a number, as in "Q1", since a corner may well
//   say "£m".
type Word = of_age | month | short_month | part_of_year | short_part_of_year | other

table kind_of(word: Str) -> Word {
  "age" or "dev" or "development" or "lag" or "paid" => :of_age
  "year" or "yr" or "y" or "cy" or "ytd" => :of_age
  "st" or "nd" or "rd" or "th"           => :of_age
  "month" or "mth"                       => :month
  "mo" or "m"                            => :short_month
  "half" or "quarter" or "qtr" or "week" => :part_of_year
  "h" or "hy" or "q" or "w" or "wk"      => :short_part_of_year
  else                                   => :other
}

// A short word only counts in the singular.
fn names_part_of_year(cell: Str) -> Bool {
  words = words_in(cell)
  has_long_word = words.any(word => kind_of(singular(word)) is :month | :part_of_year)
  has_short_word = words.any(word => kind_of(word) is :short_month | :short_part_of_year)
  has_long_word or (has_short_word and number_in(cell) is not none)
}

// What a heading says besides its age, such as the "premium" of "Premium 1". The words that go with
// an age may be in some headings and not in others, as in "Dev 1, 2, 3".
fn subject_of(cell: Str) -> List<Text> {
  words = words_in(cell).map(word => Text(singular(word)))
  words.filter(word => kind_of(word) is not :of_age | :month | :short_month)
}

// An "s" by itself, as in "1990s", is only a plural's ending.
fn words_in(cell: Str) -> List<Text> {
  lower = cell.lower_ascii()
  parts = lower.split_in(ascii_set_where(c => c is not 'a'..='z'))
  parts.filter(part => not singular(part).is_empty()).map(part => Text(part))
}

fn singular(word: Str) -> Str { word.trim_suffix("s") }

// `is_under_a_year` says that the numbers count something shorter, such as months.
fn heading_of(cells: [Text], is_under_a_year: Bool) -> Heading? {
  if cells.any(cell => subject_of(cell) != subject_of(cells[0])) { return none }
  numbers = cells.map(number_in)
  first = try try numbers.first()
  (layout, stride) = match first {
    0 | 1 if not is_under_a_year => (Layout.by_age, 1)
    3..=12 => (Layout.by_age, 12)
    1900..=2199 => (Layout.by_calendar(first), 1)
    else => return none
  }

  for column, number in numbers {
    if number != first + column * stride { return none }
  }

  Heading { layout, columns: numbers.size }
}

// The 12 in "12", "12m" or "Dev 12".
fn number_in(cell: Str) -> Int? {
  if is_in_thousands(cell) { none } else { digits_in(cell).parse_digits(10) }
}

// Its digits are units, as in "($000)", and so aren't age 0.
fn is_in_thousands(cell: Str) -> Bool { digits_in(cell).starts_with("000") }

fn digits_in(cell: Str) -> Str { cell.trim_chars(ascii_set_where(c => not c.is_digit())) }

fn read(text: Str) -> Heading? { read_heading(text.split(',').list().map(it => Text(it))) }

test read {
  "Year,1,2,3"         => Heading { layout: :by_age, columns: 3 }
  ",Dev 0,Dev 1"       => Heading { layout: :by_age, columns: 2 }
  "12m,24m,36m"        => Heading { layout: :by_age, columns: 3 }
  "Class 7,12,24"      => Heading { layout: :by_age, columns: 2 }
  "AY,2021,2022"       => Heading { layout: :by_calendar(2021), columns: 2 }
  "Year,3,6,9"         => none
  "Year,24,36"         => none
  "Year,1,2,4"         => none
  "Year,1,2,Total"     => none
  "Year,6,12,24"       => none
  "Year,Dev Q1,Dev Q2" => none
}
