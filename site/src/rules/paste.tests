import ./helpers { cell, triangle, with_marks }

fn read(text: Str, figures: Figures = :running) -> List<History> {
  read_paste(text, figures, 2027).map(pasted => pasted.history)
}

fn refusal(text: Str, figures: Figures = :running) -> Text {
  _ = read(text, figures: figures) catch problem { return "{problem.line}: {problem.reason}" }
  "accepted"
}

test "the same history is read however it's laid out" {
  text = each(
    "2025\t1,000\t1,500\r\n2026\t1,200\t\r\n",
    "\u{feff}Accident year,12,24\n2025,\"1,000\",1500\n\n2026,1200,",
    "Jahr;1;2\n2025;1.000,00;1\u{202f}500\n2026;1200",
    "Accident year 0 1\n  2025  1,000  1,500\n  2026  1,200",
    "\t2025\t2026\n2026\t0\t1200\n2025\t1000\t1500",
    "2025 £1,000 £1,500\n2026 £1,200 NA",
  )
  marks: List<(Int, Int)> = if text.ends_with("NA") { [(2026, 2)] } else { [] }
  expect read(text) == [with_marks(triangle(2025, [[1000, 1500], [1200]]), marks)]
}

test "a blank or a dash is missing, and a zero is a zero" {
  expect read("2023,,5,-,9\n2024\n2025,0,n/a")
    == [with_marks(triangle(2023, [[none, 5, none, 9], [], [0]]), [(2025, 2)])]
}

test "yearly payments are added up, but only as far as the first gap" {
  history = read("2023,10,5,,7\n2024,10,-4,0", figures: :yearly)
  expect history == [with_marks(triangle(2023, [[10, 15], [10, 6, 6]]), [(2023, 4)])]
}

test "a mark may be dated after this year, and one before its accident year is only padding" {
  known = triangle(2025, [[5]])
  expect read("2025,5{",-".repeat(400)}") == [with_marks(known, [(2025, 300)])]
  expect read("Year,2025,2026\n2025,5\n2026,-\n2023\n2024,?") == [with_marks(known, [(2024, 2)])]
}

test "a line by itself names the class under it, and the pools that it's in" {
  pasted = read_paste("Motor > Vans 2\n2025 1 2\nSmall boats\nYear 1 2\n2025 3 4", :running, 2027)
  expect pasted.map(it => it.path) == [["Motor", "Vans 2"], ["Small boats"]]
  expect pasted.map(it => it.history) == [triangle(2025, [[1, 2]]), triangle(2025, [[3, 4]])]
}

test "what can't be read is refused, with its line" {
  expect refusal("2024,1,2\n\n2025,1O").starts_with("3: “1O” isn't an amount")
  expect refusal("2024,1,2\n2024,3").starts_with("2: 2024 is there twice.")
  expect refusal("2024,1,2\nTotal,1,2").starts_with("2: “Total” isn't an accident year.")
  expect refusal("Year,3,6,9\n2024,1,2").starts_with("1: Start it with an accident year.")
  expect refusal("Year,1,2\n2024,1,200,1,500") == "2: It has more figures than there are headings."
  expect refusal("2026,5,0,0").starts_with("1: “0” falls in 2028")
  expect refusal("Year,2024,2025\n2025,5,6")
    == "2: “5” would have been paid before its accident year."
  expect refusal("2024,5,-6", figures: :yearly) == "1: “-6” makes the running total less than zero."
  expect refusal("2024,1000000000001") == "1: “1000000000001” is over a trillion."
  expect refusal("Vans\nTaxis\n2024,1").starts_with("1: “Vans” has no figures under it.")
  expect refusal("Motor >\n2024,1") == "1: A name is missing beside “>”."
  expect refusal("2024,\"1").starts_with("1: It can't be split into cells")
}

type Offset = Int where 0 <= it <= 5

test "a history that's written out reads back the same" (
  figures: List<(Offset, Offset, u32)>,
  marks: List<(Offset, Offset)>,
) {
  var history = triangle(2010, [[1]])
  for (row, column, total) in figures { history.totals[cell(2010 + row, column + 1)] = total }
  for (row, beyond) in marks {
    history.marked_to[2010 + row] = (history.latest().get(2010 + row)?.0 else 0) + beyond + 1
  }

  expect read(write_history(history)) == [history]
}

table Gap   | mark: Str {
  blank     | ""
  dash      | "-"
  long_dash | "—"
  question  | "?"
  na        | "NA"
  excel     | "#N/A"
}

table Separator | mark: Str {
  tab           | "\t"
  comma         | ","
  semicolon     | ";"
  bar           | "|"
  space         | " "
}

type Typed = amount(u8) | zero | gap(Gap)

test "a gap is never read as a figure, and never moves the figures after it" (
  rows: [[Typed; 4]; 3],
  separator: Separator,
  figures: Figures,
) {
  var text = "2019{separator.mark}7"
  var wanted: List<List<Int?>> = [[7]], marks = List<(Int, Int)>()
  for row, cells in rows {
    text.add("\n{2020 + row}")
    var totals = List<Int?>()
    for typed in cells {
      (shown, amount): (Text, Int?) = match typed {
        :amount(units) => ("{units}", Int(units))
        :zero => ("0", 0)
        // Spaces can't show where a blank is.
        :gap(gap) => (if gap == :blank and separator == :space { "?" } else { gap.mark }, none)
      }

      text.add("{separator.mark}{shown}")
      opening: Int? = if figures == :yearly and totals.size > 0 {
        totals[totals.size - 1]
      } else {
        0
      }

      totals.push(
        if amount is some(paid) and opening is some(before) { before + paid } else { none }
      )
    }

    last = cells.find_last_where(it => it != :gap(:blank) or separator == :space)
    if last is some(column) and totals[column] is none { marks.push((2020 + row, column + 1)) }
    wanted.push(totals)
  }

  expect read(text, figures: figures) == [with_marks(triangle(2019, wanted), marks)]
}

test "a blank among figures that are lined up with spaces doesn't shift the rest" {
  expect refusal("2023  100       300  400\n2024  100  200  300")
    == "1: It seems to have a blank, which spaces can't mark. Write ? for a missing figure."
}

// The first year has every figure, so a reader could tell each one's age from its column.
test "figures that are lined up with spaces are never read at another age" (
  rows: [[u16?; 4]; 3],
  is_flush_left: Bool,
  has_symbol: Bool,
) {
  wanted: List<List<Int?>> = [[some(7), some(70), some(700), some(7000)]]
    + rows.map(row => row.map(total => total.map(it => Int(it))))
  var text = ""
  for at, row in wanted {
    cells = row.map(total => {
      shown = total.map(it => if has_symbol { "£{it}" } else { "{it}" }) else ""
      padding = " ".repeat(6 - shown.char_count())
      if is_flush_left { shown + padding } else { padding + shown }
    })

    text.add("{2019 + at} {cells.join(" ")}\n")
  }

  has_hole =
    rows.any(row => (row.find(none) else 4) < (row.find_last_where(it => it is not none) else 0))
  if has_hole {
    expect refusal(text).ends_with("Write ? for a missing figure.")
  } else {
    expect read(text) == [triangle(2019, wanted)]
  }
}

test "any figure that's deleted from a written history is missing, and no other moves" {
  var history = triangle(2022, [[11, 120, 1300, 1400], [21, none, 2300], [31, 320], [41]])
  (place, total) = history.totals.map((at, cents) => (copy at, Int(cents)))[each(0..9)]
  edited = write_history(history).replace(" {total / 100}", " ")
  history.totals.swap_remove(place)

  // That leaves the ? at the end of its row.
  if place == cell(2023, 3) { history.marked_to[2023] = 2 }
  expect read(edited) == [history]
}

test "columns that aren't years of age aren't read as if they were" {
  expect refusal("Year,Premium,12,24,36\n2025,5200,100,250\n2026,5400,200")
    .starts_with("1: Start it with an accident year.")
  expect refusal("Year,Q1,Q2,Q3\n2024,10,20,30").starts_with("1: Start it with an accident year.")
  expect refusal("Vans\nYear,2025,2026\n2025,1,2\n2026,,3\nTaxis\n2025,4,5\n2026,,6")
    == "5: The class above has calendar years as headings, so this one needs its own headings too."
}

// `first` and `stride` number the columns. Each one covers `months`, or a calendar year if
// that's 0.
table Columns    | corner: Str           | prefix: Str | suffix: Str | first: Int | stride: Int | months: Int {
  ages           | "Accident year"       | ""          | ""          | 1          | 1           | 12
  from_zero      | "£m"                  | "Dev"       | ""          | 0          | 1           | 12
  in_months      | "Months"              | ""          | "m"         | 12         | 12          | 12
  calendar       | "AY"                  | "CY"        | ""          | 2019       | 1           | 0
  halves         | "Year"                | "H"         | ""          | 1          | 1           | 6
  quarters       | "Year"                | "Q"         | ""          | 1          | 1           | 3
  named_quarters | "Development quarter" | ""          | ""          | 1          | 1           | 3
  months_apart   | "Year"                | ""          | "m"         | 1          | 1           | 1
  half_years     | "Year"                | ""          | ""          | 6          | 6           | 6
}

// What a column ahead of the payments might be headed.
table Extra | heading: Str {
  premium   | "Premium"
  half_year | "6"
  blank     | ""
}

test "a figure is read at the age that its heading gives, or else the paste is refused" {
  (columns, separator) = (each(Columns.all), each(Separator.all))
  extra = each([none] + Extra.all.map(it => some(it)))
  is_heading_repeated = each(true, false)

  // Between spaces, an extra heading with no number can't be told from the words in the corner.
  if separator == :space and extra is some(:premium | :blank) { return }

  numbers = List.filled_by(5, at => columns.first + at * columns.stride)
  heading = [Text(columns.corner)]
    + [extra].filter_map(it => it.map(found => Text(found.heading)))
    + numbers.map(number => "{columns.prefix}{number}{columns.suffix}")
  lead = if extra is none { "" } else { ",999" }
  padding = if columns == :calendar { ",0" } else { "" }
  rows = "2019{lead},10,20\n2020{lead}{padding},30\n".replace(",", separator.mark)
  top = heading.join(separator.mark) + "\n"
  text = "Vans\n{top}{rows}Taxis\n{if is_heading_repeated { top } else { "" }}{rows}"

  is_yearly = columns.months == 12 or (columns == :calendar and is_heading_repeated)
  if is_yearly and extra is none {
    expect read(text) == List.filled(2, triangle(2019, [[10, 20], [30]]))
  } else {
    expect refusal(text) != "accepted"
  }
}

test "a row that's typed among pasted ones isn't taken for a class's name" {
  expect refusal("Vans\n2023\t410\t700\n2024 455 790\n2025\t470")
    == "3: Its figures aren't parted as the other rows' are, by tabs."
}

test "a name line may have a number in each of its parts" {
  expect read_paste("Region 1 > Class 2\n2025 1 2", :running, 2027).map(it => it.path)
    == [["Region 1", "Class 2"]]
}

test "a row that's parted differently from the rest is refused, wherever it is" {
  (usual, odd, place) = (each(Separator.all), each(Separator.all), each(0..3))
  figures = each(["455", "790"], ["£455", "?"], ["NA", "790"], ["45O", "790"])
  if odd == usual { return }
  var rows = [0, 1, 2].map(at => "{2020 + at}{usual.mark}{410 + at}")
  rows[place] = (["{2020 + place}"] + figures.map(it => Text(it))).join(odd.mark)
  expect refusal("Vans\n{rows.join("\n")}") != "accepted"
}

test "a name may start with a year" {
  name = each("2019 H1", "2019 - Fleet", "2019 3.5t vans")
  expect read_paste("{name}\n2025\t1", :running, 2027).map(it => it.path) == [[Text(name)]]
}

test "a name with numbers is a name, whatever parts the figures" {
  separator = each(Separator.all)
  path =
    each(["Zone 1", "Band 2"], ["Zone 1", "Vans 2 to 4"], ["Fleet 2020"], ["Fleet 1", "2020 Vans"])
  pasted = read_paste("{path.join(each(" > ", " › "))}\n2025{separator.mark}1", :running, 2027)
  expect pasted.map(it => it.path.join("/")) == [path.join("/")]
}

// What a column that isn't payments might be headed. # is the number that an age would have there.
const not_ages = [
  "Premium ($000)", "Premium (000s)", "Exposure '000", "£000", "'000s",
  "Premium #", "# premium", "Reserve (#)", "Prämie #",
]

test "a column of something else is refused at its heading, whatever number that has" {
  (columns, other) = (each(Columns.all.filter(it => it.months is 0 | 12)), each(not_ages))
  (separator, place) = (each(",", "\t", ";", "|"), each(0..3))
  headings = List.filled_by(3, at => {
    number = columns.first + at * columns.stride
    if at == place {
      other.replace("#", "{number}")
    } else {
      "{columns.prefix}{number}{columns.suffix}"
    }
  })

  text = "{columns.corner},{headings.join(",")}\n2019,10,20,30".replace(",", separator)
  expect refusal(text).starts_with("1: Start it with an accident year.")
}

test "units in the corner don't make room for another column" {
  (corner, separator) = (each("Accident year ($000)", "£000", "Paid '000s"), each(Separator.all))
  top = "{corner},1,2\n".replace(",", separator.mark)
  expect read(top + "2019,10,20".replace(",", separator.mark)) == [triangle(2019, [[10, 20]])]
  expect refusal(top + "2019,999,10,20".replace(",", separator.mark))
    == "2: It has more figures than there are headings."
}

test "ages needn't all be worded alike" {
  heading = each(
    "1 year,2 years",
    "1st,2nd",
    "Dev 1,2",
    "12 months,24",
    "1,2+",
    "00,01",
    "Jahr 1,JAHR 2",
    "1 an,2 ans",
    "CY 2019,2020 YTD",
  )
  expect read("Year,{heading}\n2019,10,20") == [triangle(2019, [[10, 20]])]
}
