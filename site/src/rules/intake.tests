import ./branch { miss_of, unpaid_of }
import ./helpers { arrivals_in, paste_into, studied, triangle, with_marks }

fn outline_of(book: Book) -> List<Text> { book.entries().map(it => "{it.level} {it.node.name()}") }

test "a path makes its pools, or finds those that are there" {
  var book = Book()
  paste_into(
    edit book,
    "2025,1\nMotor > Hire > Taxis\n2025,2\nmotor > Vans\n2025,3",
    name: " Boats ",
  )
  expect outline_of(book) == ["1 Whole book", "2 Boats", "2 Motor", "3 Hire", "4 Taxis", "3 Vans"]
}

test "a class that's pasted again is replaced where it stands" {
  var book = Book()
  paste_into(edit book, "Motor > Vans\n2025,1")
  paste_into(edit book, "Other > VANS\n2025,1,2")
  expect outline_of(book) == ["1 Whole book", "2 Motor", "3 Vans"]
  expect book.top().history() == triangle(2025, [[1, 2]])
}

test "of two pools with one name, a path means the first, though either can be chosen" {
  var book = Book()
  _ = book.add_pool(root_id, "Motor")
  second = book.add_pool(root_id, "MOTOR")
  arrivals = arrivals_in("MOTOR > Vans\n2025,1\nTaxis\n2025,2")
  expect paths_after(arrivals, book, second) == [["Motor", "Vans"], ["MOTOR", "Taxis"]]
}

test "every class needs a name of its own" {
  var book = Book()
  expect paste_into(edit book, "2025,1") fails BadName { reason: "Give the class a name." }
  expect paste_into(edit book, "A > Vans\n2025,1\nB > vans\n2025,2") fails BadName { .. }
  paste_into(edit book, "Vans\n2025,1\nTaxis\n2025,2")
  expect name_problem(book, 2, "vans") == "There's already a class called Vans."
  expect name_problem(book, 1, "VANS") is none and name_problem(book, 0, "Vans") is none
  expect name_problem(book, 0, " ") == "Give it a name."
}

test "likely slips are pointed out" {
  vans = Class { id: 1, name: "Vans", history: triangle(2024, [[0, 5, 4], [3, 8]]) }
  expect doubts(vans.history, []) == []
  expect doubts(vans.history, [("Vans", vans.history)])[0]
    .starts_with("Vans has the very same figures")
  expect doubts(with_marks(vans.history, [(2025, 3)]), [("Vans", vans.history)])[0]
    .starts_with("Vans has the very same figures")
  expect doubts(triangle(2024, [[5, 6, 7], [3, 8, 0]]), [])[0].starts_with("A running total drops")
  expect doubts(triangle(2024, [[9, 4, 2], [3, 8]]), [])[0].starts_with("Most of these totals fall")
}

// The expected figures were worked out separately, in Python and without rounding.
test "the example agrees with another program, to within a few hundredths" {
  study = studied(example_book().top())
  (plan, unpaid, miss) = each(
    (branch.Plan.separate, 40970_78, 2347_42),
    (branch.Plan.pooled, 38451_44, 9418_30),
    (branch.Plan.suggested, 41059_69, 2017_12),
  )
  expect (unpaid_of(study.estimate(plan)).amount - unpaid).abs() <= 10
  expect (miss_of(study.estimate(plan)) - miss).abs() <= 10
}

test "a name that's typed with its pool means what it would on a name line" {
  var book = Book()
  paste_into(edit book, "Motor > Vans\n2025,1")
  paste_into(edit book, "2025,1,2", name: "Motor > Vans")
  expect outline_of(book) == ["1 Whole book", "2 Motor", "3 Vans"]
}

table NamePiece | text: Str {
  motor         | "Motor"
  vans          | "vans"
  arrow         | ">"
  chevron       | "›"
  top           | "Whole book"
  space         | " "
}

type NamePieces = List<NamePiece> where it.size <= 5

test "however a class got its name, pasting that name replaces it" (
  pieces: NamePieces,
  is_renamed: Bool,
) {
  name = pieces.map(it => it.text).join("")
  var book = Book()
  if is_renamed {
    paste_into(edit book, "Boats\n2025\t1")
    if name_problem(book, 1, name) is not none { return }
    book.rename(1, unicode.trim(name))
  } else {
    paste_into(edit book, "2025\t1", name: name) catch _ { return }
  }

  paste_into(edit book, "{name}\n2025\t1\t2")
  expect book.top().classes().map(it => it.history) == [triangle(2025, [[1, 2]])]
}

test "names that look the same on the page are one class" {
  spellings = ["Private cars", "Private  cars", "Private\u{a0}cars", "Private \u{202f}cars"]
  var book = Book()
  paste_into(edit book, "{each(spellings)}\n2025\t1")
  paste_into(edit book, "{each(spellings)}\n2025{each("\t", " ")}2")
  expect book.top().classes().map(it => it.history) == [triangle(2025, [[2]])]
}

test "a top that's been renamed goes by either name, unless a pool in it has the new one" {
  var book = Book()
  book.rename(root_id, "Acme")
  paste_into(edit book, "Acme > Motor > Vans\n2025,1\nWhole book > Motor > Taxis\n2025,2")
  _ = book.add_pool(root_id, "Acme")
  paste_into(edit book, "Acme > Boats\n2025,3")
  expect outline_of(book) == ["1 Acme", "2 Motor", "3 Vans", "3 Taxis", "2 Acme", "3 Boats"]
}

test "a name with two numbers is refused between spaces, but there are ways round that" {
  var book = Book()
  expect paste_into(edit book, "Fleet 1 to 5\n2025 1") fails paste.Unreadable { line: 1, .. }
  paste_into(edit book, "Whole book > Fleet 1 to 5\n2025 1")
  paste_into(edit book, "2025 2", name: "Fleet 6 to 9")
  paste_into(edit book, "Fleet 10 to 20\n2025,3")
  expect outline_of(book)
    == ["1 Whole book", "2 Fleet 1 to 5", "2 Fleet 6 to 9", "2 Fleet 10 to 20"]
}
