import ./helpers { book_of, paste_into, triangle }

test "a new name can't be blank, or another class's" {
  book = book_of("Vans\n2025,1\nTaxis\n2025,2")
  expect name_problem(book, 2, "vans") == "There's already a class called Vans."
  expect name_problem(book, 1, "VANS") is none and name_problem(book, 0, "Vans") is none
  expect name_problem(book, 0, " ") == "Give it a name."
}

table NamePiece | text: Str {
  motor         | "Motor"
  vans          | "vans"
  arrow         | ">"
  chevron       | "›"
  top           | "Whole book"
  space         | " "
}

type NamePieces = List<NamePiece> where it.size <= 5

test "however a class got its name, pasting that name replaces it" (
  pieces: NamePieces,
  is_renamed: Bool,
) {
  name = pieces.map(it => it.text).join("")
  var book = Book()
  if is_renamed {
    paste_into(edit book, "Boats\n2025\t1")
    if name_problem(book, 1, name) is not none { return }
    book.rename(1, unicode.trim(name))
  } else {
    paste_into(edit book, "2025\t1", name: name) catch _ { return }
  }

  paste_into(edit book, "{name}\n2025\t1\t2")
  expect book.top().classes().map(it => it.history) == [triangle(2025, [[1, 2]])]
}

test "names that look the same on the page are one class" {
  spellings = ["Private cars", "Private  cars", "Private\u{a0}cars", "Private \u{202f}cars"]
  var book = Book()
  paste_into(edit book, "{each(spellings)}\n2025\t1")
  paste_into(edit book, "{each(spellings)}\n2025{each("\t", " ")}2")
  expect book.top().classes().map(it => it.history) == [triangle(2025, [[2]])]
}
