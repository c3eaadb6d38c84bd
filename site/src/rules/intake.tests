import ./helpers { outline_of, paste_into }
import ./rows { Unreadable }

test "every class needs a name of its own" {
  var book = Book()
  expect paste_into(edit book, "2025,1") fails Refused { reason: "Give the class a name." }
  expect paste_into(edit book, "A > Vans\n2025,1\nB > vans\n2025,2") fails Refused { .. }
}

test "a name that's typed with its pool means what it would on a name line" {
  var book = Book()
  paste_into(edit book, "Motor > Vans\n2025,1")
  paste_into(edit book, "2025,1,2", name: "Motor > Vans")
  expect outline_of(book) == ["1 Whole book", "2 Motor", "3 Vans"]
}

test "a name with two numbers is refused between spaces, but there are ways round that" {
  var book = Book()
  expect paste_into(edit book, "Fleet 1 to 5\n2025 1") fails Unreadable { line: 1, .. }
  paste_into(edit book, "Whole book > Fleet 1 to 5\n2025 1")
  paste_into(edit book, "2025 2", name: "Fleet 6 to 9")
  paste_into(edit book, "Fleet 10 to 20\n2025,3")
  expect outline_of(book)
    == ["1 Whole book", "2 Fleet 1 to 5", "2 Fleet 6 to 9", "2 Fleet 10 to 20"]
}
