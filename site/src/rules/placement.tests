import ./helpers { outline_of, paste_into, triangle }

test "a path makes its pools, or finds those that are there" {
  var book = Book()
  paste_into(
    edit book,
    "2025,1\nMotor > Hire > Taxis\n2025,2\nmotor > Vans\n2025,3",
    name: " Boats ",
  )
  expect outline_of(book) == ["1 Whole book", "2 Boats", "2 Motor", "3 Hire", "4 Taxis", "3 Vans"]
}

test "a class that's pasted again is replaced where it stands" {
  var book = Book()
  paste_into(edit book, "Motor > Vans\n2025,1")
  paste_into(edit book, "Other > VANS\n2025,1,2")
  expect outline_of(book) == ["1 Whole book", "2 Motor", "3 Vans"]
  expect book.top().history() == triangle(2025, [[1, 2]])
}

test "a top that's been renamed goes by either name, unless a pool in it has the new one" {
  var book = Book()
  book.rename(root_id, "Acme")
  paste_into(edit book, "Acme > Motor > Vans\n2025,1\nWhole book > Motor > Taxis\n2025,2")
  _ = book.add_pool(root_id, "Acme")
  paste_into(edit book, "Acme > Boats\n2025,3")
  expect outline_of(book) == ["1 Acme", "2 Motor", "3 Vans", "3 Taxis", "2 Acme", "3 Boats"]
}
