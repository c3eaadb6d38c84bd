import ./book { root_id }
import ./helpers { arrivals_in, book_of, cell }
import ./judgment { Judgment }

fn warnings_for(text: Str, book: Book = Book()) -> List<Warning> {
  outcome_of(arrivals_in(text), book, root_id, 2027).landings.flat_map(it => it.warnings)
}

test "of two pools with one name, a path means the first, though either can be chosen" {
  var book = Book()
  _ = book.add_pool(root_id, "Motor")
  second = book.add_pool(root_id, "MOTOR")
  arrivals = arrivals_in("MOTOR > Vans\n2025,1\nTaxis\n2025,2")
  expect outcome_of(arrivals, book, second, 2027).landings.map(it => it.path)
    == ["Motor › Vans", "MOTOR › Taxis"]
}

test "likely slips are pointed out" {
  figures = "2024 0 5 4\n2025 3 8"
  vans = book_of("Vans\n{figures}")
  expect warnings_for("Taxis\n{figures}") == []
  expect warnings_for("Taxis\n{figures}", book: vans) == [:twin_of("Vans")]
  expect warnings_for("Taxis\n{figures} ?", book: vans) == [:twin_of("Vans")]
  expect warnings_for("Taxis\n2024 5 6 7\n2025 3 8 0") == [:drops_to_zero]
  expect warnings_for("Taxis\n2024 9 4 2\n2025 3 8") == [:mostly_falls]
}

test "a class with every kind of warning has them in a fixed order" {
  falling = "2024 9 4 2"
  var book =
    book_of("Motor > Vans\n2024 1 2\nOld\n{falling}\nHire > A\n2024 5 3 1\nHire > B\n2024 4 1 1")
  book.set_judgment(2, Judgment { left_out: [cell(2024, 2)] })
  book.rename(3, "Marine › Vans")
  expect warnings_for("Marine > Vans\n{falling}", book: book) == [
    :other_pools("Vans", "Motor", "Marine"),
    :mostly_falls,
    :twin_of("Marine › Vans"),
    :spelled_out("Marine › Vans"),
    :total_of("Hire"),
    :put_back(Ratio { cell: cell(2024, 2), from: 1_00, to: 2_00 }),
  ]
}
