import ./example { example_book }
import ./helpers { cell, class, pool, studied }
import ./names { class_named }
import ./trial { Guess }

fn line(miss: Int) -> Line {
  guess = Guess { cell: cell(2025, 2), predicted: 1000 + miss, actual: 1000 }
  Line { class: 1, basis: 1, unpaid: [], guesses: [guess], miss }
}

fn fit(alone: Int, pooled: Int) -> Fit { fit_of(line(alone), line(pooled)) }

test fit {
  100, 90   => :helped
  100, 100  => :neutral
  1, 150    => :neutral
  300, 590  => :neutral
  300, 601  => :poor
  100, 310  => :poor
  700, 600  => :erratic
  501, 501  => :erratic
  700, 500  => :helped
  500, 700  => :neutral
  700, 1500 => :poor
}

test "the example's misfiled class is found, and so is where it belongs" {
  book = example_book
  study = studied(book.top())
  reports = reports_of(study)
  expect reports.values().filter(it => it.verdict == :of_pool(:pool)).map(it => it.name)
    == ["Motor", "Liability"]
  expect reports.values().filter(it => it.verdict == :of_class(:poor)).map(it => it.name)
    == ["Landlords", "Cargo", "Yachts"]
  landlords = class_named(book, "Landlords") else panic("it's in the example")
  expect better_home(options_for(landlords, study, reports))?.name == "Liability"
}

test "a report knows the highest pool that takes it in" {
  inner = pool(2, "Inner", [class(3, "Vans", 2025, [[1, 2], [1]])], choice: :pool)
  reports = reports_of(studied(pool(0, "Book", [
    pool(1, "Outer", [inner], choice: :pool),
    pool(4, "Empty", []),
  ])))
  expect reports.values().map(it => it.taken_by) == [none, none, some(1), some(1), none]
  expect reports[4].verdict == :of_pool(:trivial) and reports[4].difference() is none
}
