import ./helpers { cell, class, pool, studied }
import ./ledger { postings_of }

type Place = Int where 0 <= it <= 5

const places = [(2024, 1), (2024, 2), (2024, 3), (2025, 1), (2025, 2), (2026, 1)]

// Vans keeps the book's years and ages the same, whatever Taxis loses.
test "erasing figures never changes what's been paid, unless that's marked" (erased: List<Place>) {
  rows: List<List<Int?>> = [[10, 20, 25], [30, 50], [40]]
  :class(whole) = class(2, "Taxis", 2024, rows) else panic("it's a class")
  var taxis = copy whole
  for place in erased {
    taxis.history.totals.swap_remove(cell(places[place].0, places[place].1))
  }

  study = studied(pool(0, "Book", [class(1, "Vans", 2024, rows), :class(taxis)]))

  [heading, _, row] = csv.rows(csv_of(postings_of(study), study.method.frame, _ => ""), ',')
    else panic("there are two classes")
  paid = row[heading.find("Paid") else panic("it has that column")]
  is_marked = heading.find("Years missing from Paid") is some(at) and row[at] != "0"
  expect is_marked == (paid != "115")
}
