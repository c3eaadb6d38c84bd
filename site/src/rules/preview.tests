import ./book { root_id }
import ./helpers { arrivals_in, triangle, with_marks }

test "of two pools with one name, a path means the first, though either can be chosen" {
  var book = Book()
  _ = book.add_pool(root_id, "Motor")
  second = book.add_pool(root_id, "MOTOR")
  arrivals = arrivals_in("MOTOR > Vans\n2025,1\nTaxis\n2025,2")
  expect paths_after(arrivals, book, second) == [["Motor", "Vans"], ["MOTOR", "Taxis"]]
}

test "likely slips are pointed out" {
  vans = Class { id: 1, name: "Vans", history: triangle(2024, [[0, 5, 4], [3, 8]]) }
  expect doubts(vans.history, []) == []
  expect doubts(vans.history, [("Vans", vans.history)])[0]
    .starts_with("Vans has the very same figures")
  expect doubts(with_marks(vans.history, [(2025, 3)]), [("Vans", vans.history)])[0]
    .starts_with("Vans has the very same figures")
  expect doubts(triangle(2024, [[5, 6, 7], [3, 8, 0]]), [])[0].starts_with("A running total drops")
  expect doubts(triangle(2024, [[9, 4, 2], [3, 8]]), [])[0].starts_with("Most of these totals fall")
}
