import ./helpers { class, pool, triangle }

fn nested() -> Node {
  pool(0, "Book", [
    pool(1, "Motor", [
      class(2, "Vans", 2025, [[100, 150], [120]]),
      class(3, "Taxis", 2025, [[10, 30], [20]]),
    ]),
    pool(4, "Empty", []),
    class(5, "Boats", 2025, [[1, 2], [4]]),
  ])
}

test "a pool's history takes in every level, and an empty pool doesn't blank it" {
  expect nested().classes().map(it => it.name) == ["Vans", "Taxis", "Boats"]
  expect nested().history() == triangle(2025, [[111, 182], [144]])
}

test "a year is hidden at every level" {
  expect nested().before(2026).history() == triangle(2025, [[111]])
}
