import ./helpers { cell, class, pool, triangle }
import ./history { Age }
import ./path { paths_of }

fn small() -> Book {
  motor = pool(1, "Motor", [
    class(2, "Vans", 2025, [[1]]),
    pool(3, "Hire", [class(4, "Taxis", 2025, [[2]])]),
  ])
  Book { root: Pool { id: 0, name: "Book", children: [motor, class(5, "Boats", 2025, [[4]])] } }
}

fn shape(node: Node) -> Text {
  match node {
    :class(it) => it.name
    :pool(it) => "{it.name}({it.children.map(child => shape(child)).join(" ")})"
  }
}

test "a move takes a whole branch to its new place" {
  var book = small()
  expect book.move(5, 1, 2) and shape(book.top()) == "Book(Motor(Boats Vans Hire(Taxis)))"
  expect book.move(3, 0, none) and shape(book.top()) == "Book(Motor(Boats Vans) Hire(Taxis))"
}

test "nothing goes inside itself, or inside a class" {
  var book = small()
  expect not (book.move(1, 3, none) or book.move(1, 1, none) or book.move(0, 1, none))
  expect not (book.move(2, 5, none) or book.move(9, 0, none))
  expect book == small()
  expect book.destinations(1) == []
    and book.destinations(3) == [0]
    and book.destinations(5) == [1, 3]
}

test "removing a pool keeps its classes, and the top can't be removed" {
  var book = small()
  book.remove(1)
  expect shape(book.top()) == "Book(Vans Hire(Taxis) Boats)"
  book.remove(2)
  book.remove(root_id)
  expect shape(book.top()) == "Book(Hire(Taxis) Boats)"
}

test "new classes and pools get ids of their own" {
  var book = small()
  sea = book.add_pool(root_id, "Sea")
  _ = book.add_class(sea, "Ferries", triangle(2025, [[8]]))
  book.rename(sea, "Marine")
  book.rename(4, "Cabs")
  expect shape(book.top()) == "Book(Motor(Vans Hire(Cabs)) Boats Marine(Ferries))"
  expect book.problem() is none
}

test "a class is added with the pools on its way, which fill the gaps among the ids" {
  var book = small()
  book.remove(2)
  id = book.add_class(3, "Buses", triangle(2025, [[8]]), new_pools: ["Large", "Red"])
  expect paths_of(book)[id] == ["Motor", "Hire", "Large", "Red", "Buses"]
  expect book.entries().map(it => it.node.id()) == [0, 1, 3, 4, 2, 6, 7, 5]
  expect paths_of(book)[5] == ["Boats"] and not paths_of(book).has(9)
}

test "the deepest book that's allowed can be saved and read back" {
  var book = Book(), parent = root_id
  for _ in 2..max_levels { parent = book.add_pool(parent, "Pool") }
  _ = book.add_class(parent, "Vans", triangle(2025, [[1, 2]]))
  expect book.problem() is none
  expect json.try_decode<Book>(json.encode_deep(book)) == book
  _ = book.add_pool(book.add_pool(parent, "Pool"), "Too deep")
  expect book.problem() == "An outline can be 12 levels deep."
}

test "a book with an id in two places is damaged" {
  var book = small()
  book.root.children.push(class(2, "Vans", 2025, [[1]]))
  expect book.problem() == "The book is damaged."
}

test "a ratio is put back just when one of its totals changes or goes" {
  (first_year, stays_out) = each(
    ([some(10), some(20), some(31)], true),
    ([some(11), some(20), some(30)], false),
    ([some(10), some(21), some(30)], false),
    ([some(20), some(40), some(30)], false),
    ([none, some(20), some(30)], false),
    ([some(10), none, some(30)], false),
  )
  var book = small()
  book.set_history(2, triangle(2024, [[10, 20, 30], [5, 6]]))
  book.set_judgment(2, Judgment { left_out: [cell(2024, 2), cell(2025, 2)] })
  book.set_history(2, triangle(2024, [first_year, [5, 6, 7]]))
  left_out = book.top().classes()[0].judgment.left_out
  expect left_out.has(cell(2024, 2)) == stays_out and left_out.has(cell(2025, 2))
  expect book.problem() is none
}

test "a book with a factor for the step to age 1 is damaged" {
  var book = small()
  book.root.judgment.set_factor(1, 2_0000)
  expect book.problem() == "The book is damaged."
}

test "a book that leaves out a ratio which isn't there is damaged" {
  var book = small()
  book.set_judgment(each(0, 1, 2), Judgment { left_out: [cell(2025, 2)] })
  expect book.problem() == "The book is damaged."
}

test "a book with a pool that has the switch on is damaged" {
  (id, is_damaged) = each((0, true), (1, true), (2, false))
  var book = small()
  book.set_judgment(Id(id), Judgment { leaves_out_extremes: true })
  expect (book.problem() == "The book is damaged.") == is_damaged
}

test "an ungrouped pool hands its tail to each child that has none, and drops its factors" {
  (motor, vans) = (Tail { factor: 1_0500, age: 7 }, Tail { factor: 1_0000, age: 2 })
  var book = small()
  book.set_judgment(1, Judgment { factors: Map.of([2], age => (Age(age), 3_0000)), tail: motor })
  book.set_judgment(2, Judgment { tail: vans })
  book.remove(1)
  expect book.entries().map(it => it.node.judgment().tail)
    == [none, some(vans), some(motor), none, none]
  expect book.entries().all(it => it.node.judgment().factors.is_empty())
}
