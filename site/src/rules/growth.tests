import ./factor { Factor }
import ./helpers { cell, class, judged, pool }
import ./judgment { Judgment }

fn step(from: Int, to: Int, source: Source = :own) -> Step {
  Step { rate: :measured(Sums { from: Cents(from * 100), to: Cents(to * 100), source }) }
}

fn borrowed(lent: Step, lender: Str) -> Step { Step { ..lent, lender } }

fn steps_of(root: Node, id: Id) -> List<Step?> {
  pattern = patterns_of(root)[id]
  [pattern.steps.get(2), pattern.steps.get(3)]
}

fn vans() -> Node { class(1, "Vans", 2024, [[100, 150, 165], [300, 350], [130]]) }

test "growth is weighted by each year's size" {
  expect steps_of(vans(), 1) == [step(400, 500), step(150, 165)]
  pattern = patterns_of(vans())[1]
  expect pattern.growth(1, 3) == 1.375 and pattern.growth(3, 3) == 1.0
  expect pattern.growth(2, 4) is none
}

test "a year with a gap is left out of both sides of a step" {
  gappy = class(1, "Vans", 2023, [[100, none, 165], [300, 350, 385], [none, 90], [20]])
  expect steps_of(gappy, 1) == [step(300, 350), step(350, 385)]
}

test "a pool's growth comes from the years that all its classes have" {
  book = pool(0, "Book", [vans(), class(2, "Taxis", 2025, [[10, 40], [20]])])
  expect steps_of(book, 0) == [step(310, 390), step(150, 165, :members)]
}

test "a class borrows the steps that it can't measure, from the nearest pool that can" {
  young = class(2, "Taxis", 2024, [[0, 0, 0], [10, 40], [20]])
  boats = class(3, "Boats", 2024, [[5, 10, 40], [5, 10], [5]])
  near = pool(0, "Book", [pool(4, "Motor", [vans(), young]), boats])
  expect steps_of(near, 2) == [step(10, 40), borrowed(step(150, 165), "Motor")]
  far = pool(0, "Book", [pool(4, "New", [young]), boats])
  expect steps_of(far, 2) == [step(10, 40), borrowed(step(10, 40), "Book")]
  expect steps_of(young, 2) == [step(10, 40), none]
}

fn leaving_out(node: Node, year: Int, age: Int) -> Node {
  judged(node, Judgment { left_out: [cell(year, age)] })
}

test "a ratio that's left out takes only its own two totals out of only its own step" {
  taxis = class(2, "Taxis", 2024, [[10, 90, 99], [10, 40], [20]])
  book = pool(0, "Book", [vans(), leaving_out(taxis, 2024, 2)])
  expect steps_of(book, 2) == [step(10, 40), step(90, 99)]
  expect steps_of(book, 0) == [step(410, 540), step(240, 264)]
}

test "a ratio from zero counts until it's left out" {
  late = class(1, "Late", 2024, [[0, 90, 90], [10, 40], [20]])
  expect steps_of(late, 1)[0] == step(10, 130)
  expect steps_of(leaving_out(late, 2024, 2), 1)[0] == step(10, 40)
}

test "a step with nothing left is measured on the classes, or borrowed" {
  taxis = leaving_out(class(2, "Taxis", 2025, [[10, 40], [20]]), 2025, 2)
  book = pool(0, "Book", [leaving_out(vans(), 2025, 2), taxis])
  expect steps_of(book, 0)[0] == step(100, 150, :members)
  expect steps_of(book, 2)[0] == borrowed(step(100, 150, :members), "Book")
}

test "a switch's picks are left out of its class and every pool above, and other classes' aren't" {
  boats = class(1, "Boats", 2022, [[10, 20], [10, 90], [20, 30], [10, 30], [10]])
  taxis = class(2, "Taxis", 2022, [[10, 11], [10, 12], [10, 13], [10, 14], [10]])
  motor = pool(3, "Motor", [judged(boats, Judgment { leaves_out_extremes: true }), taxis])
  book = pool(0, "Book", [motor])
  expect steps_of(book, 1)[0] == step(20, 50) and steps_of(book, 2)[0] == step(40, 50)
  expect steps_of(book, each(0, 3))[0] == step(60, 100)
}

test "a pool whose only shared ratios are picked is measured on what its classes keep" {
  boats = class(1, "Boats", 2022, [[10, 20], [10, 90], [20, 30], [10, 30]])
  taxis = leaving_out(class(2, "Taxis", 2023, [[10, 12]]), 2023, 2)
  book = pool(0, "Book", [judged(boats, Judgment { leaves_out_extremes: true }), taxis])
  expect steps_of(book, 0)[0] == step(20, 50, :members)
}

fn choosing(node: Node, age: Age, factor: Factor) -> Node {
  var judgment = Judgment {}
  judgment.set_factor(age, factor)
  judged(node, judgment)
}

test "a chosen factor is what its row lends, and changes nothing above or in a class that measures" {
  young = class(2, "Taxis", 2025, [[10, 40], [20]])
  motor = pool(3, "Motor", [vans(), young])
  (raw, book) = (pool(0, "Book", [motor]), pool(0, "Book", [choosing(motor, 3, 1_2500)]))
  chosen = Step { rate: :chosen(1_2500, 3) }
  expect steps_of(book, 3) == [step(310, 390), chosen]
  expect patterns_of(book)[3].underlying[3] == step(150, 165, :members)
  expect steps_of(book, 2)[1] == borrowed(chosen, "Motor")
  expect steps_of(book, 0) == steps_of(raw, 0) and steps_of(book, 1) == steps_of(raw, 1)
}

test "a factor can be chosen for a step that nothing measures" {
  pattern = patterns_of(choosing(class(1, "Boats", 2026, [[100]]), 2, 2_5000))[1]
  expect pattern.growth(1, 2) == 2.5 and pattern.underlying.is_empty()
}
