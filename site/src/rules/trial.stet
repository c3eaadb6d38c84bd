// A trial hides a calendar year's payments, and all later ones, and predicts them from the rest.
import ./growth { Pattern, patterns_of }
import ./history { Cell, History, max_total }
import ./outline { Id, Node }

// The fields are private, so the growth in a Trial can only have come from `Trial.new`.
pub type Trial { pub readonly year: Int, patterns: Map<Id, Pattern> }

pub fn Trial.new(root: Node, year: Int) -> Trial {
  Trial { year, patterns: patterns_of(root.before(year)) }
}

// What a class would pay during a hidden cell, if it grew as the class or pool `basis` had.
pub fn Trial.predict(self, basis: Id, history: History, cell: Cell) -> Int? {
  if cell.paid_in() != @year { return none }
  opening = try history.at(try cell.previous())
  step = try (try @patterns.get(basis)).steps.get(cell.age)
  closing = (F64(opening) * step.factor()).round().to_int_clamped(0, max_total)
  closing - opening
}

// A prediction of one accident year's payments during the hidden year, beside what was paid.
pub data Guess { cell: Cell, predicted: Int, actual: Int }

pub fn Guess.miss(self) -> Int { (@predicted - @actual).abs() }

pub fn Trial.guesses(self, basis: Id, history: History) -> List<Guess> {
  claim every guess in result { @predict(basis, history, guess.cell) == guess.predicted }

  // A payment that nobody knows isn't scored, so it can't pass for a year when nothing was paid.
  claim every guess in result { history.paid_during(guess.cell) == guess.actual }

  var guesses = List<Guess>()
  for cell, _ in history.totals {
    predicted = @predict(basis, history, cell) else continue
    actual = history.paid_during(cell) else continue
    guesses.push(Guess { cell, predicted, actual })
  }

  guesses
}

// Change, add or remove any hidden figures, in any classes, and no prediction moves.
pub proof fn hidden_payments_are_unused(
  a: Node,
  b: Node,
  year: Int,
  basis: Id,
  in_a: History,
  in_b: History,
  cell: Cell,
) {
  require have_same_past(a, b, year)
  require every earlier: Cell {
    earlier.paid_in() >= year or in_a.at(earlier) == in_b.at(earlier)
  }

  claim Trial(a, year).predict(basis, in_a, cell) == Trial(b, year).predict(basis, in_b, cell)

  same_once_hidden(a, b, year)
}

// The two outlines differ only in figures from `year` on.
spec fn have_same_past(a: Node, b: Node, year: Int) -> Bool {
  match (a, b) {
    (:class(x), :class(y)) => x.id == y.id
      and x.name == y.name
      and identical(
        x.history.totals.entry_list().filter(entry => entry.key.paid_in() < year),
        y.history.totals.entry_list().filter(entry => entry.key.paid_in() < year),
      )
    (:pool(x), :pool(y)) => x.id == y.id
      and x.name == y.name
      and x.choice == y.choice
      and x.children.size == y.children.size
      and every i in 0..x.children.size { have_same_past(x.children[i], y.children[i], year) }
    else => false
  }
}

proof fn same_once_hidden(a: Node, b: Node, year: Int) {
  require have_same_past(a, b, year)
  claim identical(a.before(year), b.before(year))

  maps_go_by_entries()
  if a is :pool(x) and b is :pool(y) {
    prove every i in 0..x.children.size {
      identical(x.children[i].before(year), y.children[i].before(year))
    } by {
      same_once_hidden(x.children[i], y.children[i], year)
    }
  }
}
