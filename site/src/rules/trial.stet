// A trial hides a calendar year's payments, and all later ones, and predicts them from the rest.
import ./growth { Pattern, Step, can_measure, factor_of, patterns_of }
import ./history { Age, Cell, History, max_total, opening_of }
import ./outline { Class, Id, Node, all_ids, are_cut_at, classes_in }

part proofs/trial

// The fields are private, so the growth in a Trial can only have come from `Trial.new`.
pub type Trial { pub readonly year: Int, patterns: Map<Id, Pattern> }

pub fn Trial.new(root: Node, year: Int) -> Trial {
  claim result.year == year and identical(result.patterns, patterns_of(root.before(year)))
  claim tests_alike(result, root)

  past = root.before(year)
  prove every age: Age { can_measure(past, age) == was_measurable(root, age, year) } by {
    measured_before(past, root, age, year)
  }

  Trial { year, patterns: patterns_of(past) }
}

// Every class and pool has growth to predict by at the same ages.
pub spec fn tests_alike(trial: Trial, root: Node) -> Bool {
  every basis in all_ids(root) {
    every age: Age {
      (step_for(trial, basis, age) is not none) == was_measurable(root, age, trial.year)
    }
  }
}

// Before `year`, some class had a total at this age, and one above zero just before it, and that
// ratio isn't left out by hand.
pub spec fn was_measurable(root: Node, age: Age, year: Int) -> Bool {
  any class in classes_in(root) { showed_growth(class, age, year) }
}

spec fn showed_growth(class: Class, age: Age, year: Int) -> Bool {
  any cell, _ in class.history.totals {
    cell.paid_in() < year
      and cell.age == age
      and (opening_of(class.history, cell) else 0) > 0
      and not class.judgment.left_out.has(cell)
  }
}

spec fn step_for(trial: Trial, basis: Id, age: Age) -> Step? {
  if trial.patterns.get(basis) is some(pattern) { pattern.steps.get(age) } else { none }
}

// What a class would pay during a hidden cell, if it grew as the class or pool `basis` had.
pub fn Trial.predict(self, basis: Id, history: History, cell: Cell) -> Int? {
  // It's what the total of a year before would grow by, to the nearest hundredth.
  claim if cell.paid_in() == @year
      and opening_of(history, cell) is some(opening)
      and step_for(self, basis, cell.age) is some(step) {
    grown = F64(opening) * factor_of(step)
    result is some(paid) and opening + paid == grown.round().to_int_clamped(0, max_total)
  } else {
    result is none
  }

  if cell.paid_in() != @year { return none }
  opening = try history.at(try cell.previous())
  step = try (try @patterns.get(basis)).steps.get(cell.age)
  closing = (F64(opening) * step.factor()).round().to_int_clamped(0, max_total)
  closing - opening
}

// A prediction of one accident year's payments during the hidden year, beside what was paid.
pub data Guess { cell: Cell, predicted: Int, actual: Int }

pub fn Guess.miss(self) -> Int { (@predicted - @actual).abs() }

pub fn Trial.guesses(self, basis: Id, history: History) -> List<Guess> {
  claim every guess in result { @predict(basis, history, guess.cell) == guess.predicted }

  // A payment that nobody knows isn't scored, so it can't pass for a year when nothing was paid.
  claim every guess in result { history.paid_during(guess.cell) == guess.actual }

  // None that can be predicted is left out, or scored twice.
  claim result.map(guess => guess.cell) == history.totals.keys().filter(
    cell => is_hidden_payment(history, cell, @year) and step_for(self, basis, cell.age) is not none
  )

  var guesses = List<Guess>()
  for cell, _ in history.totals {
    predicted = @predict(basis, history, cell) else continue
    actual = history.paid_during(cell) else continue
    guesses.push(Guess { cell, predicted, actual })
  }

  guesses
}

// The cell falls in `year`, and has a total just before it.
spec fn is_hidden_payment(history: History, cell: Cell, year: Int) -> Bool {
  cell.paid_in() == year and opening_of(history, cell) is not none
}

// The payments of one class that a trial of `year` scores, each with its cell. Whose growth
// predicts them doesn't come into it.
pub spec fn payments_to_score(root: Node, year: Int, history: History) -> [(Cell, Int?)] {
  history.totals.keys()
    .filter(cell => is_hidden_payment(history, cell, year) and was_measurable(root, cell.age, year))
    .map(cell => (cell, history.paid_during(cell)))
}

pub spec fn payments_in(guesses: [Guess]) -> [(Cell, Int?)] {
  guesses.map(guess => (guess.cell, some(guess.actual)))
}

// Alone or in any pool, a class is scored on the same payments.
pub proof fn scores_alike(trial: Trial, root: Node, basis: Id, history: History) {
  require tests_alike(trial, root), all_ids(root).has(basis)
  claim payments_in(trial.guesses(basis, history)) == payments_to_score(root, trial.year, history)
}

// Change, add or remove any hidden figures, in any classes, and no prediction moves. Nor does one
// if a hidden ratio is left out, or a factor or a tail is set.
pub proof fn hidden_payments_are_unused(
  a: Node,
  b: Node,
  year: Int,
  basis: Id,
  in_a: History,
  in_b: History,
  cell: Cell,
) {
  require have_same_past(a, b, year)
  require every earlier: Cell {
    earlier.paid_in() >= year or in_a.at(earlier) == in_b.at(earlier)
  }

  claim Trial(a, year).predict(basis, in_a, cell) == Trial(b, year).predict(basis, in_b, cell)

  same_once_hidden(a, b, year)
}

// Nor do those judgments change which payments are scored, or by how much they're missed.
pub proof fn judgment_changes_no_guess(a: Node, b: Node, year: Int, basis: Id, history: History) {
  require have_same_past(a, b, year)
  claim Trial(a, year).guesses(basis, history) == Trial(b, year).guesses(basis, history)

  same_once_hidden(a, b, year)
}

// The two outlines differ only in figures from `year` on, in whether those ratios are left out, and
// in their chosen factors and tails.
spec fn have_same_past(a: Node, b: Node, year: Int) -> Bool {
  match (a, b) {
    (:class(x), :class(y)) => x.id == y.id
      and x.name == y.name
      and identical(
        x.history.totals.entry_list().filter(entry => entry.key.paid_in() < year),
        y.history.totals.entry_list().filter(entry => entry.key.paid_in() < year),
      )
      and x.judgment.left_out.filter(cell => cell.paid_in() < year)
        == y.judgment.left_out.filter(cell => cell.paid_in() < year)
      and x.judgment.leaves_out_extremes == y.judgment.leaves_out_extremes
    (:pool(x), :pool(y)) => x.id == y.id
      and x.name == y.name
      and x.choice == y.choice
      and x.children.size == y.children.size
      and every i in 0..x.children.size { have_same_past(x.children[i], y.children[i], year) }
    else => false
  }
}
