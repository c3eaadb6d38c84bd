// The first half of chain ladder: measuring how totals grow from each age to the next.
import ./extremes { is_ranked, pick_at, picks_of, some_ratio_stays }
import ./factor { Factor, one }
import ./history { Age, Cell, Cents, Ratio, opening_of, ratio_of }
import ./judgment { Tail }
import ./outline { Class, Id, Node, all_ids, classes_in, has_no_factors, tails_in, total_of }

part proofs/growth

// Where a step was measured.
// - `own` is the history of the class or pool itself.
// - `members` is for a pool whose sum can't measure the step at all. It's its classes' own figures.
pub type Source = own | members

// Totals that added up to `from` at one age added up to `to` at the next.
pub data Sums { from: Cents, to: Cents, source: Source } where from > 0

// A step is measured from totals, or is the analyst's factor for the class or pool `row`.
pub type Rate = measured(Sums) | chosen(factor: Factor, row: Id)

// `lender` names the pool above, for a class or pool that can't measure the step at all.
pub data Step { rate: Rate, lender: Text? = none }

pub fn Step.factor(self) -> F64 {
  match @rate {
    :measured(sums) => F64(sums.to) / F64(sums.from)
    :chosen(factor, _) => F64(factor) / F64(one)
  }
}

// A tail, with the class or pool that it was given to.
pub data TakenTail { tail: Tail, from: Id }

// Each step is kept under the age that it leads to. One that can't be measured is absent.
pub type Steps = Map<Age, Step>

// The growth of a class or a pool.
// - `underlying` has the steps as they'd be without its own chosen factors.
// - `taken` is its tail. A class keeps its own, even when it's estimated with a pool's steps.
pub data Pattern { steps: Steps, underlying: Steps, taken: TakenTail? }

pub const no_growth = Pattern { steps: Steps(), underlying: Steps(), taken: none }

// What a pool offers those inside it: steps for any that they can't measure, and its tail.
pub data Loan { steps: Steps, taken: TakenTail? }

const no_loan = Loan { steps: Steps(), taken: none }

pub fn Pattern.tail(self) -> Factor { @taken?.tail.factor else one }

// The ratios of a class that aren't left out, by hand or by its switch.
spec fn kept_ratios_of(class: Class) -> [Ratio] {
  class.history.totals.entry_list().flat_map(entry => match ratio_of(class.history, entry.key) {
    some(ratio) if not is_left_out(class, entry.key) => [ratio]
    else => []
  })
}

spec fn is_left_out(class: Class, cell: Cell) -> Bool {
  class.judgment.left_out.has(cell) or pick_at(class, cell) is not none
}

fn kept_ratios(class: Class) -> List<Ratio> {
  claim result == kept_ratios_of(class)
  claim every ratio in result {
    ratio_of(class.history, ratio.cell) == ratio and not is_left_out(class, ratio.cell)
  }

  picks = picks_of(class)
  var ratios = List<Ratio>()
  for cell, to in class.history.totals {
    if class.judgment.left_out.has(cell) or picks.has(cell) { continue }
    previous = cell.previous() else continue
    from = class.history.at(previous) else continue
    ratios.push(Ratio { cell, from, to })
  }

  ratios
}

spec fn members_ratios(node: Node) -> [Ratio] {
  classes_in(node).flat_map(class => kept_ratios_of(class))
}

// In each year that the node's own history has both totals, these add up to those two, less the
// totals of any class whose ratio is left out.
spec fn own_ratios(node: Node) -> [Ratio] {
  members_ratios(node).filter(ratio => is_shared(node, ratio.cell))
}

spec fn is_shared(node: Node, cell: Cell) -> Bool {
  total_of(node, cell) is not none
    and cell.age > 1
    and total_of(node, Cell { year: cell.year, age: cell.age - 1 }) is not none
}

// `ratios` are those that the node's classes keep.
fn shared_ratios(node: Node, ratios: [Ratio]) -> List<Ratio> {
  proved require ratios == members_ratios(node)
  claim result == own_ratios(node)

  if node is :class(_) { return ratios }
  history = node.history()
  ratios.filter(ratio => history.ratio_at(ratio.cell) is not none)
}

// Weights each year by its size. Nothing grows from zero by any factor, so that gives no step.
fn measure(all_ratios: [Ratio], source: Source) -> Steps {
  claim every age: Age { adds_up(result.get(age), all_ratios, age, source) }

  var steps = Steps()
  groups = all_ratios.group_by(ratio => ratio.cell.age)
  for age, ratios in groups {
    invariant every at: Age {
      if _rest.has(at) { not steps.has(at) } else { adds_up(steps.get(at), all_ratios, at, source) }
    }

    from = ratios.sum(ratio => Int(ratio.from))
    to = ratios.sum(ratio => Int(ratio.to))
    if from > 0 {
      steps[age] = Step { rate: :measured(Sums { from, to, source }) }
    }
  }

  steps
}

// A step adds up both sides of every ratio at its age, and nothing else.
spec fn adds_up(found: Step?, all_ratios: [Ratio], age: Age, source: Source) -> Bool {
  ratios = all_ratios.filter(ratio => ratio.cell.age == age)
  from = ratios.sum(ratio => Int(ratio.from))
  to = ratios.sum(ratio => Int(ratio.to))
  match found {
    some(step) => step.lender is none
      and step.rate is :measured(sums)
      and sums.from == from
      and sums.to == to
      and sums.source == source
    none => from == 0
  }
}

spec fn has_growth(ratios: [Ratio], age: Age) -> Bool {
  any ratio in ratios { ratio.cell.age == age and ratio.from > 0 }
}

// Some year has a total at this age, and one above zero just before it, and that isn't left out by
// hand. The switch doesn't come into it, since it never picks them all.
pub spec fn shows_growth(class: Class, age: Age) -> Bool {
  any cell, _ in class.history.totals {
    cell.age == age
      and (opening_of(class.history, cell) else 0) > 0
      and not class.judgment.left_out.has(cell)
  }
}

fn fill_gaps(edit steps: Steps, others: Steps) {
  claim every age: Age {
    steps.get(age) == if old steps.has(age) { old steps.get(age) } else { others.get(age) }
  }

  for age, step in others {
    if not steps.has(age) { steps[age] = step }
  }
}

// `name` is that of the pool whose pattern this is.
fn Pattern.lent_by(self, name: Str) -> Loan {
  claim every age: Age {
    result.steps.get(age) == @steps.get(age).map(step => as_lent(step, name))
  }

  claim result.taken == @taken

  var lent = Loan { steps: @steps, taken: @taken }
  for _, edit step in lent.steps {
    if step.lender is none { step.lender = name }
  }

  lent
}

// A step that was already borrowed goes on naming the pool that measured it.
spec fn as_lent(step: Step, name: Str) -> Step {
  if step.lender is not none { step } else { Step { ..step, lender: name } }
}

// Some class at or under this node shows how totals grow to this age.
pub spec fn can_measure(node: Node, age: Age) -> Bool {
  any class in classes_in(node) { shows_growth(class, age) }
}

// The growth of one class or pool. `above` is what it may borrow.
fn pattern_of(node: Node, above: Loan) -> Pattern {
  // Each step is the node's own if it can be, or else its members', and only failing that borrowed.
  claim every age: Age {
    found = result.underlying.get(age)
    if has_growth(own_ratios(node), age) {
      adds_up(found, own_ratios(node), age, :own)
    } else if can_measure(node, age) {
      adds_up(found, members_ratios(node), age, :members)
    } else {
      found == above.steps.get(age)
    }
  }

  claim every age: Age {
    result.underlying.has(age) == (above.steps.has(age) or can_measure(node, age))
  }

  // A factor that's chosen for this node replaces its step. One for any other node isn't read.
  claim every age: Age {
    result.steps.get(age) == (chosen_step(node, age) else result.underlying.get(age))
  }

  claim result.taken == match node.judgment().tail {
    some(tail) => some(TakenTail { tail, from: node.id() })
    none => above.taken
  }

  ratios = node.classes().flat_map(kept_ratios)
  shared = shared_ratios(node, ratios)
  prove every age: Age { is_measurable(shared, age) == has_growth(shared, age) } by {
    measured_where_shown(shared, age)
  }

  prove every age: Age {
    is_measurable(ratios, age) == can_measure(node, age)
      and has_growth(ratios, age) == can_measure(node, age)
  } by {
    measured_where_shown(ratios, age)
    members_show_it(node, age)
  }

  var underlying = measure(shared, :own)
  if shared.size < ratios.size { fill_gaps(edit underlying, measure(ratios, :members)) }
  fill_gaps(edit underlying, above.steps)
  taken = node.judgment().tail.map(tail => TakenTail { tail, from: node.id() }) else above.taken
  Pattern { steps: with_factors(underlying, node), underlying, taken }
}

fn with_factors(underlying: Steps, node: Node) -> Steps {
  claim every age: Age {
    result.get(age) == (chosen_step(node, age) else underlying.get(age))
  }

  var steps = underlying
  for age, factor in node.judgment().factors {
    steps[age] = Step { rate: :chosen(factor, node.id()) }
  }

  steps
}

spec fn chosen_step(node: Node, age: Age) -> Step? {
  factor = node.judgment().factors.get(age) else return none
  Step { rate: :chosen(factor, node.id()) }
}

// The growth of every class and pool. `above` is what this node may borrow.
pub fn patterns_of(node: Node, above: Loan = no_loan) -> Map<Id, Pattern> {
  claim every id: Id { result.has(id) == all_ids(node).has(id) }
  claim every id, pattern in result { is_pattern_at(pattern, id, node, above) }
  claim every id, pattern in result {
    tails_in(node, above.taken?.tail).has((id, pattern.taken?.tail))
  }

  // With no chosen factors, they all have steps at the same ages. So a trial tests no grouping on
  // less than another.
  claim if has_no_factors(node) {
    every _, pattern in result {
      every age: Age {
        pattern.steps.has(age) == (above.steps.has(age) or can_measure(node, age))
      }
    }
  }

  pattern = pattern_of(node, above)
  var patterns = Map<Id, Pattern>()
  if node is :pool(pool) {
    lent = pattern.lent_by(pool.name)
    for at, child in pool.children {
      invariant every id: Id {
        patterns.has(id) == any done in pool.children[..at] { all_ids(done).has(id) }
      }

      invariant every id, found in patterns {
        any done in pool.children[..at] { is_pattern_at(found, id, done, lent) }
      }

      invariant every id, found in patterns {
        any done in pool.children[..at] {
          tails_in(done, lent.taken?.tail).has((id, found.taken?.tail))
        }
      }

      invariant if has_no_factors(node) {
        every _, found in patterns {
          every age: Age { found.steps.has(age) == pattern.steps.has(age) }
        }
      }

      prove every age: Age {
        if can_measure(child, age) { can_measure(node, age) }
      }

      spec earlier = patterns
      for id, found in take patterns_of(child, lent) { patterns[id] = found }

      // The child adds its own ids, and no others.
      prove every id: Id {
        patterns.has(id) == (earlier.has(id) or all_ids(child).has(id))
      }
    }
  }

  patterns[node.id()] = pattern
  patterns
}

// The pattern is that of a class or pool with this id, which borrows from the pool just above it.
spec fn is_pattern_at(pattern: Pattern, id: Id, node: Node, above: Loan) -> Bool {
  (node.id() == id and identical(pattern, pattern_of(node, above)))
    or (node is :pool(pool) and any child in pool.children {
      is_pattern_at(pattern, id, child, pattern_of(node, above).lent_by(pool.name))
    })
}

// How many times over a total grows between two ages.
pub fn Pattern.growth(self, from: Age, to: Age) -> F64? {
  // A step that couldn't be measured is never taken to mean that nothing more was paid.
  claim (result is not none) == every age in from..to { @steps.has(age + 1) }
  claim if result is some(growth) { identical(growth, product_of(self, from, to)) }

  var growth = 1.0
  for age in from..to { growth *= (try @steps.get(age + 1)).factor() }

  growth
}

// The factors of the steps between two ages, multiplied from the youngest up.
pub spec fn product_of(pattern: Pattern, from: Int, to: Int) -> F64 {
  claim not (result < 0.0)

  if to <= from { return 1.0 }
  step = pattern.steps.get(to) else return 0.0
  product_of(pattern, from, to - 1) * factor_of(step)
}

pub spec fn factor_of(step: Step) -> F64 {
  claim not (result < 0.0)

  (above, below): (Int, Int) = match step.rate {
    :measured(sums) => (sums.to, sums.from)
    :chosen(factor, _) => (factor, one)
  }

  prove F64(above) >= 0.0 and F64(below) > 0.0
  F64(above) / F64(below)
}
