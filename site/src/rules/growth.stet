// The first half of chain ladder: measuring how totals grow from each age to the next.
import ./history { Age, Cents, History }
import ./outline { Id, Node }

// Where a step was measured.
// - `own` is the history of the class or pool itself.
// - `members` is for a pool whose sum has a gap at that step. It's those of its classes that don't.
// - `borrowed` names the pool above, for a class or pool that can't measure the step at all.
pub type Source = own | members | borrowed(Text)

// Totals that added up to `from` at one age added up to `to` at the next.
pub data Step { from: Cents, to: Cents, source: Source } where from > 0

pub fn Step.factor(self) -> F64 { F64(@to) / F64(@from) }

// Each step is kept under the age that it leads to. One that can't be measured is absent.
pub data Pattern { steps: Map<Age, Step> = Map() }

// One accident year's totals at `age` and a year before.
data Pair { age: Age, from: Cents, to: Cents }

fn pairs_in(history: History) -> List<Pair> {
  // Both figures of a pair are really there, so a gap never counts as a total of zero.
  claim every pair in result {
    any cell, total in history.totals {
      cell.previous() is some(previous)
        and pair == Pair { age: cell.age, from: pair.from, to: total }
        and history.at(previous) == pair.from
    }
  }

  var pairs = List<Pair>()
  for cell, to in history.totals {
    previous = cell.previous() else continue
    from = history.at(previous) else continue
    pairs.push(Pair { age: cell.age, from, to })
  }

  pairs
}

// Weights each year by its size. Nothing grows from zero by any factor, so that gives no step.
fn measure(histories: [History], source: Source) -> Pattern {
  var pattern = Pattern {}
  for age, pairs in histories.flat_map(pairs_in).group_by(pair => pair.age) {
    from = pairs.sum(pair => Int(pair.from))
    to = pairs.sum(pair => Int(pair.to))
    if from > 0 { pattern.steps[age] = Step { from, to, source } }
  }

  pattern
}

fn Pattern.fill_gaps(edit self, other: Pattern) {
  for age, step in other.steps {
    if not @steps.has(age) { @steps[age] = step }
  }
}

// What those inside a pool get from it, for the steps that they can't measure.
fn Pattern.lent_by(self, name: Str) -> Pattern {
  var lent = self
  for _, edit step in lent.steps {
    if step.source is not :borrowed(_) { step.source = :borrowed(name) }
  }

  lent
}

// The growth of every class and pool. `above` is what this node may borrow.
pub fn patterns_of(node: Node, above: Pattern = Pattern {}) -> Map<Id, Pattern> {
  var pattern = measure([node.history()], :own)
  if node is :pool(_) {
    pattern.fill_gaps(measure(node.classes().map(it => it.history), :members))
  }

  pattern.fill_gaps(above)

  var patterns = Map<Id, Pattern>()
  if node is :pool(pool) {
    lent = pattern.lent_by(pool.name)
    for child in pool.children {
      for id, found in take patterns_of(child, lent) { patterns[id] = found }
    }
  }

  patterns[node.id()] = pattern
  patterns
}

// How many times over a total grows between two ages.
pub fn Pattern.growth(self, from: Age, to: Age) -> F64? {
  // A step that couldn't be measured is never taken to mean that nothing more was paid.
  claim (result is not none) == every age in from..to { @steps.has(age + 1) }
  claim if result is some(growth) { identical(growth, product_of(self, from, to)) }

  var growth = 1.0
  for age in from..to {
    invariant identical(growth, product_of(self, from, age))

    growth *= (try @steps.get(age + 1)).factor()
  }

  growth
}

// The factors of the steps between two ages, multiplied from the youngest up.
spec fn product_of(pattern: Pattern, from: Int, to: Int) -> F64 {
  if to <= from { return 1.0 }
  step = pattern.steps.get(to) else return 0.0
  product_of(pattern, from, to - 1) * (F64(step.to) / F64(step.from))
}
