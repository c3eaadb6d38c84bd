// The first half of chain ladder: measuring how totals grow from each age to the next.
import ./history { Age, Cell, Cents, History }
import ./outline { Id, Node, all_ids, classes_in, total_of }

part proofs/growth

// Where a step was measured.
// - `own` is the history of the class or pool itself.
// - `members` is for a pool whose sum can't measure the step at all. It's its classes' own figures.
// - `borrowed` names the pool above, for a class or pool that can't measure the step at all.
pub type Source = own | members | borrowed(Text)

// Totals that added up to `from` at one age added up to `to` at the next.
pub data Step { from: Cents, to: Cents, source: Source } where from > 0

pub fn Step.factor(self) -> F64 { F64(@to) / F64(@from) }

// Each step is kept under the age that it leads to. One that can't be measured is absent.
pub data Pattern { steps: Map<Age, Step> = Map() }

// One accident year's totals at `age` and a year before.
data Pair { age: Age, from: Cents, to: Cents }

// The total a year before this cell.
pub spec fn opening_of(history: History, cell: Cell) -> Cents? {
  if cell.age == 1 { none } else { history.at(Cell { year: cell.year, age: cell.age - 1 }) }
}

// A pair for each figure that has one just before it.
spec fn pairs_of(history: History) -> [Pair] {
  history.totals.entry_list().flat_map(entry => match opening_of(history, entry.key) {
    some(from) => [Pair { age: entry.key.age, from, to: entry.value }]
    none => []
  })
}

fn pairs_in(history: History) -> List<Pair> {
  claim result == pairs_of(history)

  // Both figures of a pair are really there, so a gap never counts as a total of zero.
  claim every pair in result {
    any cell, total in history.totals {
      cell.previous() is some(previous)
        and pair == Pair { age: cell.age, from: pair.from, to: total }
        and history.at(previous) == pair.from
    }
  }

  var pairs = List<Pair>()
  for cell, to in history.totals {
    previous = cell.previous() else continue
    from = history.at(previous) else continue
    pairs.push(Pair { age: cell.age, from, to })
  }

  pairs
}

// Weights each year by its size. Nothing grows from zero by any factor, so that gives no step.
fn measure(histories: [History], source: Source) -> Pattern {
  claim every age: Age {
    adds_up(result.steps.get(age), histories.flat_map(history => pairs_of(history)), age, source)
  }

  all_pairs = histories.flat_map(pairs_in)
  prove all_pairs == histories.flat_map(history => pairs_of(history))
  var pattern = Pattern {}
  groups = all_pairs.group_by(pair => pair.age)
  for age, pairs in groups {
    invariant every at: Age {
      if _rest.has(at) {
        not pattern.steps.has(at)
      } else {
        adds_up(pattern.steps.get(at), all_pairs, at, source)
      }
    }

    from = pairs.sum(pair => Int(pair.from))
    to = pairs.sum(pair => Int(pair.to))
    if from > 0 { pattern.steps[age] = Step { from, to, source } }
  }

  pattern
}

// A step adds up both sides of every pair at its age, and nothing else.
spec fn adds_up(found: Step?, all_pairs: [Pair], age: Age, source: Source) -> Bool {
  pairs = all_pairs.filter(pair => pair.age == age)
  from = pairs.sum(pair => Int(pair.from))
  to = pairs.sum(pair => Int(pair.to))
  match found {
    some(step) => step.from == from and step.to == to and step.source == source
    none => from == 0
  }
}

// Some year has a total at this age, and one above zero just before it.
pub spec fn shows_growth(history: History, age: Age) -> Bool {
  any cell, _ in history.totals { cell.age == age and (opening_of(history, cell) else 0) > 0 }
}

fn Pattern.fill_gaps(edit self, other: Pattern) {
  claim every age: Age {
    @steps.get(age) == if old @steps.has(age) { old @steps.get(age) } else { other.steps.get(age) }
  }

  for age, step in other.steps {
    if not @steps.has(age) { @steps[age] = step }
  }
}

// What those inside a pool get from it, for the steps that they can't measure.
fn Pattern.lent_by(self, name: Str) -> Pattern {
  claim every age: Age {
    result.steps.get(age) == @steps.get(age).map(step => as_lent(step, name))
  }

  var lent = self
  for _, edit step in lent.steps {
    if step.source is not :borrowed(_) { step.source = :borrowed(name) }
  }

  lent
}

// A step that was already borrowed goes on naming the pool that measured it.
spec fn as_lent(step: Step, name: Str) -> Step {
  if step.source is :borrowed(_) { step } else { Step { ..step, source: :borrowed(name) } }
}

// Some class at or under this node shows how totals grow to this age.
pub spec fn can_measure(node: Node, age: Age) -> Bool {
  any class in classes_in(node) { shows_growth(class.history, age) }
}

// The growth of one class or pool. `above` is what it may borrow.
fn pattern_of(node: Node, above: Pattern) -> Pattern {
  // Each step is the node's own if it can be, or else its members', and only failing that borrowed.
  claim every age: Age {
    found = result.steps.get(age)
    if shows_growth(node.history(), age) {
      adds_up(found, pairs_of(node.history()), age, :own)
    } else if can_measure(node, age) {
      adds_up(found, classes_in(node).flat_map(it => pairs_of(it.history)), age, :members)
    } else {
      found == above.steps.get(age)
    }
  }

  claim every age: Age {
    result.steps.has(age) == (above.steps.has(age) or can_measure(node, age))
  }

  history = node.history()
  spec sum = history
  var pattern = measure([history], :own)
  prove every age: Age { pattern.steps.has(age) == shows_growth(sum, age) }
  prove every age: Age {
    (if shows_growth(sum, age) { can_measure(node, age) })
      and (if node is :class(_) and can_measure(node, age) { shows_growth(sum, age) })
  } by {
    sum_shows_no_more(node, sum, age)
  }

  if node is :pool(_) {
    histories = node.classes().map(it => it.history)
    members = measure(histories, :members)
    prove every age: Age { members.steps.has(age) == can_measure(node, age) } by {
      measured_where_shown(histories, age)
    }

    proof flat_map_same(histories, it => pairs_of(it), classes_in(node), it => pairs_of(it.history))
    pattern.fill_gaps(members)
  }

  pattern.fill_gaps(above)
  pattern
}

// The growth of every class and pool. `above` is what this node may borrow.
pub fn patterns_of(node: Node, above: Pattern = Pattern {}) -> Map<Id, Pattern> {
  claim every id: Id { result.has(id) == all_ids(node).has(id) }
  claim every id, pattern in result { is_pattern_at(pattern, id, node, above) }

  // They all have steps at the same ages, so a trial tests no grouping on less than another.
  claim every _, pattern in result {
    every age: Age {
      pattern.steps.has(age) == (above.steps.has(age) or can_measure(node, age))
    }
  }

  pattern = pattern_of(node, above)
  var patterns = Map<Id, Pattern>()
  if node is :pool(pool) {
    lent = pattern.lent_by(pool.name)
    for at, child in pool.children {
      invariant every id: Id {
        patterns.has(id) == any done in pool.children[..at] { all_ids(done).has(id) }
      }

      invariant every id, found in patterns {
        any done in pool.children[..at] { is_pattern_at(found, id, done, lent) }
      }

      invariant every _, found in patterns {
        every age: Age { found.steps.has(age) == pattern.steps.has(age) }
      }

      prove every age: Age {
        if can_measure(child, age) { can_measure(node, age) }
      }

      for id, found in take patterns_of(child, lent) { patterns[id] = found }
    }
  }

  patterns[node.id()] = pattern
  patterns
}

// The pattern is that of a class or pool with this id, which borrows from the pool just above it.
spec fn is_pattern_at(pattern: Pattern, id: Id, node: Node, above: Pattern) -> Bool {
  (node.id() == id and identical(pattern, pattern_of(node, above)))
    or (node is :pool(pool) and any child in pool.children {
      is_pattern_at(pattern, id, child, pattern_of(node, above).lent_by(pool.name))
    })
}

// How many times over a total grows between two ages.
pub fn Pattern.growth(self, from: Age, to: Age) -> F64? {
  // A step that couldn't be measured is never taken to mean that nothing more was paid.
  claim (result is not none) == every age in from..to { @steps.has(age + 1) }
  claim if result is some(growth) { identical(growth, product_of(self, from, to)) }

  var growth = 1.0
  for age in from..to { growth *= (try @steps.get(age + 1)).factor() }

  growth
}

// The factors of the steps between two ages, multiplied from the youngest up.
pub spec fn product_of(pattern: Pattern, from: Int, to: Int) -> F64 {
  claim not (result < 0.0)

  if to <= from { return 1.0 }
  step = pattern.steps.get(to) else return 0.0
  prove F64(step.to) >= 0.0 and F64(step.from) > 0.0
  prove not (F64(step.to) / F64(step.from) < 0.0)
  product_of(pattern, from, to - 1) * (F64(step.to) / F64(step.from))
}
