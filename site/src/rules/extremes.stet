// The ratios that a class's switch picks: each step's highest and lowest.
import ./history { Age, Cell, Ratio, ratio_of }
import ./outline { Class }

part proofs/extremes

pub type Extreme = highest | lowest

// With fewer ratios than this, picking two wouldn't leave two.
const fewest_ranked = 4

// Each picked ratio is named by its later total. There are none while the switch is off.
pub fn picks_of(class: Class) -> Map<Cell, Extreme> {
  claim every cell: Cell { result.get(cell) == pick_at(class, cell) }

  // It picks only ranked ratios, and two of a step's or none. So it leaves at least two in.
  claim every cell, _ in result {
    class.judgment.leaves_out_extremes and is_ranked(class, cell)
  }

  claim every age: Age {
    (ranked, picked) = (ranked_at(class, age).size, picked_at(class, age).size)
    if class.judgment.leaves_out_extremes and ranked >= 4 { picked == 2 } else { picked == 0 }
  }

  var picks = Map<Cell, Extreme>()
  if not class.judgment.leaves_out_extremes { return picks }
  ratios = ranked_ratios(class)
  steps = ratios.group_by(ratio => ratio.cell.age)
  prove every age: Age { is_step(ratios.filter(it => it.cell.age == age), class, age) } by {
    groups_are_steps(ratios, class, age)
  }

  prove every age: Age { steps.has(age) or ranked_at(class, age).size == 0 }
  for age, ranked in steps {
    invariant every cell: Cell {
      picks.get(cell) == if _rest.has(cell.age) { none } else { pick_at(class, cell) }
    }

    invariant every done: Age {
      _rest.has(done) or ranked_at(class, done).size < 4 or picked_at(class, done).size == 2
    }

    prove is_step(ranked, class, age)
    if ranked.size < fewest_ranked { continue }
    highest = furthest(ranked, :highest)
    prove ranked[0].cell != ranked[1].cell by { ranked_once(class, age) }
    lowest = furthest(ranked.filter(ratio => ratio.cell != highest.cell), :lowest)
    proof ends_are_found(ranked, class, age, highest, lowest)
    proof both_are_picked(class, age, highest.cell, lowest.cell)
    picks[highest.cell] = :highest
    picks[lowest.cell] = :lowest
  }

  picks
}

// What the switch picks a ratio as, if anything.
pub spec fn pick_at(class: Class, cell: Cell) -> Extreme? {
  if not class.judgment.leaves_out_extremes or ranked_at(class, cell.age).size < 4 { return none }
  if is_highest(class, cell) { return :highest }
  if is_lowest(class, cell) { :lowest } else { none }
}

pub spec fn is_ranked(class: Class, cell: Cell) -> Bool {
  ratio_of(class.history, cell) is some(ratio)
    and ratio.from > 0
    and not class.judgment.left_out.has(cell)
}

spec fn ranked_at(class: Class, age: Age) -> [Cell] {
  class.history.totals.keys().filter(cell => is_ranked(class, cell) and cell.age == age)
}

spec fn picked_at(class: Class, age: Age) -> [Cell] {
  ranked_at(class, age).filter(cell => pick_at(class, cell) is not none)
}

spec fn is_highest(class: Class, cell: Cell) -> Bool {
  is_ranked(class, cell) and every other: Cell {
    if is_ranked(class, other) and other.age == cell.age { leads(class, cell, other, :highest) }
  }
}

// It's the lowest of the rest.
spec fn is_lowest(class: Class, cell: Cell) -> Bool {
  is_ranked(class, cell) and not is_highest(class, cell) and every other: Cell {
    if is_ranked(class, other) and other.age == cell.age and not is_highest(class, other) {
      leads(class, cell, other, :lowest)
    }
  }
}

spec fn leads(class: Class, cell: Cell, other: Cell, extreme: Extreme) -> Bool {
  ratio_of(class.history, cell) is some(a)
    and ratio_of(class.history, other) is some(b)
    and is_as_far(a, b, extreme)
}

// `a` is further toward that end than `b` by their exact values, or is tied and no younger.
spec fn is_as_far(a: Ratio, b: Ratio, extreme: Extreme) -> Bool {
  is_tied = a.to * b.from == b.to * a.from
  is_above = a.to * b.from > b.to * a.from
  if is_tied { a.cell.year <= b.cell.year } else { is_above == (extreme == :highest) }
}

// A ratio from zero has no value to be ranked by.
fn ranked_ratios(class: Class) -> List<Ratio> {
  claim result.map(it => it.cell) == class.history.totals.keys().filter(it => is_ranked(class, it))
  claim every ratio in result { ratio_of(class.history, ratio.cell) == ratio }

  class.history.totals
    .filter_map((cell, _) => class.history.ratio_at(cell))
    .filter(ratio => ratio.from > 0 and not class.judgment.left_out.has(ratio.cell))
}

fn furthest(ratios: [Ratio], extreme: Extreme) -> Ratio {
  proved require ratios.size > 0, every ratio in ratios { ratio.from > 0 }
  claim ratios.has(result) and every other in ratios { is_as_far(result, other, extreme) }

  var found = ratios[0]
  for ratio in ratios {
    if goes_before(ratio, found, extreme) { found = ratio }
  }

  found
}

// The two are multiplied out, since dividing could round different ratios to the same float.
fn goes_before(a: Ratio, b: Ratio, extreme: Extreme) -> Bool {
  claim result == not is_as_far(b, a, extreme)

  (for_a, for_b) = (i128(a.to) * i128(b.from), i128(b.to) * i128(a.from))
  if for_a == for_b { return a.cell.year < b.cell.year }
  if extreme == :highest { for_a > for_b } else { for_a < for_b }
}
