// Lemmas about ranking a step's ratios.
part of extremes

// The list has just the ranked ratios of one step.
spec fn is_step(ratios: [Ratio], class: Class, age: Age) -> Bool {
  ratios.map(it => it.cell) == ranked_at(class, age) and every ratio in ratios {
    ratio_of(class.history, ratio.cell) == ratio and ratio.from > 0
  }
}

proof fn ranked_once(class: Class, age: Age) {
  claim ranked_at(class, age).all_distinct(it => it)
  claim every cell: Cell {
    ranked_at(class, age).has(cell) == (is_ranked(class, cell) and cell.age == age)
  }
}

proof fn filtered_in_turn(cells: [Cell], class: Class, age: Age) {
  claim cells.filter(it => is_ranked(class, it)).filter(it => it.age == age)
    == cells.filter(it => is_ranked(class, it) and it.age == age)

  if cells.size > 0 { filtered_in_turn(cells[..cells.size - 1], class, age) }
}

proof fn groups_are_steps(ratios: [Ratio], class: Class, age: Age) {
  require ratios.map(it => it.cell)
    == class.history.totals.keys().filter(it => is_ranked(class, it))
  require every ratio in ratios { ratio_of(class.history, ratio.cell) == ratio }
  claim is_step(ratios.filter(it => it.cell.age == age), class, age)

  prove ratios.filter(it => it.cell.age == age).map(it => it.cell)
    == ratios.map(it => it.cell).filter(it => it.age == age)

  filtered_in_turn(class.history.totals.keys(), class, age)
}

proof fn ends_are_found(ratios: [Ratio], class: Class, age: Age, highest: Ratio, lowest: Ratio) {
  require is_step(ratios, class, age), ratios.has(highest), ratios.has(lowest)
  require lowest.cell != highest.cell
  require every other in ratios { is_as_far(highest, other, :highest) }
  require every other in ratios {
    other.cell == highest.cell or is_as_far(lowest, other, :lowest)
  }

  claim highest.cell.age == age and lowest.cell.age == age
  claim is_highest(class, highest.cell) and is_lowest(class, lowest.cell)

  prove every cell: Cell {
    ranked_at(class, age).has(cell) == (is_ranked(class, cell) and cell.age == age)
  }

  prove ranked_at(class, age).has(highest.cell) and ranked_at(class, age).has(lowest.cell)
  prove every cell in ranked_at(class, age) { leads(class, highest.cell, cell, :highest) }
  prove every cell in ranked_at(class, age) {
    cell == highest.cell or leads(class, lowest.cell, cell, :lowest)
  }

  prove is_highest(class, highest.cell)
}

proof fn ends_are_unique(class: Class, a: Cell, b: Cell) {
  require a.age == b.age
  claim if is_highest(class, a) and is_highest(class, b) { a == b }
  claim if is_lowest(class, a) and is_lowest(class, b) { a == b }
}

proof fn both_are_picked(class: Class, age: Age, highest: Cell, lowest: Cell) {
  require class.judgment.leaves_out_extremes, ranked_at(class, age).size >= 4
  require highest.age == age, lowest.age == age
  require is_highest(class, highest), is_lowest(class, lowest)
  claim pick_at(class, highest) == :highest and pick_at(class, lowest) == :lowest
  claim every cell: Cell {
    cell.age != age or cell == highest or cell == lowest or pick_at(class, cell) is none
  }

  claim picked_at(class, age).size == 2

  at_most_two(class, age)
  ranked_once(class, age)
}

proof fn at_most_two(class: Class, age: Age) {
  claim picked_at(class, age).size <= 2

  picked = picked_at(class, age)
  prove picked.all_distinct(it => it)
  prove every a in picked {
    every b in picked { a == b or is_highest(class, a) != is_highest(class, b) }
  } by {
    ends_are_unique(class, a, b)
  }

  pigeonhole(picked, it => is_highest(class, it), [true, false])
}

// So the switch never takes away the last growth that a class shows at a step.
pub proof fn some_ratio_stays(class: Class, cell: Cell) {
  require is_ranked(class, cell)
  claim any other: Cell {
    other.age == cell.age and is_ranked(class, other) and pick_at(class, other) is none
  }

  at_most_two(class, cell.age)
}
