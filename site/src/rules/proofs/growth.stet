// Lemmas about which steps can be measured.
part of growth

proof fn measured_where_shown(histories: [History], age: Age) {
  spec pairs = histories.flat_map(history => pairs_of(history)).filter(pair => pair.age == age)
  claim (pairs.sum(pair => Int(pair.from)) > 0)
    == any history in histories { shows_growth(history, age) }

  prove (pairs.sum(pair => Int(pair.from)) > 0) == any pair in pairs { pair.from > 0 }
  prove every history in histories {
    shows_growth(history, age)
      == any pair in pairs_of(history) { pair.age == age and pair.from > 0 }
  }
}

// A sum only shows a step that one of its classes does, and a class's sum is its own history.
proof fn sum_shows_no_more(node: Node, sum: History, age: Age) {
  require every cell: Cell { sum.at(cell) == total_of(node, cell) }
  claim if shows_growth(sum, age) { can_measure(node, age) }
  claim if node is :class(_) and can_measure(node, age) { shows_growth(sum, age) }

  prove every cell, _ in sum.totals {
    if cell.age == age and (opening_of(sum, cell) else 0) > 0 { can_measure(node, age) }
  } by {
    previous = Cell { year: cell.year, age: cell.age - 1 }
    prove total_of(node, cell) is not none and total_of(node, previous) is some(total) and total > 0
    prove any class in classes_in(node) { (class.history.at(previous) else 0) > 0 }
    prove every class in classes_in(node) {
      if (class.history.at(previous) else 0) > 0 { shows_growth(class.history, age) }
    }
  }
}
