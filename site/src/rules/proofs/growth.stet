// Lemmas about which steps can be measured.
part of growth

spec fn is_measurable(ratios: [Ratio], age: Age) -> Bool {
  ratios.filter(ratio => ratio.cell.age == age).sum(ratio => Int(ratio.from)) > 0
}

proof fn measured_where_shown(all_ratios: [Ratio], age: Age) {
  claim is_measurable(all_ratios, age) == has_growth(all_ratios, age)
}

proof fn members_show_it(node: Node, age: Age) {
  claim has_growth(members_ratios(node), age) == can_measure(node, age)

  prove every class in classes_in(node) {
    shows_growth(class, age) == has_growth(kept_ratios_of(class), age)
  } by {
    switch_keeps_growth(class, age)
  }
}

proof fn switch_keeps_growth(class: Class, age: Age) {
  claim shows_growth(class, age) == has_growth(kept_ratios_of(class), age)

  if class.history.totals.keys().first_where(it => it.age == age and is_ranked(class, it))
      is some(cell) {
    some_ratio_stays(class, cell)
  }
}
