// Lemmas about what a trial can see.
part of trial

proof fn measured_before(past: Node, root: Node, age: Age, year: Int) {
  require are_cut_at(classes_in(past), classes_in(root), year)
  claim can_measure(past, age) == was_measurable(root, age, year)
}

proof fn same_once_hidden(a: Node, b: Node, year: Int) {
  require have_same_past(a, b, year)
  claim identical(a.before(year), b.before(year))

  maps_go_by_entries()
  if a is :pool(x) and b is :pool(y) {
    prove every i in 0..x.children.size {
      identical(x.children[i].before(year), y.children[i].before(year))
    } by {
      same_once_hidden(x.children[i], y.children[i], year)
    }
  }
}
