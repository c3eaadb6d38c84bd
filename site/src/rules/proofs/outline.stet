// Lemmas that go through a pool's children one at a time.
part of outline

proof fn adds_up_by_child(children: [Node], cell: Cell) {
  spec classes = children.flat_map(child => classes_in(child))
  claim classes.sum(class => Int(class.history.at(cell) else 0))
    == children.sum(child => added_up(child, cell))

  if children.size > 0 { adds_up_by_child(children[..children.size - 1], cell) }
}

proof fn cut_by_child(past: [Node], whole: [Node], year: Int) {
  require past.size == whole.size
  require every at, node in whole {
    all_ids(past[at]) == all_ids(node) and are_cut_at(classes_in(past[at]), classes_in(node), year)
  }

  claim past.flat_map(node => all_ids(node)) == whole.flat_map(node => all_ids(node))
  claim are_cut_at(
    past.flat_map(node => classes_in(node)),
    whole.flat_map(node => classes_in(node)),
    year,
  )

  if whole.size > 0 {
    cut_by_child(past[..whole.size - 1], whole[..whole.size - 1], year)
  }
}
