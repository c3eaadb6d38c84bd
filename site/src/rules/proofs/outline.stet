// Lemmas that go through a pool's children one at a time.
part of outline

proof fn adds_up_by_child(children: [Node], cell: Cell) {
  spec classes = children.flat_map(child => classes_in(child))
  claim classes.sum(class => Int(class.history.at(cell) else 0))
    == children.sum(child => added_up(child, cell))

  if children.size > 0 { adds_up_by_child(children[..children.size - 1], cell) }
}

proof fn cut_by_child(past: [Node], whole: [Node], year: Int) {
  require past.size == whole.size
  require every at, node in whole {
    all_ids(past[at]) == all_ids(node) and are_cut_at(classes_in(past[at]), classes_in(node), year)
  }

  claim past.flat_map(node => all_ids(node)) == whole.flat_map(node => all_ids(node))
  claim are_cut_at(
    past.flat_map(node => classes_in(node)),
    whole.flat_map(node => classes_in(node)),
    year,
  )

  if whole.size > 0 {
    cut_by_child(past[..whole.size - 1], whole[..whole.size - 1], year)
  }
}

spec fn have_same_tails(a: Node, b: Node, above: Tail?) -> Bool {
  tails_in(a, above) == tails_in(b, above) and tails_in(a, above).map(it => it.0) == all_ids(a)
}

proof fn tails_by_child(a: [Node], b: [Node], above: Tail?) {
  require a.size == b.size, every at, node in a { have_same_tails(node, b[at], above) }
  claim a.flat_map(it => tails_in(it, above)) == b.flat_map(it => tails_in(it, above))
  claim a.flat_map(it => tails_in(it, above)).map(it => it.0) == a.flat_map(it => all_ids(it))

  if a.size > 0 { tails_by_child(a[..a.size - 1], b[..a.size - 1], above) }
}
