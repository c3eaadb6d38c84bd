// Lemmas that count an outline's classes and ids.
part of book

spec fn is_refilled(now: Node, was: Node, id: Id, history: History) -> Bool {
  identical(classes_in(now), classes_in(was).map(class => refilled(class, id, history)))
    and every pool: Id { has_pool(now, pool) == has_pool(was, pool) }
}

proof fn refilled_by_child(now: [Node], was: [Node], id: Id, history: History) {
  require now.size == was.size, every at, node in now { is_refilled(node, was[at], id, history) }
  claim identical(
    now.flat_map(it => classes_in(it)),
    was.flat_map(it => classes_in(it)).map(class => refilled(class, id, history)),
  )

  if now.size > 0 {
    refilled_by_child(now[..now.size - 1], was[..now.size - 1], id, history)
  }
}

proof fn copies_are_counted(node: Node) {
  claim every class: Class { copies_in(node, class) == classes_in(node).count_of(class) }

  if node is :pool(pool) {
    prove every child in pool.children {
      every class: Class { copies_in(child, class) == classes_in(child).count_of(class) }
    } by {
      copies_are_counted(child)
    }

    prove every class: Class {
      copies_under(pool, class) == classes_under(pool).count_of(class)
    } by {
      copies_by_child(pool.children, class)
    }
  }
}

proof fn copies_by_child(nodes: [Node], class: Class) {
  require every node in nodes { copies_in(node, class) == classes_in(node).count_of(class) }
  claim nodes.sum(node => copies_in(node, class))
    == nodes.flat_map(node => classes_in(node)).count_of(class)

  if nodes.size > 0 { copies_by_child(nodes[..nodes.size - 1], class) }
}

proof fn class_ids_are_listed(node: Node) {
  claim every id: Id { is_listed(node, id) }

  if node is :pool(pool) {
    prove every child in pool.children {
      every id: Id { is_listed(child, id) }
    } by {
      class_ids_are_listed(child)
    }

    prove every id: Id { is_listed(node, id) } by { listed_by_child(pool.children, id) }
  }
}

spec fn is_listed(node: Node, id: Id) -> Bool {
  classes_in(node).count(class => class.id == id) <= all_ids(node).count_of(id)
}

proof fn listed_by_child(nodes: [Node], id: Id) {
  require every node in nodes { is_listed(node, id) }
  claim nodes.flat_map(node => classes_in(node)).count(class => class.id == id)
    <= nodes.flat_map(node => all_ids(node)).count_of(id)

  if nodes.size > 0 { listed_by_child(nodes[..nodes.size - 1], id) }
}

proof fn without_one_more(
  kept: [Node],
  left: [Node],
  nodes: [Node],
  at: Int,
  id: Id,
  handed: Tail?,
) {
  require 0 <= at < nodes.size
  require is_without(kept, nodes[..at], id, handed), is_without(left, [nodes[at]], id, handed)
  claim is_without(kept + left, nodes[..at + 1], id, handed)

  prove identical(nodes[..at + 1], nodes[..at] + [nodes[at]])
}
