// The outline of classes and the pools that they're nested in.
import json { Json }
import ./history { Cell, History, Ratio, all_know, sum_of, total_at }
import ./judgment { Judgment, Tail }

part proofs/outline

pub type Id = Int where 0 <= it <= 1_000_000_000

// What the analyst wants done with a pool.
pub type Choice is Json = suggested | pool | split

pub data Class is Json { id: Id, name: Text, history: History, judgment: Judgment = Judgment {} }

pub fn Class.left_out_ratios(self) -> List<Ratio> {
  if @judgment.left_out.is_empty() { return [] }
  @history.ratios().filter(ratio => @judgment.left_out.has(ratio.cell))
}

// A pool stores no history of its own, so it can't disagree with what's in it.
pub data Pool is Json {
  id: Id,
  name: Text,
  choice: Choice = :suggested,
  children: List<Node> = [],
  judgment: Judgment = Judgment {},
}

pub type Node is Json = class(Class) | pool(Pool)

pub fn Node.id(self) -> Id {
  match self {
    :class(class) => class.id
    :pool(pool) => pool.id
  }
}

pub fn Node.name(self) -> Str {
  match self {
    :class(class) => class.name
    :pool(pool) => pool.name
  }
}

pub fn Node.judgment(self) -> read Judgment {
  match self {
    :class(class) => class.judgment
    :pool(pool) => pool.judgment
  }
}

// Whether this node has any judgment, or one under it does.
pub fn Node.is_judged(self) -> Bool {
  claim result or identical(unjudged(self), self)

  proof maps_go_by_entries()
  not @judgment().is_empty() or (self is :pool(pool) and pool.children.any(it => it.is_judged()))
}

pub fn Node.without_judgment(self) -> Node {
  claim identical(result, unjudged(self))

  match self {
    :class(class) => :class(Class { ..class, judgment: Judgment {} })
    :pool(pool) => {
      children = pool.children.map(child => child.without_judgment())
      :pool(Pool { ..pool, children, judgment: Judgment {} })
    }
  }
}

// The same outline, names, choices and histories, with no judgment anywhere.
pub spec fn unjudged(node: Node) -> Node {
  match node {
    :class(class) => :class(Class { ..class, judgment: Judgment {} })
    :pool(pool) => :pool(Pool {
      ..pool,
      children: pool.children.map(child => unjudged(child)),
      judgment: Judgment {},
    })
  }
}

// Every class at or under this node, from the top of the outline down.
pub fn Node.classes(self) -> List<Class> {
  claim identical(result, classes_in(self))

  match self {
    :class(class) => [class]
    :pool(pool) => pool.children.flat_map(child => child.classes())
  }
}

pub spec fn classes_in(node: Node) -> [Class] {
  match node {
    :class(class) => [class]
    :pool(pool) => pool.children.flat_map(child => classes_in(child))
  }
}

// The ids of this node and of every class and pool under it, from the top down.
pub spec fn all_ids(node: Node) -> [Id] {
  match node {
    :class(class) => [class.id]
    :pool(pool) => [pool.id] + pool.children.flat_map(child => all_ids(child))
  }
}

// The id of this node and of each one under it, with the tail that it takes: its own, or else that
// of the nearest pool above that has one. How the pools are set doesn't come into it.
pub spec fn tails_in(node: Node, above: Tail?) -> [(Id, Tail?)] {
  taken = node.judgment().tail else above
  match node {
    :class(class) => [(class.id, taken)]
    :pool(pool) => [(pool.id, taken)] + pool.children.flat_map(child => tails_in(child, taken))
  }
}

// Each row has one place among the tails, and what's there is the same however the pools are set.
pub proof fn tails_ignore_choices(a: Node, b: Node, above: Tail?) {
  require differ_in_choices(a, b)
  claim tails_in(a, above) == tails_in(b, above)
  claim tails_in(a, above).map(it => it.0) == all_ids(a)

  if a is :pool(x) and b is :pool(y) {
    taken = x.judgment.tail else above
    prove every at, child in x.children { have_same_tails(child, y.children[at], taken) } by {
      tails_ignore_choices(child, y.children[at], taken)
    }

    tails_by_child(x.children, y.children, taken)
  }
}

// The two outlines are the same, apart from which pools are set to pool or split.
spec fn differ_in_choices(a: Node, b: Node) -> Bool {
  match (a, b) {
    (:class(x), :class(y)) => identical(x, y)
    (:pool(x), :pool(y)) => x.id == y.id
      and identical(x.judgment, y.judgment)
      and x.children.size == y.children.size
      and every i in 0..x.children.size { differ_in_choices(x.children[i], y.children[i]) }
    else => false
  }
}

pub fn Node.history(self) -> History {
  claim every cell: Cell { result.at(cell) == total_of(self, cell) }

  histories = @classes().map(class => class.history)
  sum_of(histories)
}

// What a node's history holds at a cell.
pub spec fn total_of(node: Node, cell: Cell) -> Int? {
  if is_known(node, cell) { added_up(node, cell) } else { none }
}

spec fn is_known(node: Node, cell: Cell) -> Bool {
  classes_in(node).size > 0
    and every class in classes_in(node) { class.history.at(cell) is not none }
}

spec fn added_up(node: Node, cell: Cell) -> Int {
  classes_in(node).sum(class => Int(class.history.at(cell) else 0))
}

// A parent's history is the exact sum of its children's, and is missing wherever one of theirs is.
// An empty pool has no claims, and so is no part of the sum.
pub proof fn parent_is_sum_of_children(pool: Pool, cell: Cell) {
  spec children_know = every child in pool.children {
    classes_in(child).size == 0 or total_of(child, cell) is not none
  }

  spec has_classes = classes_in(:pool(pool)).size > 0
  claim (total_of(:pool(pool), cell) is not none) == (has_classes and children_know)
  claim if total_of(:pool(pool), cell) is some(total) {
    total == pool.children.sum(child => total_of(child, cell) else 0)
  }

  adds_up_by_child(pool.children, cell)
}

// The outline as it stood before anything was paid in `year`, with only the judgment that a trial
// may use.
pub fn Node.before(self, year: Int) -> Node {
  claim every class in classes_in(result) {
    every cell, _ in class.history.totals { cell.paid_in() < year }
  }

  claim has_no_factors(result)

  // Nothing else is hidden.
  claim all_ids(result) == all_ids(self)
  claim are_cut_at(classes_in(result), classes_in(self), year)

  match self {
    :class(class) => :class(Class {
      ..class,
      history: class.history.before(year),
      judgment: class.judgment.before(year),
    })
    :pool(pool) => {
      children = pool.children.map(child => child.before(year))
      proof cut_by_child(children, pool.children, year)
      :pool(Pool { ..pool, children, judgment: Judgment {} })
    }
  }
}

// No factor is chosen for this node, or for any under it.
pub spec fn has_no_factors(node: Node) -> Bool {
  node.judgment().factors.is_empty() and match node {
    :class(_) => true
    :pool(pool) => every child in pool.children { has_no_factors(child) }
  }
}

// Each class in `past` has just the figures from before `year` of the one in its place in `whole`,
// leaves out the same ratios among them by hand, and has its switch the same way.
pub spec fn are_cut_at(past: [Class], whole: [Class], year: Int) -> Bool {
  past.size == whole.size and every at, class in whole {
    past[at].judgment.leaves_out_extremes == class.judgment.leaves_out_extremes
      and every cell: Cell {
        past[at].history.at(cell)
            == if cell.paid_in() < year { class.history.at(cell) } else { none }
          and past[at].judgment.left_out.has(cell)
            == (cell.paid_in() < year and class.judgment.left_out.has(cell))
      }
  }
}
