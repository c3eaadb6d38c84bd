// The analyst's whole document, and the changes that can be made to it.
import json { Json }
import ./history { History, max_total, ratio_of }
import ./judgment { Judgment, Tail }
import ./outline { Choice, Class, Id, Node, Pool, all_ids, classes_in, tails_in, unjudged }
import ./study { TrialCount }

part proofs/book

pub const root_id: Id = 0
pub const root_name = "Whole book"

// These keep the sums within an Int, and the saved JSON shallow enough to be read back.
pub const max_classes = 200
pub const max_levels = 12

// The root has no default, or any JSON object would pass for an empty book.
// `is_own` says that the analyst began it from empty, so it isn't the example, whatever it holds.
pub data Book is Json { root: Pool, trial_count: TrialCount = 1, is_own: Bool = false }

pub fn Book.new() -> Book {
  Book { root: Pool { id: root_id, name: root_name }, is_own: true }
}

pub fn Book.top(self) -> Node { :pool(@root) }

// A class or a pool, with the id of the pool that it's directly in.
pub data Placed { node: Node, parent: Id?, level: Int }

// Everything in the outline, from the top down.
pub fn Book.entries(self) -> List<Placed> { entries_of(@top(), none, 1) }

fn entries_of(node: Node, parent: Id?, level: Int) -> List<Placed> {
  claim result.map(it => it.node.id()) == all_ids(node)
  claim every placed in result {
    if placed.node is :pool(pool) { has_pool(node, pool.id) }
  }

  var entries: List<Placed> = [Placed { node, parent, level }]
  if node is :pool(pool) {
    for child in pool.children { entries.append(entries_of(child, pool.id, level + 1)) }
  }

  entries
}

// This node, or one under it, is a pool with that id.
pub spec fn has_pool(node: Node, id: Id) -> Bool {
  node is :pool(pool) and (pool.id == id or any child in pool.children { has_pool(child, id) })
}

pub fn Book.find(self, id: Id) -> Placed? {
  claim if result?.node is some(:pool(_)) { has_pool(@top(), id) }

  @entries().first_where(it => it.node.id() == id)
}

// The pools that something could move to. That leaves out where it is, and all that's inside it.
pub fn Book.destinations(self, id: Id) -> List<Id> {
  placed = @find(id) else return []
  inside = entries_of(placed.node, none, 1).map(it => it.node.id())
  pools = @entries().filter(it => it.node is :pool(_)).map(it => it.node.id())
  pools.filter(pool => pool != placed.parent and not inside.has(pool))
}

// No two classes have the same id, and the top has the one that's kept for it.
pub spec fn is_sound(book: Book) -> Bool {
  book.root.id == root_id
    and every id: Id { classes_under(book.root).count(class => class.id == id) <= 1 }
}

// Says why the page can't work with this book, if it can't.
pub fn Book.problem(self) -> Text? {
  claim if result is none { is_sound(self) and all_ids(@top()).all_distinct(id => id) }

  proof class_ids_are_listed(@top())
  entries = @entries()
  classes = @top().classes()
  if classes.size > max_classes { return "A book can hold up to {max_classes} classes." }
  if entries.any(it => it.level > max_levels) {
    return "An outline can be {max_levels} levels deep."
  }

  has_own_ids = @root.id == root_id and Set.of(entries.map(it => it.node.id())).size == entries.size
  is_in_range = classes.all(class => class.history.totals.all((_, total) => total <= max_total))
  is_judged_soundly = entries.all(it => has_sound_judgment(it.node))
  if has_own_ids and is_in_range and is_judged_soundly { none } else { "The book is damaged." }
}

// Each ratio that it leaves out is there, no step leads to age 1, and a pool has no switch.
fn has_sound_judgment(node: Node) -> Bool {
  if node is :pool(pool) and pool.judgment.leaves_out_extremes { return false }
  not node.judgment().factors.has(1) and node.judgment().left_out.all(cell => {
    node is :class(class) and class.history.ratio_at(cell) is not none
  })
}

// The lowest ids that are free.
fn Book.unused_ids(self, count: Int) -> List<Id> {
  claim every id in result { not all_ids(@top()).has(id) }

  used = Set.of(@entries().map(it => it.node.id()))
  var ids = List<Id>()
  var id: Id = 0
  while ids.size < count {
    if not used.has(id) { ids.push(id) }
    id += 1
  }

  ids
}

// Runs `change` on the class or pool with this id, if it's there.
fn change_child(edit outer: Pool, id: Id, change: fn(edit Node)) {
  for edit child in outer.children {
    if child.id() == id { return change(edit child) }
    if edit child is :pool(pool) { change_child(edit pool, id, change) }
  }
}

fn Book.change_pool(edit self, id: Id, change: fn(edit Pool)) {
  if id == root_id { return change(edit @root) }
  change_child(edit @root, id, node => if edit node is :pool(pool) { change(edit pool) })
}

pub fn Book.add_pool(edit self, parent: Id, name: Str) -> Id {
  id = @unused_ids(1)[0]
  @change_pool(parent, pool => pool.children.push(:pool(Pool { id, name })))
  id
}

// `new_pools` are made on the way down from `parent` to the class.
pub fn Book.add_class(
  edit self,
  parent: Id,
  name: Str,
  history: History,
  new_pools: [Text] = [],
) -> Id {
  claim @root.id == old @root.id
  claim every class in classes_under(old @root) { class.id != result }
  claim every pool: Id {
    if has_pool(old @top(), pool) { has_pool(@top(), pool) }
  }

  // It's in the book once, and so is all that was there before.
  claim if has_pool(old @top(), parent) {
    is_permutation(
      classes_under(@root),
      classes_under(old @root) + [Class { id: result, name, history }],
    )
  }

  spec was = @top()
  proof class_ids_are_listed(was)
  ids = @unused_ids(new_pools.size + 1)
  id = ids[new_pools.size]
  var node: Node = :class(Class { id, name, history })
  for at, pool_name in reverse new_pools {
    invariant identical(classes_in(node), [Class { id, name, history }])

    node = :pool(Pool { id: ids[at], name: pool_name, children: [node] })
  }

  _ = put_in(edit @root, node, parent, none)
  proof copies_are_counted(was)
  proof copies_are_counted(node)
  proof copies_are_counted(@top())
  id
}

pub fn Book.rename(edit self, id: Id, name: Str) {
  @change_pool(id, pool => pool.name = name)
  change_child(edit @root, id, node => if edit node is :class(class) { class.name = name })
}

pub fn Book.set_history(edit self, id: Id, history: History) {
  claim @root.id == old @root.id
  claim every pool: Id { has_pool(@top(), pool) == has_pool(old @top(), pool) }
  claim identical(
    classes_under(@root),
    classes_under(old @root).map(class => refilled(class, id, history)),
  )

  set_history_under(edit @root, id, history)
}

fn set_history_under(edit outer: Pool, id: Id, history: History) {
  claim outer.id == old outer.id
  claim every pool: Id {
    has_pool(:pool(outer), pool) == has_pool(:pool(old outer), pool)
  }

  claim identical(
    classes_under(outer),
    classes_under(old outer).map(class => refilled(class, id, history)),
  )

  spec was = outer.children
  for at in 0..outer.children.size {
    invariant every i in at..was.size { identical(outer.children[i], was[i]) }
    invariant every i in 0..at { is_refilled(outer.children[i], was[i], id, history) }

    match edit outer.children[at] {
      :class(class) => if class.id == id { refill(edit class, history) }
      :pool(pool) => set_history_under(edit pool, id, history)
    }
  }

  proof refilled_by_child(outer.children, was, id, history)
}

fn refill(edit class: Class, history: History) {
  claim identical(class, refilled(old class, class.id, history))

  class.judgment.left_out =
    class.judgment.left_out.filter(cell => history.ratio_at(cell) == class.history.ratio_at(cell))
  class.history = copy history
}

// The class keeps its judgment, but a ratio is put back if either of its totals changes or goes.
pub spec fn refilled(class: Class, id: Id, history: History) -> Class {
  if class.id != id { return class }
  left_out =
    class.judgment.left_out.filter(cell => ratio_of(history, cell) == ratio_of(class.history, cell))
  Class { ..class, history, judgment: Judgment { ..class.judgment, left_out } }
}

pub fn Book.set_judgment(edit self, id: Id, judgment: Judgment) {
  // It changes no history, nor anything else that the estimate before judgment comes from.
  claim identical(unjudged(@top()), unjudged(old @top())) and @trial_count == old @trial_count

  set_judgment_under(edit @root, id, judgment)
}

fn set_judgment_under(edit outer: Pool, id: Id, judgment: Judgment) {
  claim identical(unjudged(:pool(outer)), unjudged(:pool(old outer)))

  if outer.id == id { outer.judgment = copy judgment }
  for at in 0..outer.children.size {
    match edit outer.children[at] {
      :class(class) => if class.id == id { class.judgment = copy judgment }
      :pool(pool) => set_judgment_under(edit pool, id, judgment)
    }
  }
}

pub fn Book.choose(edit self, id: Id, choice: Choice) {
  @change_pool(id, pool => pool.choice = choice)
}

pub fn Book.choose_everywhere(edit self, choice: Choice) {
  for entry in @entries() { @choose(entry.node.id(), choice) }
}

// Deletes a class. A pool's children take its place, so that no class goes with it. Its factors go,
// and its tail is handed to each child that has none.
pub fn Book.remove(edit self, id: Id) {
  // Only a class with this id goes. The others stay in their order, and only their tails change.
  claim identical(
    classes_under(@root).map(class => untailed(class)),
    classes_under(old @root).filter(class => class.id != id).map(class => untailed(class)),
  )
  claim ids_under(@root) == ids_under(old @root).filter(other => other != id)

  // All that stays takes the same tail as it did.
  claim tails_of(@root.children, @root.judgment.tail)
    == tails_of(old @root.children, old @root.judgment.tail).filter(it => it.0 != id)

  @root.children = without(@root.children, id, none)
}

// `handed` is the tail of a pool that these nodes were in, and that's gone.
fn without(nodes: [Node], id: Id, handed: Tail?) -> List<Node> {
  claim is_without(result, nodes, id, handed)

  var kept = List<Node>()
  for at, node in nodes {
    // What's kept so far is all that's left of the nodes so far.
    invariant is_without(kept, nodes[..at], id, handed)

    left = left_of(node, id, handed)
    proof without_one_more(kept, left, nodes, at, id, handed)
    kept.append(left)
  }

  kept
}

fn left_of(node: Node, id: Id, handed: Tail?) -> List<Node> {
  claim is_without(result, [node], id, handed)

  judgment = Judgment { ..node.judgment(), tail: node.judgment().tail else handed }
  match node {
    :class(class) if class.id == id => []
    :class(class) => [:class(Class { ..class, judgment })]
    :pool(pool) if pool.id == id => without(pool.children, id, judgment.tail)
    :pool(pool) => [:pool(Pool { ..pool, judgment, children: without(pool.children, id, none) })]
  }
}

spec fn is_without(kept: [Node], nodes: [Node], id: Id, handed: Tail?) -> Bool {
  identical(
    kept.flat_map(it => classes_in(it)).map(class => untailed(class)),
    nodes
      .flat_map(it => classes_in(it))
      .filter(class => class.id != id)
      .map(class => untailed(class)),
  )
    and kept.flat_map(it => all_ids(it))
      == nodes.flat_map(it => all_ids(it)).filter(other => other != id)
    and every above: Tail? {
      tails_of(kept, above) == tails_of(nodes, handed else above).filter(it => it.0 != id)
    }
}

spec fn untailed(class: Class) -> Class {
  Class { ..class, judgment: Judgment { ..class.judgment, tail: none } }
}

spec fn tails_of(nodes: [Node], above: Tail?) -> [(Id, Tail?)] {
  nodes.flat_map(node => tails_in(node, above))
}

pub spec fn classes_under(pool: Pool) -> [Class] {
  pool.children.flat_map(child => classes_in(child))
}

spec fn ids_under(pool: Pool) -> [Id] { pool.children.flat_map(child => all_ids(child)) }

// Moves a class or a pool into `parent`, just ahead of `before` or else last. It returns false if
// either is missing, or if that would put a pool inside itself.
pub fn Book.move(edit self, id: Id, parent: Id, before: Id?) -> Bool {
  // No class is lost, repeated or changed.
  claim every class: Class { copies_under(@root, class) == copies_under(old @root, class) }
  claim result or identical(self, old self)

  // It isn't refused without cause.
  claim if ids_under(old @root).has(id) and has_pool_outside(old @top(), parent, id) { result }

  var root = @root
  node = take_out(edit root, id) else return false
  if not put_in(edit root, node, parent, before) { return false }
  @root = root
  true
}

// There's a pool with the id `wanted`, on a way down that doesn't pass through `moved`.
spec fn has_pool_outside(node: Node, wanted: Id, moved: Id) -> Bool {
  claim if result { has_pool(node, wanted) }

  node is :pool(pool)
    and (pool.id == wanted or any child in pool.children {
      child.id() != moved and has_pool_outside(child, wanted, moved)
    })
}

spec fn copies_in(node: Node, wanted: Class) -> Int {
  match node {
    :class(class) => if identical(class, wanted) { 1 } else { 0 }
    :pool(pool) => pool.children.sum(child => copies_in(child, wanted))
  }
}

spec fn copies_under(pool: Pool, class: Class) -> Int {
  pool.children.sum(child => copies_in(child, class))
}

fn take_out(edit outer: Pool, id: Id) -> Node? {
  claim if ids_under(old outer).has(id) { result is not none }
  claim every other: Id {
    if has_pool_outside(:pool(old outer), other, id) { has_pool(:pool(outer), other) }
  }

  claim if result is some(node) {
    every class: Class {
      copies_under(outer, class) + copies_in(node, class) == copies_under(old outer, class)
    }
  } else {
    identical(outer, old outer)
  }

  for at in 0..outer.children.size {
    invariant identical(outer, old outer)

    if outer.children[at].id() == id { return outer.children.remove(at) }
    if edit outer.children[at] is :pool(pool) and take_out(edit pool, id) is some(node) {
      return node
    }
  }

  none
}

fn put_in(edit outer: Pool, node: Node, parent: Id, before: Id?) -> Bool {
  claim result == has_pool(:pool(old outer), parent)
  claim outer.id == old outer.id
  claim every id: Id {
    if has_pool(:pool(old outer), id) { has_pool(:pool(outer), id) }
  }

  claim if result {
    every class: Class {
      copies_under(outer, class) == copies_under(old outer, class) + copies_in(node, class)
    }
  } else {
    identical(outer, old outer)
  }

  if outer.id == parent {
    at = outer.children.find_where(child => child.id() == before) else outer.children.size
    outer.children.insert(at, copy node)
    return true
  }

  for at in 0..outer.children.size {
    invariant identical(outer, old outer)

    if edit outer.children[at] is :pool(pool) and put_in(edit pool, node, parent, before) {
      return true
    }
  }

  false
}
