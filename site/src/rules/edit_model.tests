// Compares every edit of a book with a slow, plain version, which is a list of items that each name
// their pool.
import ./book { Book, root_id }
import ./factor { Factor }
import ./helpers { triangle }
import ./history { Age, History }
import ./judgment { Judgment, Tail }
import ./outline { Choice, Class, Id, Node, Pool }

// Only a class has a history. Those in one pool are in the list's order.
data Item {
  id: Id,
  parent: Id?,
  name: Text,
  history: History? = none,
  choice: Choice = :suggested,
  judgment: Judgment = Judgment {},
}

// Each u8 picks an item, or an id that nothing has.
type Edit =
  | add_pool(u8)
  | add_class(u8)
  | rename(u8)
  | set_history(u8)
  | choose(u8, Choice)
  | choose_everywhere(Choice)
  | judge(u8, has_tail: Bool)
  | move(u8, u8, u8?)
  | remove(u8)

type Edits = List<Edit> where it.size <= 20

const absent: Id = 999

fn pick(items: [Item], n: u8) -> Id { items.get(Int(n) % (items.size + 1))?.id else absent }

fn place_of(items: [Item], id: Id?) -> Int? { items.find_where(item => item.id == id) }

fn is_pool(items: [Item], id: Id) -> Bool { items.any(it => it.id == id and it.history is none) }

fn is_inside(items: [Item], id: Id?, outer: Id) -> Bool {
  at = place_of(items, id) else return false
  id == outer or is_inside(items, items[at].parent, outer)
}

fn node_of(items: [Item], item: Item) -> Node {
  if item.history is some(history) {
    return :class(Class { id: item.id, name: item.name, history, judgment: item.judgment })
  }

  children = items.filter(it => it.parent == item.id).map(child => node_of(items, child))
  :pool(Pool {
    id: item.id,
    name: item.name,
    choice: item.choice,
    children,
    judgment: item.judgment,
  })
}

fn move(edit items: List<Item>, id: Id, parent: Id, before: Id?) -> Bool {
  at = place_of(items, id) else return false
  if not is_pool(items, parent) or is_inside(items, parent, id) { return false }
  item = items.remove(at)
  ahead = items.find_where(it => it.id == before and it.parent == parent) else items.size
  items.insert(ahead, Item { ..item, parent })
  true
}

fn remove(edit items: List<Item>, id: Id) {
  parent = items.first_where(it => it.id == id)?.parent else return
  tail = items.first_where(it => it.id == id)?.judgment.tail.map(it => copy it)
  for edit item in items {
    if item.parent == id and item.judgment.tail is none { item.judgment.tail = tail }
  }

  for child in items.filter(it => it.parent == id) { _ = move(edit items, child.id, parent, id) }
  items.retain(it => it.id != id)
}

// `turn` makes each new name and figure differ from those before it.
fn apply(edit book: Book, edit items: List<Item>, change: Edit, turn: Int) {
  (name, history) = ("Name {turn}", triangle(2026, [[turn]]))
  match change {
    :add_pool(n) => {
      parent = pick(items, n)
      id = book.add_pool(parent, name)
      if is_pool(items, parent) { items.push(Item { id, parent, name }) }
    }
    :add_class(n) => {
      parent = pick(items, n)
      id = book.add_class(parent, name, history)
      if is_pool(items, parent) { items.push(Item { id, parent, name, history }) }
    }
    :rename(n) => {
      id = pick(items, n)
      book.rename(id, name)
      for edit item in items {
        if item.id == id { item.name = name }
      }
    }
    :set_history(n) => {
      id = pick(items, n)
      book.set_history(id, history)
      for edit item in items {
        if item.id == id and item.history is not none { item.history = history }
      }
    }
    :choose(n, choice) => {
      id = pick(items, n)
      book.choose(id, choice)
      for edit item in items {
        if item.id == id { item.choice = choice }
      }
    }
    :choose_everywhere(choice) => {
      book.choose_everywhere(choice)
      for edit item in items { item.choice = choice }
    }
    :judge(n, has_tail) => {
      id = pick(items, n)
      var judgment = Judgment {}
      judgment.set_factor(2, Factor(2_0000 + turn))
      if has_tail {
        judgment.tail = Tail { factor: Factor(1_0000 + turn), age: Age(turn + 2) }
      }

      book.set_judgment(id, judgment)
      for edit item in items {
        if item.id == id { item.judgment = judgment }
      }
    }
    :move(n, into, ahead) => {
      (id, parent, before) = (pick(items, n), pick(items, into), ahead.map(it => pick(items, it)))
      is_made = move(edit items, id, parent, before)
      expect book.move(id, parent, before) == is_made
    }
    :remove(n) => {
      id = pick(items, n)
      book.remove(id)
      remove(edit items, id)
    }
  }
}

// These make Whole book(pool(class, pool(class, class)), class).
const start: List<Edit> = [
  :add_pool(0), :add_class(1), :add_pool(1), :add_class(3), :add_class(3), :add_class(0),
]

test "edits agree with the plain version" (edits: Edits) {
  var book = Book()
  var items: List<Item> = [Item { id: root_id, parent: none, name: "Whole book" }]
  for turn, change in start + edits {
    apply(edit book, edit items, change, turn)
    top = items.first_where(it => it.parent is none) else panic("the top stays")
    expect book.top() == node_of(items, top) and book.problem() is none
  }
}
