// Bringing pasted classes into a book. Classes are told apart by name, so pasting one again, as
// with a new year's figures, replaces it and doesn't count it twice.
import unicode
import ./book { Book, root_id }
import ./history { History }
import ./outline { Class, Id, Pool }
import ./paste { Pasted, read_paste }

fn is_same_name(a: Str, b: Str) -> Bool { unicode.name_key(a) == unicode.name_key(b) }

pub fn class_named(book: Book, name: Str) -> Class? {
  book.top().classes().first_where(class => is_same_name(class.name, name))
}

// Says what's wrong with a new name for a class or a pool, if anything is.
pub fn name_problem(book: Book, id: Id, name: Str) -> Text? {
  if unicode.trim(name).is_empty() { return "Give it a name." }
  is_class = book.find(id)?.node is some(:class(_))
  if is_class and class_named(book, name) is some(other) and other.id != id {
    return "There's already a class called {other.name}."
  }

  none
}

// A class that's ready to go in. `pools` is the way down to it from the top of the book.
pub data Arrival { pools: List<Text>, name: Text, history: History }

pub data BadName { reason: Text }

// `name` is for figures that were pasted with no name above them.
pub fn arrivals_of(pasted: [Pasted], name: Str) -> List<Arrival> {
  var arrivals = List<Arrival>()
  for block in pasted {
    var pools = block.path
    found = pools.pop() else Text(unicode.trim(name))
    if found.is_empty() { fail BadName { reason: "Give the class a name." } }
    if arrivals.any(other => is_same_name(other.name, found)) {
      fail BadName { reason: "Two of these are called {found}. Give each class its own name." }
    }

    arrivals.push(Arrival { pools, name: found, history: block.history })
  }

  arrivals
}

// Returns the classes' ids. `into` takes the new ones that name no pool. If it has gone, as when
// the example is cleared, the top of the book stands in for it.
pub fn add_arrivals(edit book: Book, arrivals: [Arrival], into: Id) -> List<Id> {
  // Ids are used again, so this is settled before a new pool can take the id of one that has gone.
  home = if book.find(into)?.node is some(:pool(_)) { into } else { root_id }
  arrivals.map(arrival => add_arrival(edit book, arrival, home))
}

// Returns the class's id. One that's replaced stays where the analyst had put it.
fn add_arrival(edit book: Book, arrival: Arrival, into: Id) -> Id {
  if class_named(book, arrival.name) is some(existing) {
    book.set_history(existing.id, arrival.history)
    return existing.id
  }

  if arrival.pools.is_empty() { return book.add_class(into, arrival.name, arrival.history) }
  (parent, new_pools) = follow(book.root, arrival.pools)
  book.add_class(parent, arrival.name, arrival.history, new_pools: new_pools)
}

// Goes down through the pools with these names. Returns the last that's there, and the names left.
fn follow(outer: Pool, names: [Text]) -> (Id, List<Text>) {
  next = names.first() else return (outer.id, [])
  for child in outer.children {
    if child is :pool(pool) and is_same_name(pool.name, next) { return follow(pool, names[1..]) }
  }

  (outer.id, names)
}

// Where each class would be. This tries the paste on a copy, so that it can't differ from saving.
pub fn paths_after(arrivals: [Arrival], book: Book, into: Id) -> List<List<Text>> {
  var after = copy book
  ids = add_arrivals(edit after, arrivals, into)
  ids.map(id => after.path_to(id) else panic("every arrival is in the book"))
}

// The doubts about each arrival, as it joins those before it and the classes that stay.
pub fn doubts_about(arrivals: [Arrival], book: Book) -> List<List<Text>> {
  replaced = Set.of(arrivals.map(it => unicode.name_key(it.name)))
  staying = book.top().classes().filter(class => not replaced.has(unicode.name_key(class.name)))
  var others = staying.map(it => (it.name, it.history))
  var found = List<List<Text>>()
  for arrival in arrivals {
    found.push(doubts(arrival.history, others))
    others.push((arrival.name, arrival.history))
  }

  found
}

// Things about a history that are allowed, but are likelier to be a slip. `others` are the classes
// that it would sit beside.
fn doubts(history: History, others: [(Text, History)]) -> List<Text> {
  var doubts = List<Text>()
  changes = history.totals.filter_map((cell, _) => if cell.age > 1 {
    history.paid_during(cell)
  } else {
    none
  })

  if history.totals.any((cell, total) => total == 0 and (history.paid_during(cell) else 0) < 0) {
    doubts.push("A running total drops to 0. If that figure isn't known, leave it blank.")
  } else if changes.count(change => change < 0) * 2 > changes.size {
    doubts.push("Most of these totals fall. Are they each year's payments, and not running totals?")
  }

  if others.first_where(((_, other)) => other == history) is some((twin, _)) {
    doubts.push("{twin} has the very same figures, so these claims may be counted twice.")
  }

  doubts
}

const example_text: Str = embed "example.tsv"

// An invented book, in which one class has been filed in the wrong pool.
pub fn example_book() -> Book {
  arrivals = arrivals_of(read_paste(example_text, :running, 2026), "") catch _ {
    panic("the example is readable")
  }

  var book = Book()
  _ = add_arrivals(edit book, arrivals, root_id)
  Book { ..book, is_own: false }
}
