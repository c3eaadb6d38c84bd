// What saving a paste would do, and what in it looks like a slip.
import ./book { Book }
import ./history { History }
import ./intake { Arrival }
import ./names { is_same_name, plain_name }
import ./outline { Class, Id }
import ./paste { path_in }
import ./placement { add_arrivals, below_top }
import ./projection { date_of }
import ./totals { pool_sums }

// Where each class would be. This tries the paste on a copy, so that it can't differ from saving.
pub fn paths_after(arrivals: [Arrival], book: Book, into: Id) -> List<List<Text>> {
  var after = copy book
  ids = add_arrivals(edit after, arrivals, into)
  ids.map(id => after.path_to(id) else panic("every arrival is in the book"))
}

// The year of the book's latest payments, once the arrivals are saved.
pub fn date_after(arrivals: [Arrival], book: Book) -> Int? {
  date_of(staying(arrivals, book).map(it => it.history) + arrivals.map(it => it.history))
}

// The classes that no arrival replaces.
fn staying(arrivals: [Arrival], book: Book) -> List<Class> {
  replaced = Set.of(arrivals.map(it => plain_name(it.name)))
  book.top().classes().filter(class => not replaced.has(plain_name(class.name)))
}

// The doubts about each arrival, as it joins those before it and the classes that stay. Whether
// it's a pool's total goes by the book as it will be once they're all saved.
pub fn doubts_about(arrivals: [Arrival], book: Book, into: Id) -> List<List<Text>> {
  var after = copy book
  ids = add_arrivals(edit after, arrivals, into)
  pools = pool_sums(after)

  var others = staying(arrivals, book).map(it => (it.name, it.history))
  path_names = others.map(it => it.0).filter(name => name.contains("›"))
  var found = List<List<Text>>()
  for at, arrival in arrivals {
    var about_it = doubts(arrival.history, others)
    if doubt_of_place(arrival, after, ids[at]) is some(doubt) { about_it.insert(0, doubt) }
    if path_names.first_where(name => spells_out(name, arrival)) is some(name) {
      about_it.push(
        "This won't replace the class that's called “{name}”, so these claims may be counted twice. Rename or delete that one."
      )
    }

    // If a pool and one inside it both match, the inner one says more.
    if pools.last_where(it => it.is_repeated_by(ids[at], arrival.history)) is some(pool) {
      about_it.push(
        "This equals the sum of {pool.name}'s other classes, so these claims may be counted twice."
      )
    }

    found.push(about_it)
    others.push((arrival.name, arrival.history))
  }

  found
}

// An older book may have a class that's named by a whole name line, such as "Motor › Vans".
fn spells_out(name: Str, arrival: Arrival) -> Bool {
  path_in(name) is some(path)
    and is_same_name(path.join(">"), (arrival.pools + [arrival.name]).join(">"))
}

// A class that's replaced stays where it is. If its name line says otherwise, it may well be
// another class of the same name.
fn doubt_of_place(arrival: Arrival, after: Book, id: Id) -> Text? {
  if arrival.pools.is_empty() { return none }
  var path = after.path_to(id) else panic("every arrival is in the book")
  name = path.pop() else panic("a path has a name")
  pools = below_top(arrival.pools, after)
  (saved, named) = (place_of(path, after), place_of(pools, after))
  if path.is_empty() == pools.is_empty() and is_same_name(saved, named) { return none }
  "The saved {name} is in {saved}, but this one names {named}. Saving replaces its figures, and leaves it in {saved}. A different name keeps both classes."
}

fn place_of(pools: [Text], book: Book) -> Text {
  if pools.is_empty() { book.root.name } else { pools.join(" › ") }
}

// Things about a history that are allowed, but are likelier to be a slip. `others` are the classes
// that it would sit beside.
fn doubts(history: History, others: [(Text, History)]) -> List<Text> {
  var doubts = List<Text>()
  changes = history.totals.filter_map((cell, _) => if cell.age > 1 {
    history.paid_during(cell)
  } else {
    none
  })

  if history.totals.any((cell, total) => total == 0 and (history.paid_during(cell) else 0) < 0) {
    doubts.push("A running total drops to 0. If that figure isn't known, leave it blank.")
  } else if changes.count(change => change < 0) * 2 > changes.size {
    doubts.push("Most of these totals fall. Are they each year's payments, and not running totals?")
  }

  if others.first_where(((_, other)) => other.totals == history.totals) is some((twin, _)) {
    doubts.push("{twin} has the very same figures, so these claims may be counted twice.")
  }

  doubts
}
