// Bringing pasted classes into a book. Classes are told apart by name, so pasting one again, as
// with a new year's figures, replaces it and doesn't count it twice.
import unicode
import ./book { Book, classes_under, has_pool, is_sound, refilled, root_id, root_name }
import ./history { History }
import ./outline { Class, Id, Pool }
import ./paste { Pasted, arrows, missing_name, path_in, read_paste }
import ./projection { date_of }
import ./totals { pool_sums }

part proofs/intake

fn is_same_name(a: Str, b: Str) -> Bool {
  claim result == are_alike(a, b)

  plain_name(a) == plain_name(b)
}

spec fn are_alike(a: Str, b: Str) -> Bool { key_of(a) == key_of(b) }

// The result is optional so that a proof can use it inside a count (`stet doc PROVE-MORE.grows`).
fn key_of(name: Str) -> Text? { plain_name(name) }

// Any run of spaces counts as one, since the page draws them alike.
fn plain_name(name: Str) -> Text { unicode.name_key(unicode.words(name).join(" ")) }

pub fn class_named(book: Book, name: Str) -> Class? {
  claim match result {
    some(class) => are_alike(class.name, name) and classes_under(book.root).count_of(class) > 0
    none => count_named(classes_under(book.root), name) == 0
  }

  book.top().classes().first_where(class => is_same_name(class.name, name))
}

// Says what's wrong with a new name for a class or a pool, if anything is.
pub fn name_problem(book: Book, id: Id, name: Str) -> Text? {
  if unicode.trim(name).is_empty() { return "Give it a name." }
  if arrows.first_where(it => name.contains(it)) is some(arrow) {
    return "A name can't have “{arrow}”, which a paste puts between a pool and what's in it."
  }

  is_class = book.find(id)?.node is some(:class(_))
  if is_class and class_named(book, name) is some(other) and other.id != id {
    return "There's already a class called {other.name}."
  }

  none
}

// A class that's ready to go in. `pools` is the way down to it as its name line gives it.
pub data Arrival { pools: List<Text>, name: Text, history: History }

pub data BadName { reason: Text }

// `name` is for figures that were pasted with no name above them, and is read as a name line is.
pub fn arrivals_of(pasted: [Pasted], name: Str) -> List<Arrival> {
  claim if succeeds {
    have_own_names(result) and identical(result.map(it => it.history), pasted.map(it => it.history))
  }

  var arrivals = List<Arrival>()
  for block in pasted {
    var pools = if block.path.is_empty() { typed_path(name) } else { block.path }
    found = pools.pop() else panic("a path has a name")
    if arrivals.any(other => is_same_name(other.name, found)) {
      fail BadName { reason: "Two of these are called {found}. Give each class its own name." }
    }

    arrivals.push(Arrival { pools, name: found, history: block.history })
  }

  arrivals
}

fn typed_path(name: Str) -> List<Text> {
  if unicode.trim(name).is_empty() { fail BadName { reason: "Give the class a name." } }
  path_in(name) else fail BadName { reason: missing_name }
}

// The new figures for a class that's being edited. `class` is as it was when the editing began.
pub fn revision_of(class: Class, pasted: [Pasted], book: Book) -> Arrival {
  claim if succeeds {
    classes_under(book.root).has(class)
      and result.name == class.name
      and identical([result.history], pasted.map(it => it.history))
  }

  if not book.top().classes().has(class) {
    reason =
      "Another tab has changed {class.name}. Copy any figures that you need, and start again."
    fail BadName { reason }
  }

  if pasted.size != 1 or not is_same_name(pasted[0].path.last() else class.name, class.name) {
    fail BadName { reason: "Only {class.name} goes here. For other classes, use Paste histories." }
  }

  var pools = copy pasted[0].path
  pools.pop()
  Arrival { pools, name: class.name, history: pasted[0].history }
}

// A file that was edited by hand may have a name twice, and then a paste could mean either class.
pub fn check_unambiguous(arrivals: [Arrival], book: Book) {
  claim succeeds == every it in arrivals { count_named(classes_under(book.root), it.name) <= 1 }

  classes = book.top().classes()
  for arrival in arrivals {
    if classes.count(class => is_same_name(class.name, arrival.name)) > 1 {
      reason = "The book has more than one class called {arrival.name}. Rename one of them first."
      fail BadName { reason }
    }
  }
}

pub spec fn have_own_names(arrivals: [Arrival]) -> Bool {
  every later in 0..arrivals.size {
    every earlier in 0..later { not are_alike(arrivals[earlier].name, arrivals[later].name) }
  }
}

// Returns the classes' ids. `into` takes the new ones that name no pool. If it has gone, as when
// the example is cleared, the top of the book stands in for it.
pub fn add_arrivals(edit book: Book, arrivals: [Arrival], into: Id) -> List<Id> {
  // `Book.problem` and `arrivals_of` make sure of the first and the last of these. The other only
  // leaves out a name that's too long to fit in memory.
  spec is_fair = is_sound(old book)
    and (every it in arrivals { key_of(it.name) returns _ })
    and have_own_names(arrivals)
  claim result.size == arrivals.size
  claim if is_fair {
    is_sound(book)
      and (every at, arrival in arrivals { has_arrived(arrival, result[at], book, old book) })
      and are_others_kept(arrivals, book, old book)
  }

  // Ids are used again, so this is settled before a new pool can take the id of one that has gone.
  home = if book.find(into)?.node is some(:pool(_)) { into } else { root_id }
  var ids = List<Id>()
  for at, arrival in arrivals {
    invariant if is_fair { is_sound(book) and has_pool(book.top(), home) }
    invariant if is_fair {
      every done in 0..at { has_arrived(arrivals[done], ids[done], book, old book) }
    }

    invariant if is_fair {
      every later in arrivals[at..] {
        count_named(classes_under(book.root), later.name)
          == count_named(classes_under(old book.root), later.name)
      }
    }

    spec before = book
    ids.push(add_arrival(edit book, arrival, home))

    // The names differ, so this leaves both the earlier arrivals and the later ones alone.
    prove every other in 0..arrivals.size {
      if is_fair and other != at {
        is_untouched(arrivals[other], classes_under(book.root), classes_under(before.root))
      }
    }
  }

  ids
}

// The class is in the book with the pasted figures. It's there once, unless the book already had
// its name twice, which `check_unambiguous` refuses.
pub spec fn has_arrived(arrival: Arrival, id: Id, now: Book, was: Book) -> Bool {
  classes = classes_under(now.root)
  count_named(classes, arrival.name) == max(count_named(classes_under(was.root), arrival.name), 1)
    and count_holding(classes, arrival, id) == 1
}

spec fn count_holding(classes: [Class], arrival: Arrival, id: Id) -> Int {
  classes.count(
    class => class.id == id
      and are_alike(class.name, arrival.name)
      and identical(class.history, arrival.history)
  )
}

// No class with any other name is added, lost, repeated or changed.
pub spec fn are_others_kept(arrivals: [Arrival], now: Book, was: Book) -> Bool {
  every class: Class {
    (any arrival in arrivals { are_alike(arrival.name, class.name) })
      or classes_under(now.root).count_of(class) == classes_under(was.root).count_of(class)
  }
}

spec fn count_named(classes: [Class], name: Str) -> Int {
  classes.count(class => are_alike(class.name, name))
}

// Returns the class's id. One that's replaced stays where the analyst had put it.
fn add_arrival(edit book: Book, arrival: Arrival, into: Id) -> Id {
  spec is_fair = is_sound(old book) and has_pool(old book.top(), into)
  claim if is_fair { is_sound(book) and has_pool(book.top(), into) }
  claim if is_fair { has_arrived(arrival, result, book, old book) }
  claim if is_fair { are_others_kept([arrival], book, old book) }
  claim if is_fair {
    every other: Arrival {
      are_alike(arrival.name, other.name)
        or is_untouched(other, classes_under(book.root), classes_under(old book.root))
    }
  }

  spec was = classes_under(book.root)
  if class_named(book, arrival.name) is some(existing) {
    book.set_history(existing.id, arrival.history)
    proof if is_fair { after_replacing(was, existing, arrival) }
    return existing.id
  }

  (parent, new_pools) = if arrival.pools.is_empty() {
    (into, List<Text>())
  } else {
    follow(book.root, below_top(arrival.pools, book))
  }

  id = book.add_class(parent, arrival.name, arrival.history, new_pools: new_pools)
  proof if is_fair { after_adding(classes_under(book.root), was, arrival, id) }
  id
}

// A name line may begin with "Whole book", or with what that's been renamed to, unless a pool
// directly in it has that name too.
fn below_top(pools: [Text], book: Book) -> [Text] {
  first = pools.first() else return pools
  is_top = is_same_name(first, root_name)
    or (is_same_name(first, book.root.name) and follow(book.root, [first]).0 == root_id)
  if is_top { pools[1..] } else { pools }
}

// Goes down through the pools with these names. Returns the last that's there, and the names left.
fn follow(outer: Pool, names: [Text]) -> (Id, List<Text>) {
  claim has_pool(:pool(outer), result.0)

  next = names.first() else return (outer.id, [])
  for child in outer.children {
    if child is :pool(pool) and is_same_name(pool.name, next) { return follow(pool, names[1..]) }
  }

  (outer.id, names)
}

// Where each class would be. This tries the paste on a copy, so that it can't differ from saving.
pub fn paths_after(arrivals: [Arrival], book: Book, into: Id) -> List<List<Text>> {
  var after = copy book
  ids = add_arrivals(edit after, arrivals, into)
  ids.map(id => after.path_to(id) else panic("every arrival is in the book"))
}

// The year of the book's latest payments, once the arrivals are saved.
pub fn date_after(arrivals: [Arrival], book: Book) -> Int? {
  date_of(staying(arrivals, book).map(it => it.history) + arrivals.map(it => it.history))
}

// The classes that no arrival replaces.
fn staying(arrivals: [Arrival], book: Book) -> List<Class> {
  replaced = Set.of(arrivals.map(it => plain_name(it.name)))
  book.top().classes().filter(class => not replaced.has(plain_name(class.name)))
}

// The doubts about each arrival, as it joins those before it and the classes that stay. Whether
// it's a pool's total goes by the book as it will be once they're all saved.
pub fn doubts_about(arrivals: [Arrival], book: Book, into: Id) -> List<List<Text>> {
  var after = copy book
  ids = add_arrivals(edit after, arrivals, into)
  pools = pool_sums(after)

  var others = staying(arrivals, book).map(it => (it.name, it.history))
  path_names = others.map(it => it.0).filter(name => name.contains("›"))
  var found = List<List<Text>>()
  for at, arrival in arrivals {
    var about_it = doubts(arrival.history, others)
    if doubt_of_place(arrival, after, ids[at]) is some(doubt) { about_it.insert(0, doubt) }
    if path_names.first_where(name => spells_out(name, arrival)) is some(name) {
      about_it.push(
        "This won't replace the class that's called “{name}”, so these claims may be counted twice. Rename or delete that one."
      )
    }

    // If a pool and one inside it both match, the inner one says more.
    if pools.last_where(it => it.is_repeated_by(ids[at], arrival.history)) is some(pool) {
      about_it.push(
        "This equals the sum of {pool.name}'s other classes, so these claims may be counted twice."
      )
    }

    found.push(about_it)
    others.push((arrival.name, arrival.history))
  }

  found
}

// An older book may have a class that's named by a whole name line, such as "Motor › Vans".
fn spells_out(name: Str, arrival: Arrival) -> Bool {
  path_in(name) is some(path)
    and is_same_name(path.join(">"), (arrival.pools + [arrival.name]).join(">"))
}

// A class that's replaced stays where it is. If its name line says otherwise, it may well be
// another class of the same name.
fn doubt_of_place(arrival: Arrival, after: Book, id: Id) -> Text? {
  if arrival.pools.is_empty() { return none }
  var path = after.path_to(id) else panic("every arrival is in the book")
  name = path.pop() else panic("a path has a name")
  pools = below_top(arrival.pools, after)
  (saved, named) = (place_of(path, after), place_of(pools, after))
  if path.is_empty() == pools.is_empty() and is_same_name(saved, named) { return none }
  "The saved {name} is in {saved}, but this one names {named}. Saving replaces its figures, and leaves it in {saved}. A different name keeps both classes."
}

fn place_of(pools: [Text], book: Book) -> Text {
  if pools.is_empty() { book.root.name } else { pools.join(" › ") }
}

// Things about a history that are allowed, but are likelier to be a slip. `others` are the classes
// that it would sit beside.
fn doubts(history: History, others: [(Text, History)]) -> List<Text> {
  var doubts = List<Text>()
  changes = history.totals.filter_map((cell, _) => if cell.age > 1 {
    history.paid_during(cell)
  } else {
    none
  })

  if history.totals.any((cell, total) => total == 0 and (history.paid_during(cell) else 0) < 0) {
    doubts.push("A running total drops to 0. If that figure isn't known, leave it blank.")
  } else if changes.count(change => change < 0) * 2 > changes.size {
    doubts.push("Most of these totals fall. Are they each year's payments, and not running totals?")
  }

  if others.first_where(((_, other)) => other.totals == history.totals) is some((twin, _)) {
    doubts.push("{twin} has the very same figures, so these claims may be counted twice.")
  }

  doubts
}

const example_text: Str = embed "example.tsv"

// An invented book, in which one class has been filed in the wrong pool.
pub fn example_book() -> Book {
  arrivals = arrivals_of(read_paste(example_text, :running, 2026), "") catch _ {
    panic("the example is readable")
  }

  var book = Book()
  _ = add_arrivals(edit book, arrivals, root_id)
  Book { ..book, is_own: false }
}
