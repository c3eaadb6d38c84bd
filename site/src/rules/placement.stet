// Putting pasted classes into a book. One that's pasted again, as with a new year's figures, is
// replaced, and so doesn't count twice.
import ./book { Book, classes_under, has_pool, is_sound, refilled, root_id, root_name }
import ./intake { Arrival, have_own_names }
import ./names { are_alike, class_named, count_named, is_same_name, key_of }
import ./outline { Class, Id, Pool }

part proofs/placement

// Returns the classes' ids. `into` takes the new ones that name no pool. If it has gone, as when
// the example is cleared, the top of the book stands in for it.
pub fn add_arrivals(edit book: Book, arrivals: [Arrival], into: Id) -> List<Id> {
  // `Book.problem` and `arrivals_of` make sure of the first and the last of these. The other only
  // leaves out a name that's too long to fit in memory.
  spec is_fair = is_sound(old book)
    and (every it in arrivals { key_of(it.name) returns _ })
    and have_own_names(arrivals)
  claim result.size == arrivals.size
  claim if is_fair {
    is_sound(book)
      and (every at, arrival in arrivals { has_arrived(arrival, result[at], book, old book) })
      and are_others_kept(arrivals, book, old book)
  }

  // Ids are used again, so this is settled before a new pool can take the id of one that has gone.
  home = if book.find(into)?.node is some(:pool(_)) { into } else { root_id }
  var ids = List<Id>()
  for at, arrival in arrivals {
    invariant if is_fair { is_sound(book) and has_pool(book.top(), home) }
    invariant if is_fair {
      every done in 0..at { has_arrived(arrivals[done], ids[done], book, old book) }
    }

    invariant if is_fair {
      every later in arrivals[at..] {
        count_named(classes_under(book.root), later.name)
          == count_named(classes_under(old book.root), later.name)
      }
    }

    spec before = book
    ids.push(add_arrival(edit book, arrival, home))

    // The names differ, so this leaves both the earlier arrivals and the later ones alone.
    prove every other in 0..arrivals.size {
      if is_fair and other != at {
        is_untouched(arrivals[other], classes_under(book.root), classes_under(before.root))
      }
    }
  }

  ids
}

// The class is in the book with the pasted figures. It's there once, unless the book already had
// its name twice, which `check_unambiguous` refuses.
pub spec fn has_arrived(arrival: Arrival, id: Id, now: Book, was: Book) -> Bool {
  classes = classes_under(now.root)
  count_named(classes, arrival.name) == max(count_named(classes_under(was.root), arrival.name), 1)
    and count_holding(classes, arrival, id) == 1
}

spec fn count_holding(classes: [Class], arrival: Arrival, id: Id) -> Int {
  classes.count(
    class => class.id == id
      and are_alike(class.name, arrival.name)
      and identical(class.history, arrival.history)
  )
}

// No class with any other name is added, lost, repeated or changed.
pub spec fn are_others_kept(arrivals: [Arrival], now: Book, was: Book) -> Bool {
  every class: Class {
    (any arrival in arrivals { are_alike(arrival.name, class.name) })
      or classes_under(now.root).count_of(class) == classes_under(was.root).count_of(class)
  }
}

// Returns the class's id. One that's replaced stays where the analyst had put it.
fn add_arrival(edit book: Book, arrival: Arrival, into: Id) -> Id {
  spec is_fair = is_sound(old book) and has_pool(old book.top(), into)
  claim if is_fair { is_sound(book) and has_pool(book.top(), into) }
  claim if is_fair { has_arrived(arrival, result, book, old book) }
  claim if is_fair { are_others_kept([arrival], book, old book) }
  claim if is_fair {
    every other: Arrival {
      are_alike(arrival.name, other.name)
        or is_untouched(other, classes_under(book.root), classes_under(old book.root))
    }
  }

  spec was = classes_under(book.root)
  if class_named(book, arrival.name) is some(existing) {
    book.set_history(existing.id, arrival.history)
    proof if is_fair { after_replacing(was, existing, arrival) }
    return existing.id
  }

  (parent, new_pools) = if arrival.pools.is_empty() {
    (into, List<Text>())
  } else {
    follow(book.root, below_top(arrival.pools, book))
  }

  id = book.add_class(parent, arrival.name, arrival.history, new_pools: new_pools)
  proof if is_fair { after_adding(classes_under(book.root), was, arrival, id) }
  id
}

// A name line may begin with "Whole book", or with what that's been renamed to, unless a pool
// directly in it has that name too.
pub fn below_top(pools: [Text], book: Book) -> [Text] {
  first = pools.first() else return pools
  is_top = is_same_name(first, root_name)
    or (is_same_name(first, book.root.name) and follow(book.root, [first]).0 == root_id)
  if is_top { pools[1..] } else { pools }
}

// Goes down through the pools with these names. Returns the last that's there, and the names left.
fn follow(outer: Pool, names: [Text]) -> (Id, List<Text>) {
  claim has_pool(:pool(outer), result.0)

  next = names.first() else return (outer.id, [])
  for child in outer.children {
    if child is :pool(pool) and is_same_name(pool.name, next) { return follow(pool, names[1..]) }
  }

  (outer.id, names)
}
