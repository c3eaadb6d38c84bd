// Giving each pasted history a name of its own, or refusing it, before it goes into a book.
import unicode
import ./book { Book, classes_under }
import ./history { History }
import ./names { are_alike, count_named, is_same_name }
import ./outline { Class }
import ./paste { Pasted }
import ./path { missing_name, read_path }

// A class that's ready to go in. `pools` is the way down to it as its name line gives it.
pub data Arrival { pools: List<Text>, name: Text, history: History }

// Why a paste or an edit can't be saved, though its figures could be read.
pub data Refused { reason: Text }

// `name` is for figures that were pasted with no name above them, and is read as a name line is.
pub fn arrivals_of(pasted: [Pasted], name: Str) -> List<Arrival> {
  claim if succeeds {
    have_own_names(result) and identical(result.map(it => it.history), pasted.map(it => it.history))
  }

  var arrivals = List<Arrival>()
  for block in pasted {
    var pools = if block.path.is_empty() { typed_path(name) } else { block.path }
    found = pools.pop() else panic("a path has a name")
    if arrivals.any(other => is_same_name(other.name, found)) {
      fail Refused { reason: "Two of these are called {found}. Give each class its own name." }
    }

    arrivals.push(Arrival { pools, name: found, history: block.history })
  }

  arrivals
}

fn typed_path(name: Str) -> List<Text> {
  if unicode.trim(name).is_empty() { fail Refused { reason: "Give the class a name." } }
  read_path(name) else fail Refused { reason: missing_name }
}

// The new figures for a class that's being edited. `class` is as it was when the editing began.
pub fn revision_of(class: Class, pasted: [Pasted], book: Book) -> Arrival {
  claim if succeeds {
    classes_under(book.root).has(class)
      and result.name == class.name
      and identical([result.history], pasted.map(it => it.history))
  }

  if not book.top().classes().has(class) {
    reason =
      "Another tab has changed {class.name}. Copy any figures that you need, and start again."
    fail Refused { reason }
  }

  if pasted.size != 1 or not is_same_name(pasted[0].path.last() else class.name, class.name) {
    fail Refused { reason: "Only {class.name} goes here. For other classes, use Paste histories." }
  }

  var pools = copy pasted[0].path
  pools.pop()
  Arrival { pools, name: class.name, history: pasted[0].history }
}

// A file that was edited by hand may have a name twice, and then a paste could mean either class.
pub fn check_unambiguous(arrivals: [Arrival], book: Book) {
  claim succeeds == every it in arrivals { count_named(classes_under(book.root), it.name) <= 1 }

  classes = book.top().classes()
  for arrival in arrivals {
    if classes.count(class => is_same_name(class.name, arrival.name)) > 1 {
      reason = "The book has more than one class called {arrival.name}. Rename one of them first."
      fail Refused { reason }
    }
  }
}

pub spec fn have_own_names(arrivals: [Arrival]) -> Bool {
  every later in 0..arrivals.size {
    every earlier in 0..later { not are_alike(arrivals[earlier].name, arrivals[later].name) }
  }
}
