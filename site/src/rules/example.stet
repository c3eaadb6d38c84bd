// The invented book that the page opens on, and how much of it is left in a book.
import ./book { Book, root_id }
import ./intake { arrivals_of }
import ./outline { Class }
import ./paste { read_paste }
import ./placement { add_arrivals }

const example_text: Str = embed "example.tsv"

// One of its classes has been filed in the wrong pool.
pub const example_book = read_example()

fn read_example() -> Book {
  arrivals = arrivals_of(read_paste(example_text, :running, 2026), "") catch _ {
    panic("the example is readable")
  }

  var book = Book()
  _ = add_arrivals(edit book, arrivals, root_id)
  Book { ..book, is_own: false }
}

const example_classes = example_book.top().classes()

// A class that came with the example is `as_it_came` however it was moved or judged. Once it's
// renamed, or its marks change, it just `has_its_figures`.
type Likeness = as_it_came | has_its_figures | unlike

fn likeness_of(class: Class) -> Likeness {
  original = example_classes.first_where(it => it.id == class.id) else return :unlike
  if class.history.totals != original.history.totals { return :unlike }
  if class.name == original.name and class.history == original.history {
    :as_it_came
  } else {
    :has_its_figures
  }
}

// - `invented` has the classes that still have the example's figures, by the names they have now.
// - `is_only_example` says that the book has classes, and that every one is as it came.
pub data Leftovers { invented: List<Text>, is_only_example: Bool }

pub fn leftovers_in(book: Book) -> Leftovers {
  if book.is_own { return Leftovers { invented: [], is_only_example: false } }
  classes = book.top().classes().map(it => (it.name, likeness_of(it)))
  Leftovers {
    invented: classes.filter(((_, likeness)) => likeness != :unlike).map(((name, _)) => name),
    is_only_example: not classes.is_empty()
      and classes.all(((_, likeness)) => likeness == :as_it_came),
  }
}
