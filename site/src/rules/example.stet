// The invented book that the page opens on.
import ./book { Book, root_id }
import ./intake { arrivals_of }
import ./paste { read_paste }
import ./placement { add_arrivals }

const example_text: Str = embed "example.tsv"

// One of its classes has been filed in the wrong pool.
pub const example_book = read_example()

fn read_example() -> Book {
  arrivals = arrivals_of(read_paste(example_text, :running, 2026), "") catch _ {
    panic("the example is readable")
  }

  var book = Book()
  _ = add_arrivals(edit book, arrivals, root_id)
  Book { ..book, is_own: false }
}
