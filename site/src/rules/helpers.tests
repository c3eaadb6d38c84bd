// Building histories, outlines and books for tests.
import ./book { Book, root_id }
import ./history { Age, Cell, Cents, History, Year }
import ./intake { Arrival, arrivals_of }
import ./judgment { Judgment }
import ./outline { Choice, Class, Id, Node, Pool }
import ./paste { Figures, read_paste }
import ./placement { add_arrivals }
import ./study { Study, TrialCount, study_of }

// Builds a history from rows of whole amounts, one for each year from `first_year` on.
pub fn triangle(first_year: Int, rows: List<List<Int?>>) -> History {
  var history = History {}
  for row, totals in rows {
    for column, total in totals {
      amount = total else continue
      history.totals[cell(first_year + row, column + 1)] = Cents(amount * 100)
    }
  }

  history
}

// The same history, with each of these years marked missing up to an age.
pub fn with_marks(history: History, ends: List<(Int, Int)>) -> History {
  History { ..history, marked_to: Map.of(ends, ((year, age)) => (Year(year), Age(age))) }
}

pub fn cell(year: Int, age: Int) -> Cell { Cell { year: Year(year), age: Age(age) } }

pub fn class(id: Int, name: Str, first_year: Int, rows: List<List<Int?>>) -> Node {
  :class(Class { id: Id(id), name, history: triangle(first_year, rows) })
}

pub fn pool(id: Int, name: Str, children: List<Node>, choice: Choice = :suggested) -> Node {
  :pool(Pool { id: Id(id), name, choice, children })
}

pub fn judged(node: Node, judgment: Judgment) -> Node {
  match node {
    :class(it) => :class(Class { ..it, judgment })
    :pool(it) => :pool(Pool { ..it, judgment })
  }
}

// What a paste brings, on a day in 2027. `name` is what's in the name field.
pub fn arrivals_in(text: Str, figures: Figures = :running, name: Str = "") -> List<Arrival> {
  arrivals_of(read_paste(text, figures, 2027), name)
}

pub fn paste_into(
  edit book: Book,
  text: Str,
  figures: Figures = :running,
  name: Str = "",
  into: Id = root_id,
) {
  _ = add_arrivals(edit book, arrivals_in(text, figures: figures, name: name), into)
}

pub fn book_of(text: Str, figures: Figures = :running) -> Book {
  var book = Book()
  paste_into(edit book, text, figures: figures)
  book
}

pub fn studied(root: Node, trials: TrialCount = 1) -> Study {
  study_of(root, trials) else panic("it has figures")
}

// Each row with its level, as in "2 Motor".
pub fn outline_of(book: Book) -> List<Text> {
  book.entries().map(it => "{it.level} {it.node.name()}")
}
