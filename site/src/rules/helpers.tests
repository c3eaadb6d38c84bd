import ./history { Age, Cell, Cents, History, Year }
import ./judgment { Judgment }
import ./outline { Choice, Class, Id, Node, Pool }

// Builds a history from rows of whole amounts, one for each year from `first_year` on.
pub fn triangle(first_year: Int, rows: List<List<Int?>>) -> History {
  var history = History {}
  for row, totals in rows {
    for column, total in totals {
      amount = total else continue
      history.totals[cell(first_year + row, column + 1)] = Cents(amount * 100)
    }
  }

  history
}

// The same history, with each of these years marked missing up to an age.
pub fn with_marks(history: History, ends: List<(Int, Int)>) -> History {
  History { ..history, marked_to: Map.of(ends, ((year, age)) => (Year(year), Age(age))) }
}

pub fn cell(year: Int, age: Int) -> Cell { Cell { year: Year(year), age: Age(age) } }

pub fn class(id: Int, name: Str, first_year: Int, rows: List<List<Int?>>) -> Node {
  :class(Class { id: Id(id), name, history: triangle(first_year, rows) })
}

pub fn pool(id: Int, name: Str, children: List<Node>, choice: Choice = :suggested) -> Node {
  :pool(Pool { id: Id(id), name, choice, children })
}

pub fn judged(node: Node, judgment: Judgment) -> Node {
  match node {
    :class(it) => :class(Class { ..it, judgment })
    :pool(it) => :pool(Pool { ..it, judgment })
  }
}
