// A slow, plain version of where pasted classes go. It knows an outline only as a list of rows,
// and has no ids.
import ./book { Book }
import ./example { example_book }
import ./helpers { arrivals_in, paste_into, triangle }
import ./history { History }
import ./outline { Id, Node }
import ./placement { add_arrivals }
import ./preview { outcome_of }

// Few names, so that they often meet. Most are in the example, and Vans is a pool's name too.
pub type PoolName = motor | property | hire | vans
pub type ClassName = vans | homes | buses | ferries | ships
pub type Way = List<PoolName> where it.size <= 3

pub table Arrow | text: Str {
  typed         | " > "
  shown         | " › "
  tight         | "›"
}

// A name line and its figure. `is_upper` spells the whole line in capitals, and `is_from_top`
// begins it with Whole book.
pub data Entry {
  pools: Way,
  name: ClassName,
  arrow: Arrow,
  is_from_top: Bool,
  is_upper: Bool,
  paid: u8,
}

pub type Entries = List<Entry> where 1 <= it.size <= 5

fn Entry.path(self) -> List<Text> {
  names = @pools.map(pool => Text(pool.name)) + [Text(@name.name)]
  if @is_upper { names.map(name => name.upper_ascii()) } else { names }
}

fn Entry.line(self) -> Text {
  top: List<Text> = if not @is_from_top {
    []
  } else if @is_upper {
    ["WHOLE BOOK"]
  } else {
    ["Whole book"]
  }

  (top + @path()).join(@arrow.text)
}

fn Entry.has_place(self) -> Bool { @is_from_top or not @pools.is_empty() }

// A paste that names a class twice is refused, so this keeps just the first.
pub fn distinct(entries: [Entry]) -> List<Entry> {
  var kept = List<Entry>()
  for entry in entries {
    if kept.all(other => other.name != entry.name) { kept.push(entry) }
  }

  kept
}

pub fn text_of(entries: [Entry]) -> Text {
  entries.map(entry => "{entry.line()}\n2026 {entry.paid}").join("\n")
}

// `path` leaves out Whole book, and only a class has a history.
pub data Row { path: List<Text>, history: History? }

pub fn rows_of(book: Book) -> List<Row> { book.root.children.flat_map(child => rows_at(child, [])) }

fn rows_at(node: Node, above: List<Text>) -> List<Row> {
  path = above + [Text(node.name())]
  match node {
    :class(class) => [Row { path, history: class.history }]
    :pool(pool) =>
      [Row { path, history: none }] + pool.children.flat_map(child => rows_at(child, path))
  }
}

fn is_alike(a: [Text], b: [Text]) -> Bool { a.join(">").equals_no_case_ascii(b.join(">")) }

// Puts a row last in its pool.
fn insert(edit rows: List<Row>, pool: List<Text>, name: Text, history: History?) -> List<Text> {
  var at = 0
  if not pool.is_empty() {
    at = 1 + (rows.find(Row { path: pool, history: none }) else panic("the pool is there"))
  }

  while at < rows.size and rows[at].path.size > pool.size { at += 1 }
  rows.insert(at, Row { path: pool + [name], history })
  pool + [name]
}

// Returns the class's path. `chosen` is that of the pool under "Put new classes in".
pub fn place(edit rows: List<Row>, entry: Entry, chosen: List<Text>) -> List<Text> {
  var names = entry.path()
  name = names.pop() else panic("a class has a name")
  history = triangle(2026, [[entry.paid]])
  for edit row in rows {
    if row.history is not none and is_alike(row.path[row.path.size - 1..], [name]) {
      row.history = history
      return row.path
    }
  }

  var pool: List<Text> = if entry.has_place() { [] } else { chosen }
  for next in names {
    found = rows.first_where(row => row.history is none and is_alike(row.path, pool + [next]))
    pool = if found is some(row) { row.path } else { insert(edit rows, pool, next, none) }
  }

  insert(edit rows, pool, name, history)
}

// The id and the path of one of the book's pools, which may be Whole book.
pub fn pick_pool(book: Book, choice: u8) -> (Id, List<Text>) {
  paths = [List<Text>()] + rows_of(book).filter(row => row.history is none).map(row => row.path)
  ids = book.entries().filter(it => it.node is :pool(_)).map(it => it.node.id())
  at = Int(choice) % ids.size
  (ids[at], paths[at])
}

type Pastes = List<(Entries, u8)> where 1 <= it.size <= 3

test "pastes agree with the plain version" (is_example: Bool, pastes: Pastes) {
  var book = if is_example { example_book } else { Book() }
  var rows = rows_of(book)
  for (drawn, choice) in pastes {
    entries = distinct(drawn)
    (into, chosen) = pick_pool(book, choice)
    paste_into(edit book, text_of(entries), into: into)
    for entry in entries { _ = place(edit rows, entry, chosen) }
    expect rows_of(book) == rows and book.problem() is none
  }
}

test "there's a warning just when a class isn't going where its name line says" (
  is_example: Bool,
  pastes: Pastes,
) {
  var book = if is_example { example_book } else { Book() }
  var rows = rows_of(book)
  for (drawn, choice) in pastes {
    entries = distinct(drawn)
    (into, chosen) = pick_pool(book, choice)
    arrivals = arrivals_in(text_of(entries))
    landings = outcome_of(arrivals, book, into, 2027).landings
    for at, entry in entries {
      (named, landed) = (entry.path(), place(edit rows, entry, chosen))
      warnings = landings[at].warnings.filter(it => it is :other_pools(_, _, _))
      if not entry.has_place() or is_alike(named, landed) {
        expect warnings == []
      } else {
        expect warnings == [:other_pools(landed[landed.size - 1], pool_of(landed), pool_of(named))]
      }
    }

    _ = add_arrivals(edit book, arrivals, into)
  }
}

fn pool_of(path: [Text]) -> Text {
  if path.size == 1 { "Whole book" } else { path[..path.size - 1].join(" › ") }
}

test "classes that name their pools make one outline, however they're pasted" (
  is_example: Bool,
  drawn: Entries,
  choices: [u8; 6],
) {
  entries = distinct(drawn).filter(entry => entry.has_place())
  start = if is_example { example_book } else { Book() }
  var together = copy start, singly = copy start
  paste_into(edit together, text_of(entries), into: pick_pool(start, choices[5]).0)
  for at, entry in entries {
    into = pick_pool(singly, choices[at]).0
    paste_into(edit singly, text_of([entry]), into: into)
  }

  expect singly == together
}
