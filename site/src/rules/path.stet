// The way down to a class or a pool: finding it, writing it and reading it from a name line.
import unicode
import ./book { Book }
import ./outline { Id, Pool }

// What goes between a pool and what's in it: as the page writes it, and as it may be typed.
pub const written_arrow = "›"
pub const arrows = [">", written_arrow]

pub const missing_name = "A name is missing beside “>”."

// The names on the way down to each class and pool. They leave out the top, whose own path is
// empty.
pub fn paths_of(book: Book) -> Map<Id, List<Text>> {
  var paths = Map<Id, List<Text>>()
  add_paths(edit paths, book.root, [])
  paths
}

fn add_paths(edit paths: Map<Id, List<Text>>, outer: Pool, path: List<Text>) {
  paths[outer.id] = path
  for child in outer.children {
    var below = copy path
    below.push(child.name())
    if child is :pool(pool) {
      add_paths(edit paths, pool, below)
    } else {
      paths[child.id()] = below
    }
  }
}

// As in "Motor › Hire". The top goes by its own name.
pub fn write_path(path: [Text], book: Book) -> Text {
  if path.is_empty() { book.root.name } else { path.join(" {written_arrow} ") }
}

// The names in a line such as "Motor > Vans", unless one is blank.
pub fn read_path(line: Str) -> List<Text>? {
  path = line.replace(written_arrow, ">").split('>').list().map(part => Text(unicode.trim(part)))
  if path.has("") { none } else { path }
}
