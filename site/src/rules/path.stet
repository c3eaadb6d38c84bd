// The way down to a class or a pool, as it's typed on a name line.
import unicode

pub const missing_name = "A name is missing beside “>”."

// What goes between a pool and what's in it: as it's typed, and as the page writes it.
pub const arrows = [">", "›"]

// The names in a line such as "Motor > Vans", unless one is blank.
pub fn path_in(line: Str) -> List<Text>? {
  path = line.replace("›", ">").split('>').list().map(part => Text(unicode.trim(part)))
  if path.has("") { none } else { path }
}
