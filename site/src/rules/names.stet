// Classes are told apart by name. This says which names count as the same, and which may be given.
import unicode
import ./book { Book, classes_under }
import ./outline { Class, Id }
import ./path { arrows }

pub fn is_same_name(a: Str, b: Str) -> Bool {
  claim result == are_alike(a, b)

  plain_name(a) == plain_name(b)
}

pub spec fn are_alike(a: Str, b: Str) -> Bool { key_of(a) == key_of(b) }

// The result is optional so that a proof can use it inside a count (`stet doc PROVE-MORE.grows`).
pub fn key_of(name: Str) -> Text? { plain_name(name) }

// Any run of spaces counts as one, since the page draws them alike.
fn plain_name(name: Str) -> Text { unicode.name_key(unicode.words(name).join(" ")) }

pub fn class_named(book: Book, name: Str) -> Class? {
  claim match result {
    some(class) => are_alike(class.name, name) and classes_under(book.root).count_of(class) > 0
    none => count_named(classes_under(book.root), name) == 0
  }

  book.top().classes().first_where(class => is_same_name(class.name, name))
}

pub spec fn count_named(classes: [Class], name: Str) -> Int {
  classes.count(class => are_alike(class.name, name))
}

// Says what's wrong with a new name for a class or a pool, if anything is.
pub fn name_problem(book: Book, id: Id, name: Str) -> Text? {
  if unicode.trim(name).is_empty() { return "Give it a name." }
  if arrows.first_where(it => name.contains(it)) is some(arrow) {
    return "A name can't have “{arrow}”, which a paste puts between a pool and what's in it."
  }

  is_class = book.find(id)?.node is some(:class(_))
  if is_class and class_named(book, name) is some(other) and other.id != id {
    return "There's already a class called {other.name}."
  }

  none
}
