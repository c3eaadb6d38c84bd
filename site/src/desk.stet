// The page's state: the book, which is saved in the browser, and all that follows from it.
import json
import storage
import ./rules/book { Book, root_id }
import ./rules/intake { example_book }
import ./rules/outline { Id }
import ./rules/report { Report, reports_of }
import ./rules/study { study_of }

live saved = storage.slot("book", example_book(), from_text: read_book, to_text: write_book)

pub live current = @saved.value
pub live figures = study_of(@current.top(), @current.trial_count)
pub live reports = @figures.map(it => reports_of(it)) else Map<Id, Report>()

pub fn read_book(text: Str) -> Book? {
  found = try json.try_decode<Book>(text)
  if found.problem() is none { found } else { none }
}

pub fn write_book(book: Book) -> Text {
  json.encode_deep(book) catch _ { panic("a book's depth is limited") }
}

// The page opens on a pool that has a badly fitting class, since there's most to see there.
var wanted: Id =
  @reports.values().first_where(it => it.verdict == :of_class(:poor))?.parent else root_id

pub live selected: Id = if @reports.has(@wanted) { @wanted } else { root_id }

pub fn select(id: Id) { @wanted = id }

pub fn name_of(id: Id) -> Text { @reports.get(id)?.name else "" }
