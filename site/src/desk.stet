// The page's state: the book, which is saved in the browser, and all that follows from it.
import json
import storage
import time
import extra/undo
import widgets/toasts
import ./rules/book { Book, root_id }
import ./rules/branch { Line }
import ./rules/example { example_book, leftovers_in }
import ./rules/judgment { Judgment }
import ./rules/outline { Id }
import ./rules/path { paths_of, write_path }
import ./rules/report { Report, reports_of }
import ./rules/study { study_of }

var history = undo.History<Book>.new(max_steps: 100)

// Undo is forgotten when another tab saves, or it would erase that tab's work.
live saved = storage.slot(
  "book",
  example_book,
  from_text: read_book,
  to_text: write_book,
  on.outside_change: @history.clear(),
)

pub live current = @saved.value
pub live is_unreadable = @saved.is_unreadable
pub live study = study_of(@current.top(), @current.trial_count)
pub live reports = @study.map(it => reports_of(it)) else Map<Id, Report>()

// The final estimate with all judgment removed. It's none while there's no judgment.
pub live before_judgment: List<Line>? = if @current.top().is_judged() {
  study_of(@current.top().without_judgment(), @current.trial_count)?.estimate(:chosen)
} else {
  none
}

pub live leftovers = leftovers_in(@current)

pub fn year_now() -> Int { time.date(Clock.now()).year }

pub var this_year = year_now()

// A tab may be left open over New Year.
task follow_the_year {
  loop {
    await sleep(1m)
    @this_year = year_now()
  }
}

pub fn read_book(text: Str) -> Book? {
  found = try json.try_decode<Book>(text)
  if found.problem() is none { found } else { none }
}

pub fn write_book(book: Book) -> Text {
  json.encode_deep(book) catch _ { panic("a book's depth is limited") }
}

// Whether the book that's drawn is still the saved one. If not, whatever was asked for was meant
// for a book that has gone, so this shows the new one and says so.
fn is_up_to_date() -> Bool {
  drawn = copy @current
  @saved.read_again()
  if @current == drawn { return true }
  toasts.show("Another tab has just changed the book. Look it over, and try again.", kind: :error)
  false
}

// Makes a change as one step of Undo. If it can't be made, this says why and returns false.
pub fn change(make_change: fn(edit Book)) -> ignorable Bool {
  if not is_up_to_date() { return false }
  var next = copy @current
  make_change(edit next)
  if next.problem() is some(problem) {
    toasts.show(problem, kind: :error)
    return false
  }

  if next != @current {
    @history.record(@current)
    @saved.set(next)
  }

  true
}

pub fn move(id: Id, parent: Id, before: Id? = none) {
  change(it => _ = it.move(id, parent, before))
}

// Changes one row's judgment.
pub fn judge(id: Id, revise: fn(edit Judgment)) {
  change(it => {
    var judgment = copy (it.find(id) else return).node.judgment()
    revise(edit judgment)
    it.set_judgment(id, judgment)
  })
}

pub live can_undo = @history.can_undo()
pub live can_redo = @history.can_redo()

pub fn step_back() {
  if not is_up_to_date() { return }
  var earlier = copy @current
  if @history.undo(edit earlier) { @saved.set(earlier) }
}

pub fn step_forward() {
  if not is_up_to_date() { return }
  var later = copy @current
  if @history.redo(edit later) { @saved.set(later) }
}

// The page opens on a pool that has a badly fitting class, since there's most to see there.
var wanted: Id =
  @reports.values().first_where(it => it.verdict == :of_class(:poor))?.parent else root_id

pub live selected: Id = if @reports.has(@wanted) { @wanted } else { root_id }
pub live selected_node = @current.find(@selected)?.node

pub fn select(id: Id) { @wanted = id }

pub fn name_of(id: Id) -> Text { @reports.get(id)?.name else "" }

live paths = paths_of(@current)

pub fn path_of(id: Id) -> Text { write_path(@paths.get(id) else return "", @current) }
