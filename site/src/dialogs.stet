// Which dialog is open, if any.
import ./desk
import ./rules/book { root_id }
import ./rules/outline { Class, Id }
import ./rules/paste { Figures, write_history }

// What's been entered in the dialog for pasting. `edited` is the class whose figures it began as.
pub data Draft {
  text: Text = "",
  name: Text = "",
  figures: Figures = :running,
  edited: Class? = none,
}

pub type Dialog = paste(Draft) | rename(Id) | new_pool(parent: Id) | help

pub var showing: Dialog? = none

// A paste that was closed without being added comes back, in case that was a slip of the finger.
var unfinished = Draft {}

pub fn close() { @showing = none }

pub fn help() { @showing = :help }

pub fn rename(id: Id) { @showing = :rename(id) }

pub fn new_pool(parent: Id) { @showing = :new_pool(parent) }

pub fn add_classes() { @showing = :paste(@unfinished) }

pub fn add_pasted(text: Str) { @showing = :paste(Draft { text }) }

pub fn edit_figures(class: Class) {
  @showing = :paste(Draft { text: write_history(class.history), edited: class })
}

pub fn set_aside(draft: Draft) {
  if draft.edited is none { @unfinished = draft }
  close()
}

// The selected pool, or the one that the selected class is in.
pub fn nearest_pool() -> Id {
  report = desk.reports.get(desk.selected) else return root_id
  if report.is_pool() { report.id } else { report.parent else root_id }
}
