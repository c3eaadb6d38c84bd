import test_tabs { BrowserTab, css, open_tab }
import ../desk
import ../page_helpers { change, enter }
import ../rules/book { Book, root_id }
import ../rules/example { example_book }
import ../rules/helpers { triangle }
import ../rules/names { class_named }
import ../rules/outline { Class }

with test_tabs

fn note(tab: BrowserTab) -> Text { tab.texts(css(".example-note > :last-child")).join("") }

test "the note counts and names the classes that still have invented figures" {
  tab = open_tab("/")
  enter(tab, "Motor > Buses\n2026 10")
  tab.click("Clear the example first")
  tab.click("Save 1 class")
  expect note(tab)
    == "13 classes have invented figures, which are in the estimate: Private cars, Vans, Taxis, Motorcycles, Homes, Shops, Farms, Landlords, Employers, Public, Drones, Cargo, Yachts."

  change(tab, "Homes", "Rename…")
  tab.type("Name", "Houses")
  tab.click("Rename")
  expect note(tab).starts_with("13 classes ") and note(tab).contains("Motorcycles, Houses, Shops")

  change(tab, "Yachts", "Delete class")
  expect note(tab).starts_with("12 classes ") and note(tab).ends_with("Drones, Cargo.")

  change(tab, "Vans", "Edit figures…")
  tab.type("Payment histories", tab.value("Payment histories").replace("1114", "1115"))
  tab.click("Save 1 class")
  expect note(tab).starts_with("11 classes ") and note(tab).contains("Private cars, Taxis")
  tab.reload()
  expect note(tab).starts_with("11 classes ")
  tab.click("Paste histories")
  expect not tab.is_visible("Clear the example first")
}

fn from_example(name: Str) -> Class {
  class_named(example_book, name) else panic("it's in the example")
}

type Deed = nothing | move | rename | delete | refigure | swap_figures | add_beside | add_copy

// Returns the class's name if it still has its invented figures.
fn apply(deed: Deed, class: Class, edit book: Book) -> Text? {
  match deed {
    :nothing => {}
    :move => _ = book.move(class.id, root_id, none)
    :rename => book.rename(class.id, "Old {class.name}")
    :delete => book.remove(class.id)
    :refigure => book.set_history(class.id, triangle(2026, [[7]]))
    :swap_figures => book.set_history(class.id, from_example("Cargo").history)
    :add_beside => _ = book.add_class(root_id, "New {class.name}", triangle(2026, [[7]]))
    :add_copy => _ = book.add_class(root_id, "New {class.name}", class.history)
  }

  if deed is :delete | :refigure | :swap_figures { return none }
  book.find(class.id).map(it => "{it.node.name()}")
}

test "whatever is done to the example, the note tells of just the invented figures that are left" {
  set_time_limit(2m)
  (vans, homes) = (from_example("Vans"), from_example("Homes"))
  var start = copy example_book
  for class in example_book.top().classes() {
    if class != vans and class != homes { start.remove(class.id) }
  }

  tab = open_tab("/")
  first = each(Deed.all)
  for second in Deed.all {
    var book = copy start
    left = [apply(first, vans, edit book), apply(second, homes, edit book)].filter_map(it => it)
    tab.store(:local, "book", desk.write_book(book))
    if left.is_empty() {
      expect note(tab) == ""
    } else if [first, second].all(it => it is :nothing | :move | :delete) {
      expect note(tab).starts_with("These figures are invented.")
    } else {
      (count, some(names)) = note(tab).cut_text(" invented figures, which are in the estimate: ")
        else panic("the note names no class: {note(tab)}")
      expect count == if left.size == 1 { "1 class has" } else { "2 classes have" }
      expect names.trim_suffix(".").split_text(", ").map(it => "{it}").sorted() == left.sorted()
    }
  }
}

test "a book that was begun empty has no note, even with the example's own figures" {
  tab = open_tab("/")
  expect tab.is_visible("Example")
  tab.store(:local, "book", desk.write_book(Book { ..example_book, is_own: true }))
  expect not tab.is_visible("Example")
}

test "a long name in the note fits a phone" {
  tab = open_tab("/")
  change(tab, "Homes", "Rename…")
  tab.type("Name", "Homes".repeat(12))
  tab.click("Rename")
  tab.resize(360, 700)
  expect note(tab).contains("HomesHomes") and not tab.overflows_horizontally(css(".example-note"))
}

test "a class's figures are still invented once a missing total is marked after them" {
  tab = open_tab("/")
  change(tab, "Vans", "Edit figures…")
  tab.type("Payment histories", tab.value("Payment histories") + " | ?")
  tab.click("Save 1 class")
  expect note(tab).starts_with("13 classes have invented figures")
}

test "saving the example's gaps again, with no change, leaves it the example" {
  tab = open_tab("/")
  change(tab, "Farms", "Edit figures…")
  expect tab.value("Payment histories").contains("?")
  tab.click("Save 1 class")
  expect note(tab).starts_with("These figures are invented.") and tab.is_disabled("Undo")
}
