import test_tabs { BrowserTab, css, open_tab }
import ../desk
import ../page_helpers { change, open_book, outline_names, saved_book, warnings }
import ../rules/helpers { triangle }

with test_tabs

fn try_saving(tab: BrowserTab, text: Str) {
  tab.type("Payment histories", text)
  if tab.count(css("dialog footer .primary:disabled")) == 0 {
    tab.click(css("dialog footer .primary"))
  }
}

fn start_editing(tab: BrowserTab, id: Int) {
  tab.click(css("[data-entry='{id}'] .name"))
  tab.click(css(".detail > header button[aria-haspopup]"))
  tab.click("Edit figures…")
}

test "a class that another tab renames while it's being edited isn't counted twice" {
  tab = open_book()
  start_editing(tab, 4)
  other = open_tab("/")
  change(other, "Boats", "Rename…")
  other.type("Name", "Ships")
  other.click("Rename")
  try_saving(tab, "2024 50 300 450\n2025 50 300\n2026 200")
  expect outline_names(tab) == ["Whole book", "Motor", "Vans", "Taxis", "Ships"]
  expect warnings(tab)
    == ["Another tab has changed Boats. Copy any figures that you need, and start again."]
}

test "of two classes with one name, editing the second doesn't overwrite the first" {
  tab = open_book()
  tab.store(:local, "book", desk.write_book(saved_book(tab)).replace("Boats", "Vans"))
  before = saved_book(tab)
  start_editing(tab, 4)
  try_saving(tab, "2026 200")
  expect saved_book(tab) == before
  expect warnings(tab)
    == ["The book has more than one class called Vans. Rename one of them first."]
}

type Meanwhile = nothing | moved | deleted | refigured

test "an edit changes its own class as it was shown, or else nothing" {
  (meanwhile, name_line, is_saved) = each(
    (Meanwhile.nothing, "BOATS", true),
    (Meanwhile.moved, "", true),
    (Meanwhile.deleted, "", false),
    (Meanwhile.refigured, "", false),
    (Meanwhile.nothing, "Vans", false),
    (Meanwhile.nothing, "Boat", false),
    (Meanwhile.nothing, "Buses\n2026 1\nBoats", false),
  )
  tab = open_book()
  start_editing(tab, 4)
  var book = saved_book(tab)
  match meanwhile {
    :nothing => {}
    :moved => _ = book.move(4, 1, none)
    :deleted => book.remove(4)
    :refigured => book.set_history(4, triangle(2026, [[7]]))
  }

  tab.store(:local, "book", desk.write_book(book))
  try_saving(tab, "{name_line}\n2026 200")
  if is_saved { book.set_history(4, triangle(2026, [[200]])) }
  expect saved_book(tab) == book and tab.is_visible(css("dialog")) != is_saved
}
