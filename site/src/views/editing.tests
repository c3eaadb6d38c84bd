import test_tabs { BrowserTab, css, open_tab }
import ../desk
import ../page_helpers { final_estimate, open_book, outline_names, pick }
import ../rules/book { Book }

with test_tabs

fn saved_book(tab: BrowserTab) -> Book {
  desk.read_book(tab.stored(:local, "book") else "") else panic("a book was saved")
}

fn try_saving(tab: BrowserTab, text: Str) {
  tab.type("Payment histories", text)
  if tab.count(css("dialog footer .primary:disabled")) == 0 {
    tab.click(css("dialog footer .primary"))
  }
}

fn start_editing(tab: BrowserTab, id: Int) {
  tab.click(css("[data-entry='{id}'] .name"))
  tab.click(css(".detail > header button[aria-haspopup]"))
  tab.click("Edit figures…")
}

test "a class that another tab renames while it's being edited isn't counted twice" {
  tab = open_book()
  start_editing(tab, 4)
  other = open_tab("/")
  pick(other, "Boats")
  other.click("Change Boats")
  other.click("Rename…")
  other.type("Name", "Ships")
  other.click("Rename")
  try_saving(tab, "2024 50 300 450\n2025 50 300\n2026 200")
  expect outline_names(tab) == ["Whole book", "Motor", "Vans", "Taxis", "Ships"]
  expect tab.texts(css("dialog .alert"))
    == ["Another tab has changed Boats. Copy any figures that you need, and start again."]
}

test "of two classes with one name, editing the second doesn't overwrite the first" {
  tab = open_book()
  tab.store(:local, "book", desk.write_book(saved_book(tab)).replace("Boats", "Vans"))
  before = saved_book(tab)
  start_editing(tab, 4)
  try_saving(tab, "2026 200")
  expect saved_book(tab) == before
  expect tab.texts(css("dialog .alert"))
    == ["The book has more than one class called Vans. Rename one of them first."]
}
