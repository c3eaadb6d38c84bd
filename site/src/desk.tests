import test_tabs { BrowserTab, css, open_tab }
import ./page_helpers { enter, final_estimate, open_book, outline_names, pick }
import ./rules/helpers { book_of }

with test_tabs

// A tab that's asleep, or just slow, may act before it has heard of another's save.
fn save_unheard(tab: BrowserTab) -> Text {
  theirs = write_book(book_of("Ships\n2025 1 2\nTrams\n2025 3 4\nBuses\n2025 5 6\nJets\n2025 7 8"))
  tab.store(:local, "book", theirs, is_heard: false)
  theirs
}

test "clearing the example doesn't clear what another tab has just saved over it" {
  tab = open_tab("/")
  enter(tab, "Pets\n2025 1 2")
  theirs = save_unheard(tab)
  tab.click("Save 1 class")
  expect tab.stored(:local, "book") == theirs
  expect tab.has_text(css(".toast"), "Another tab has just changed the book")
  tab.click("Save 1 class")
  expect outline_names(tab) == ["Whole book", "Ships", "Trams", "Buses", "Jets", "Pets"]
}

type Deed = undo | redo | delete | regroup

test "nothing that was decided on an old book is done to another tab's newer one" {
  deed = each(Deed.all)
  tab = open_book()
  tab.click(css(".preset-pooled"))
  if deed == :redo { tab.click("Undo") }
  pick(tab, "Boats")
  if deed == :delete { tab.click("Change Boats") }
  theirs = save_unheard(tab)
  tab.click(match deed {
    :undo => "Undo"
    :redo => "Redo"
    :delete => "Delete class"
    :regroup => css(".preset-separate")
  })

  expect tab.stored(:local, "book") == theirs and outline_names(tab)[1] == "Ships"
  expect tab.count(css(".toast")) == 1 and tab.has_text(css(".toast"), "Another tab")
}

test "changes that can't be saved are kept on the page, and can be undone" {
  tab = open_book()
  tab.set_storage_full(true)
  tab.click(css(".preset-pooled"))
  tab.click(css(".preset-separate"))
  tab.click("Undo")
  expect final_estimate(tab) == "2,414" and tab.count(css(".toast")) == 0
  expect tab.is_visible("Your changes couldn't be saved on this device.")
}
