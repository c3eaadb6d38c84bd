import test_tabs { BrowserTab, css, open_tab }
import ./page_helpers { open_book, outline_names, pick }

with test_tabs

// A tab that's asleep, or just slow, may act before it has heard of another's save.
fn save_unheard(tab: BrowserTab) -> Text {
  theirs = open_book("Ships\n2025 1 2\nTrams\n2025 3 4\nBuses\n2025 5 6\nJets\n2025 7 8")
      .stored(:local, "book")
    else panic("a book was saved")
  tab.store(:local, "book", theirs, is_heard: false)
  theirs
}

test "clearing the example doesn't clear what another tab has just saved over it" {
  tab = open_tab("/", browser: "another")
  tab.click("Paste histories")
  tab.paste("Payment histories", "Pets\n2025 1 2")
  theirs = save_unheard(tab)
  tab.click("Save 1 class")
  expect tab.stored(:local, "book") == theirs
  expect tab.has_text(css(".toast"), "Another tab has just changed the book")
  tab.click("Save 1 class")
  expect outline_names(tab) == ["Whole book", "Ships", "Trams", "Buses", "Jets", "Pets"]
}
