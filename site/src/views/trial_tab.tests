import test_tabs { BrowserTab, css }
import ../page_helpers { height_of, open_book, pick, small_book }

with test_tabs

fn rows(tab: BrowserTab) -> List<Text> { tab.texts(css(".fits tbody tr:has(.link)")) }

fn column(tab: BrowserTab) -> Text? { tab.attribute(css("[data-year='2025']"), "aria-label") }

test "a pool's trial shows what was predicted, what was paid and each class's miss" {
  tab = open_book()
  tab.click("Trial")
  expect tab.texts(css(".figures dd")) == ["550", "100", "280", "0"]
  expect rows(tab) == ["Vans 50 70 no gain", "Taxis 50 70 no gain", "Boats 0 140 bad"]
  pick(tab, "Boats")
  expect column(tab) == "2025: separately 250, pooled 110, really paid 250"
  expect height_of(tab, ".column .pooled", "y", 250.0) == 110
  expect height_of(tab, ".column .actual", "y1", 250.0) == 250
}

test "a class is tried with the growth of every pool, best first" {
  tab = open_book()
  tab.click("Trial")
  pick(tab, "Boats")
  expect rows(tab) == ["Whole book 398 140 bad", "Motor 238 175 bad"]
}

test "other hidden payments give other misses, but the same predictions" {
  tab = open_book(small_book.replace("2025 50 300", "2025 50 75").replace("450", "9000"))
  tab.click("Trial")
  pick(tab, "Boats")
  expect column(tab) == "2025: separately 250, pooled 110, really paid 25"
  expect tab.texts(css(".figures dd")) == ["25", "225", "85"]
}

test "with too little history, it says that there's nothing to test" {
  tab = open_book("Vans\n2025 100 150\n2026 100")
  tab.click("Trial")
  expect tab.has_text(css(".empty"), "There's nothing to test.")
}

test "a year's predictions can be read with the keyboard alone" {
  tab = open_book()
  pick(tab, "Boats")
  tab.click("Trial")
  for _ in 0..4 {
    if not tab.is_focused(css("[data-year='2025']")) { tab.press("tab") }
  }

  test_tabs.wait(1s)
  expect tab.texts(css("[role=tooltip]")) == ["2025: separately 250, pooled 110, really paid 250"]
}
