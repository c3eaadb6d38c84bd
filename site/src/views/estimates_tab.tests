import test_tabs { css }
import ../page_helpers { height_of, open_book, pick }

with test_tabs

test "a pool's bars are its unpaid amounts for each year" {
  tab = open_book()
  pick(tab, "Motor")
  expect tab.texts(css(".figures dd")) == ["1,290", "1,220", "−70"]
  expect tab.texts(css(".curves li")) == ["Vans", "Taxis", "Motor, pooled"]
  expect tab.texts(css(".year-bars .tick")) == ["0", "500", "1k", "1.5k"]
  expect height_of(tab, "[data-year='2026'] .separate", "y", 1500.0) == 1215
  expect height_of(tab, "[data-year='2026'] .pooled", "y", 1500.0) == 1140
  expect tab.attribute(css("[data-year='2025']"), "aria-label") == "2025: separately 75, pooled 80"
}

test "each curve is drawn from its own growth" {
  tab = open_book()
  pick(tab, "Boats")
  expect tab.texts(css(".curves li")) == ["Boats", "Whole book, pooled"]

  // Boats have paid a ninth and then two thirds, on an axis that runs from y = 196 up to y = 10.
  expect tab.attribute(css(".curve:not(.whole)"), "points") == "94.0,175.3 198.0,72.0 302.0,10.0"
  expect tab.attribute(css(".curve.whole"), "aria-label")
    == "Whole book, pooled: 24% by age 1, 78% by age 2, 100% by age 3"
}

test "a year that one class lacks has no bar" {
  tab = open_book("Vans\n2025 100 150\n2026 100\nTaxis\n2025 10 20")
  expect tab.attribute(css("[data-year='2026']"), "aria-label") == "2026: separately ?, pooled ?"
  expect tab.count(css("[data-year='2026'] .pooled")) == 0
}
