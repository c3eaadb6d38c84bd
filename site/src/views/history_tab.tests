import test_tabs { BrowserTab, css }
import ../page_helpers { final_estimate, open_book, pick, show_history }

with test_tabs

fn rows(tab: BrowserTab) -> List<Text> { tab.texts(css(".triangle tbody tr, .growth")) }

test "a pool's triangle is the sum of its classes', projected by its growth" {
  tab = open_book()
  show_history(tab, "Motor")
  expect rows(tab)
    == ["2024 200 500 580", "2025 200 500 580", "2026 600 1,500 1,740", "Growth ×2.500 ×1.160"]
  expect tab.texts(css("td.held-back")) == ["580", "500", "600"]
  expect tab.texts(css("td.projected")) == ["580", "1,500", "1,740"]
  tab.type(css(".trial-note select"), "each of the last 2 years")
  expect tab.texts(css("td.held-back")) == ["500", "580", "200", "500", "600"]
}

test "a gap in one class is a gap in the pool, and borrowed growth is marked" {
  tab = open_book("Vans\n2024 100 200 220\n2025 100 200\n2026 50\nTaxis\n2025 10.25 41\n2026 20")
  tab.click("History")
  pick(tab, "Whole book")
  expect rows(tab) == [
    "2024 ? ? ?",
    "2025 110.25 241.00 265.10",
    "2026 70.00 153.02 168.32",
    "Growth ×2.186 ×1.100*",
  ]
  pick(tab, "Taxis")
  expect rows(tab)[3] == "Growth ×4.000 ×1.100†"
  expect tab.has_text(css(".source"), "borrowed from Whole book")
}

// In hundredths these sums are odd and above 2^53, so a JavaScript number couldn't hold them.
test "the largest book adds up to the last hundredth" {
  set_time_limit(2m)
  figures = "2025 499999999999.99 999999999999.98\n2026 499999999999.99"
  classes = List.filled_by(199, at => "Class {at}\n{figures}")
  tab = open_book(classes.join("\n") + "\nLast\n2025 0.02 0.05\n2026 0.02")
  tab.click("History")
  pick(tab, "Whole book")
  expect rows(tab)[..2] == [
    "2025 99,499,999,999,998.03 198,999,999,999,996.07",
    "2026 99,499,999,999,998.03 198,999,999,999,996.06",
  ]
  expect final_estimate(tab) == "99,499,999,999,998"
}
