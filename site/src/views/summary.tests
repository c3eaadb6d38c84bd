import test_tabs { css, open_tab }
import ../page_helpers { final_estimate, misses, open_book }

with test_tabs

test "each grouping shows its estimate and its miss" {
  tab = open_book()
  expect final_estimate(tab) == "2,170"
  expect tab.is_visible("3 classes in 2 groups, at the end of 2026.")
  expect tab.texts(css(".preset")) == [
    "Every class separately 2,240 Trial missed by 100 (18%)",
    "As the trial suggests 2,170 Trial missed by 0 (0.0%)",
    "Everything pooled 2,414 Trial missed by 280 (51%)",
  ]
}

test "a grouping is applied, undone, redone and kept after a reload" {
  tab = open_book()
  expect tab.is_disabled("Undo")
  tab.click(css(".preset-pooled"))
  tab.click(css(".preset-separate"))
  tab.click(css(".preset-separate"))
  expect final_estimate(tab) == "2,240"
  expect tab.texts(css(".preset[aria-pressed=true] .title")) == ["Every class separately"]
  tab.click("Undo")
  expect final_estimate(tab) == "2,414"
  tab.press("ctrl+z")
  expect final_estimate(tab) == "2,170" and tab.is_disabled("Undo")
  tab.click("Redo")
  tab.reload()
  expect final_estimate(tab) == "2,414"
}

test "Undo doesn't erase another tab's work" {
  first = open_book()
  second = open_tab("/")
  first.click(css(".preset-pooled"))
  second.click(css(".preset-separate"))
  expect final_estimate(first) == "2,240" and first.is_disabled("Undo")
}

// The misses were worked out separately, in Python.
test "more years can be hidden" {
  tab = open_tab("/")
  tab.type(css(".trial-note select"), "each of the last 3 years")
  expect misses(tab) == [
    "Trial missed by 6,604 (14%)",
    "Trial missed by 6,292 (13%)",
    "Trial missed by 25,618 (54%)",
  ]
}

test "a total that leaves out a year says so" {
  tab = open_book("Vans\n2025 100 150\n2026 100\nTaxis\n2025 10 20")
  expect final_estimate(tab) == "50 + ?"
  expect tab.has_text(css(".about"), "The ? is 1 accident year that can't be estimated.")
  expect tab.has_text(css(".preset-pooled"), "Too little history for a trial")
}

// Pooling Property adds 1,802.50 - 797.76 to the suggestion's miss of 2,017.12.
test "a grouping of the analyst's own is tested too" {
  tab = open_tab("/")
  expect tab.count(css(".own-miss")) == 0
  tab.click("Pool")
  expect tab.texts(css(".own-miss")) == ["Your own grouping missed by 3,022 in the trial."]
}

test "each grouping's meter is as long as its miss" {
  meters =
    open_book().bounding_boxes(css(".preset-separate .meter span, .preset-pooled .meter span"))
  expect (meters[0].width / meters[1].width - 100.0 / 280.0).abs() < 0.01
}

test "a total says so too if it's every class that lacks the latest year" {
  expect final_estimate(open_book("Vans\n2024 100 150 165\n2025 100 200\n2026 ?")) == "20 + ?"
}

test "a year that two classes lack is one accident year" {
  tab = open_book("Vans\n2025 100 150\n2026 100\nTaxis\n2025 10 20\nBoats\n2025 30 40")
  expect tab.has_text(
    css(".about"),
    "The ? is 1 accident year that can't be estimated, in 2 classes.",
  )
}

test "the summary counts the years that the caveats leave out, and the classes" {
  (boats, years) = each(
    ("2024 1 2 3\n2025 1 2", "1 accident year"),
    ("2025 1 2\n2026 1", "2 accident years"),
    ("2024 1 2 3", "2 accident years"),
    ("2026 1", "3 accident years"),
  )
  tab = open_book("Vans\n2024 1 2 3\n2025 1 2\nBoats\n{boats}")
  expect tab.has_text(css(".about"), "The ? is {years} that can't be estimated, in 2 classes.")
}
