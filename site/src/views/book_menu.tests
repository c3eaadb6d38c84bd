import test_tabs { css }
import ../page_helpers {
  final_estimate, open_book, open_elsewhere, open_file, outline_names, outline_paths,
}

with test_tabs

test "a book that's saved to a file opens elsewhere, with its choices" {
  tab = open_book()
  tab.click(css(".preset-pooled"))
  other = open_elsewhere(tab)
  expect final_estimate(other) == "2,414" and not other.is_visible("Example")
}

// It has no `is_own`, and one Motor inside another.
const older_book = `{"root":{"id":0,"name":"Whole book","choice":"suggested","children":[{"pool":{"id":1,"name":"Motor","choice":"split","children":[{"pool":{"id":3,"name":"Motor","choice":"suggested","children":[{"class":{"id":2,"name":"Vans","history":{"totals":[[{"year":2025,"age":1},10000],[{"year":2025,"age":2},25000],[{"year":2026,"age":1},20000]]}}}]}}]}}]},"trial_count":1}`

test "a book that an earlier version saved opens as it is" {
  tab = open_book()
  tab.store(:local, "book", older_book)
  tab.reload()
  expect outline_paths(tab) == ["Motor", "Motor › Motor", "Motor › Motor › Vans"]
  expect final_estimate(tab) == "300" and not tab.is_visible("Example")
}

test "some other file changes nothing" {
  tab = open_book()
  open_file(tab, each("2025,1,2", `{"name": "something else"}`))
  expect tab.has_text(css(".toast"), "That isn't a book") and final_estimate(tab) == "2,170"
}

test "an empty book stays empty, and leads back to the example" {
  tab = open_book()
  tab.click("Book")
  tab.click("Start an empty book")
  tab.click("Replace")
  tab.reload()
  expect tab.is_visible("No classes yet")
  tab.click("See the example")
  expect outline_names(tab).size == 18
}

test "a damaged save is reported" {
  tab = open_book()
  tab.store(:local, "book", "not a book")
  tab.reload()
  expect tab.has_text(css("main > .alert"), "can't be read")
}

// The proofs take it that ids are distinct, and sums only fit because figures are limited.
test "a file with an id twice, or a figure that's too large, is refused" {
  (sound, damaged) =
    each((`"id":2`, `"id":1`), (`"id":0`, `"id":9`), ("25000", "100000000000001"), ("25000", "-1"))
  tab = open_book()
  open_file(tab, older_book.replace(sound, damaged))
  expect tab.has_text(css(".toast"), "That isn't a book") and final_estimate(tab) == "2,170"
  open_file(tab, older_book)
  tab.click("Replace")
  expect final_estimate(tab) == "300"
}

test "one click on Load the example doesn't lose the analyst's book" {
  tab = open_book()
  tab.click("Book")
  tab.click("Load the example")
  tab.reload()
  expect final_estimate(tab) == "2,170"
}

test "every way of replacing the analyst's book asks first, and can be declined" {
  (way, is_agreed) = (each("Load the example", "Start an empty book", "a file"), each(false, true))
  tab = open_book()
  before = tab.stored(:local, "book")
  if way == "a file" {
    open_file(tab, older_book)
  } else {
    tab.click("Book")
    tab.click(way)
  }

  expect tab.stored(:local, "book") == before
  tab.click(if is_agreed { "Replace" } else { "Cancel" })
  expect (tab.stored(:local, "book") != before) == is_agreed
  if is_agreed { tab.click("Undo") }
  expect final_estimate(tab) == "2,170"
}
