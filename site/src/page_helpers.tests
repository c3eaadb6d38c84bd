// The steps and questions that the tests of the page share.
import test_tabs { BrowserTab, css, open_blank_tab, open_tab }
import ./desk { read_book, write_book }
import ./rules/book { Book }
import ./rules/helpers { book_of }

// The book that rules/study.tests works through by hand. Its ids go from 1, in this order.
pub const small_book = """
  Motor > Vans
  2024 100 200 220
  2025 100 250
  2026 200
  Motor > Taxis
  2024 100 300 360
  2025 100 250
  2026 400
  Boats
  2024 50 300 450
  2025 50 300
  2026 100
  """

// The same classes, with Boats in a pool of its own.
pub const base_book = small_book.replace("Boats", "Marine > Boats")

pub fn open_book(text: Str = small_book) -> BrowserTab {
  tab = open_blank_tab()
  tab.store(:local, "book", write_book(book_of(text)))
  tab.visit("/")
  tab
}

// Begins with an empty book, and saves a paste through the dialog.
pub fn open_pasted(text: Str) -> BrowserTab {
  tab = open_book("")
  enter(tab, text)
  save(tab)
  tab
}

pub fn saved_book(tab: BrowserTab) -> Book {
  read_book(tab.stored(:local, "book") else "") else panic("a book was saved")
}

pub fn open_file(tab: BrowserTab, text: Str) {
  tab.add_file("book.json", "application/json", text.bytes)
  tab.click("Book")
  tab.type(css("input[type=file]"), "book.json")
}

// Saves the book to a file, and opens that over the example in another browser.
pub fn open_elsewhere(tab: BrowserTab) -> BrowserTab {
  tab.click("Book")
  tab.click("Save to a file")
  other = open_tab("/", browser: "another")
  expect other.is_visible("Example")
  open_file(other, (tab.downloads().last() else panic("it was saved")).text())
  other
}

pub fn enter(tab: BrowserTab, text: Str) {
  tab.click("Paste histories")
  tab.paste("Payment histories", text)
}

pub fn enter_yearly(tab: BrowserTab, text: Str) {
  enter(tab, text)
  tab.type("What the figures are", "They're each year's payments")
}

pub fn save(tab: BrowserTab) { tab.click(css("dialog button.primary")) }

// This has the reason too, if the paste is refused.
pub fn warnings(tab: BrowserTab) -> List<Text> { tab.texts(css("dialog .alert")) }

pub fn previewed_paths(tab: BrowserTab) -> List<Text> { tab.texts(css(".arrival header button")) }

pub fn previewed_rows(tab: BrowserTab) -> List<Text> { tab.texts(css("dialog tbody tr")) }

pub fn outline_names(tab: BrowserTab) -> List<Text> { tab.texts(css("[data-entry] .name")) }

// Each row under Whole book, with the pools that it's drawn inside, as in "Motor › Vans".
pub fn outline_paths(tab: BrowserTab) -> List<Text> {
  var paths = List<Text>(), way = List<Text>()
  for at, name in outline_names(tab)[1..] {
    row = css(":nth-child({at + 2} of [role=treeitem])")
    level = tab.attribute(row, "aria-level")?.to_int() else panic("every row has a level")
    way.truncate(level - 2)
    way.push(name)
    paths.push(way.join(" › "))
  }

  paths
}

pub fn pick(tab: BrowserTab, name: Str) { tab.click(css("[data-entry] .name", text: name)) }

// Picks a row, and then an item of its Change menu.
pub fn change(tab: BrowserTab, name: Str, item: Str) {
  pick(tab, name)
  tab.click("Change {name}")
  tab.click(item)
}

pub fn show_history(tab: BrowserTab, name: Str) {
  pick(tab, name)
  tab.click("History")
}

pub fn growth_of(tab: BrowserTab, name: Str) -> List<Text> {
  show_history(tab, name)
  tab.texts(css(".growth td[data-tip]"))
}

pub fn verdict(tab: BrowserTab) -> List<Text> { tab.texts(css(".verdict p")) }

pub fn caveats(tab: BrowserTab) -> List<Text> { tab.texts(css(".caveats .of-class")) }

pub fn presets(tab: BrowserTab) -> List<Text> { tab.texts(css(".preset .amount")) }

pub fn misses(tab: BrowserTab) -> List<Text> { tab.texts(css(".preset .miss")) }

pub fn final_estimate(tab: BrowserTab) -> Text { tab.texts(css(".summary .total")).join("") }

// What an element of a chart measures against the axis, to the nearest whole number.
pub fn height_of(tab: BrowserTab, selector: Str, attribute: Str, axis_top: F64) -> Int {
  found = tab.attribute(css(selector), attribute)?.to_float() else panic("it has that number")
  ((196.0 - found) / 186.0 * axis_top).round().to_int_clamped(-9999, 9999)
}
