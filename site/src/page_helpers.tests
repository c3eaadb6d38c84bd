import test_tabs { BrowserTab, css, open_blank_tab }
import ./desk { write_book }
import ./rules/book { Book, root_id }
import ./rules/intake { add_arrivals, arrivals_of }
import ./rules/paste { read_paste }

// The book that rules/study.tests works through by hand. Its ids go from 1, in this order.
pub const small_book = """
  Motor > Vans
  2024 100 200 220
  2025 100 250
  2026 200
  Motor > Taxis
  2024 100 300 360
  2025 100 250
  2026 400
  Boats
  2024 50 300 450
  2025 50 300
  2026 100
  """

// The same classes, with Boats in a pool of its own.
pub const base_book = small_book.replace("Boats", "Marine > Boats")

pub fn book_of(text: Str) -> Book {
  var book = Book()
  _ = add_arrivals(edit book, arrivals_of(read_paste(text, :running, 2027), ""), root_id)
  book
}

pub fn open_book(text: Str = small_book) -> BrowserTab {
  tab = open_blank_tab()
  tab.store(:local, "book", write_book(book_of(text)))
  tab.visit("/")
  tab
}

pub fn outline_names(tab: BrowserTab) -> List<Text> { tab.texts(css("[data-entry] .name")) }

// Each row under Whole book, with the pools that it's drawn inside, as in "Motor › Vans".
pub fn outline_paths(tab: BrowserTab) -> List<Text> {
  var paths = List<Text>(), way = List<Text>()
  for at, name in outline_names(tab)[1..] {
    row = css(":nth-child({at + 2} of [role=treeitem])")
    level = tab.attribute(row, "aria-level")?.to_int() else panic("every row has a level")
    way.truncate(level - 2)
    way.push(name)
    paths.push(way.join(" › "))
  }

  paths
}

pub fn pick(tab: BrowserTab, name: Str) { tab.click(css("[data-entry] .name", text: name)) }

pub fn final_estimate(tab: BrowserTab) -> Text { tab.texts(css(".summary .total")).join("") }

// What an element of a chart measures against the axis, to the nearest whole number.
pub fn height_of(tab: BrowserTab, selector: Str, attribute: Str, axis_top: F64) -> Int {
  found = tab.attribute(css(selector), attribute)?.to_float() else panic("it has that number")
  ((196.0 - found) / 186.0 * axis_top).round().to_int_clamped(-9999, 9999)
}
