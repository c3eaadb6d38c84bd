// Where pasted classes land in the outline.
import test_tabs { BrowserTab, css, open_tab }
import ../page_helpers {
  change, enter, final_estimate, open_book, outline_paths, pick, previewed_paths, save, saved_book,
}
import ../rules/example { example_book }
import ../rules/placement_model { Entries, Row, distinct, pick_pool, place, rows_of, text_of }

with test_tabs

const vans = "Motor > Vans\n2024 100 200 220\n2025 100 250\n2026 200\n"
const taxis = "Motor > Taxis\n2024 100 300 360\n2025 100 250\n2026 400\n"
const boats = "Marine > Boats\n2024 50 300 450\n2025 50 300\n2026 100\n"
const example_text: Str = embed "../rules/example.tsv"

fn row(tab: BrowserTab, name: Str) -> List<Text> { tab.texts(css("[data-entry]", showing: name)) }

fn expect_motor_and_marine(tab: BrowserTab) {
  expect outline_paths(tab)
    == ["Motor", "Motor › Vans", "Motor › Taxis", "Marine", "Marine › Boats"]
  expect row(tab, "Motor") == ["Motor pooled separately 1,290 pooled 1,220 −5.4%"]
  expect row(tab, "fits badly") == [] and final_estimate(tab) == "2,170"
}

fn open_one_at_a_time() -> BrowserTab {
  tab = open_tab("/")
  for text in [vans, taxis, boats] {
    enter(tab, text)
    save(tab)
  }

  tab
}

test "classes that are pasted one at a time go in the pools that they name" {
  expect_motor_and_marine(open_one_at_a_time())
}

test "a name line starts from the top of the book, and not from the selected pool" {
  tab = open_tab("/")
  var wanted = outline_paths(tab)
  expect wanted[4..6] == ["Motor › Motorcycles", "Property"]
  wanted.insert(5, "Motor › Buses")
  pick(tab, "Property")
  enter(tab, "Motor > Buses\n2026 10")
  tab.click("Clear the example first")
  save(tab)
  expect outline_paths(tab) == wanted
}

test "the pool that's chosen takes only the classes that name none" {
  tab = open_one_at_a_time()
  enter(tab, "Buses\n2026 10\nMarine > Ferries\n2026 20")
  expect tab.is_visible("Only for names that have no pool.")
  expect previewed_paths(tab) == ["Marine › Buses", "Marine › Ferries"]
  tab.type("Put new classes in", "Motor")
  expect previewed_paths(tab) == ["Motor › Buses", "Marine › Ferries"]
  save(tab)
  expect outline_paths(tab) == [
    "Motor", "Motor › Vans", "Motor › Taxis", "Motor › Buses",
    "Marine", "Marine › Boats", "Marine › Ferries",
  ]
}

test "a class that's pasted again is previewed where it stays, and makes no pools" {
  tab = open_one_at_a_time()
  before = outline_paths(tab)
  enter(tab, "Hire > Vans\n2024 100 200 220\n2025 100 250\n2026 300")
  expect previewed_paths(tab) == ["Motor › Vans"]
  expect tab.texts(css(".arrival .badge")) == ["replaces Vans"]
  save(tab)
  expect outline_paths(tab) == before and final_estimate(tab) == "2,360"
}

test "a paste that clears the example is the same whichever of its rows was selected" {
  tab = open_tab("/")
  pick(tab, example_book.entries()[each(0..18)].node.name())
  enter(tab, "{vans}{taxis}{boats}")
  save(tab)
  expect_motor_and_marine(tab)
}

test "the example's own histories make the example's outline" {
  tab = open_tab("/")
  before = outline_paths(tab)
  enter(tab, example_text)
  expect tab.is_checked("Clear the example first")
  tab.click("Save 13 classes")
  after = outline_paths(tab)
  expect after == before and tab.count(css("[data-entry]")) == 18
  expect after.filter(path => not path.contains("›"))
    == ["Motor", "Property", "Liability", "Marine"]
  expect row(tab, "Property") == ["Property split separately 11,066 pooled 9,698 −12%"]
  expect row(tab, "Homes") == ["Homes separately 4,571 pooled 6,281 +37%"]
  expect row(tab, "Landlords") == ["Landlords fits badly separately 4,134 pooled 206 −95%"]
}

test "the example's own histories make its outline one at a time too" {
  tab = open_tab("/")
  before = outline_paths(tab)
  for text in example_text.split_text("\n\n") {
    enter(tab, text)
    save(tab)
  }

  expect outline_paths(tab) == before and final_estimate(tab) == "41,060"
}

test "what the analyst pasted is never offered for clearing, however like the example it is" {
  tab = open_tab("/")
  if each(false, true) {
    tab.click("Book")
    tab.click("Start an empty book")
  }

  enter(tab, example_text.split_text("\n\n").list()[..each(1..14)].join("\n"))
  save(tab)
  tab.reload()
  tab.click("Paste histories")
  expect not tab.is_visible("Clear the example first")
}

test "what's left of the example is still offered for clearing" {
  tab = open_tab("/")
  change(tab, "Yachts", "Delete class")
  tab.reload()
  tab.click("Paste histories")
  expect tab.is_checked("Clear the example first")
}

test "once the example is cleared, a class with no pool goes in Whole book" {
  tab = open_tab("/")
  pick(tab, "Motor")
  enter(tab, "{boats}Buses\n2026 10")
  save(tab)
  expect outline_paths(tab) == ["Marine", "Marine › Boats", "Buses"]
}

test "a class goes in Whole book if another tab has ungrouped the pool that was chosen" {
  tab = open_book()
  pick(tab, "Motor")
  enter(tab, "Marine > Ferries\n2026 20\nBuses\n2026 10")
  other = open_tab("/")
  change(other, "Motor", "Ungroup, keeping its classes")
  expect previewed_paths(tab) == ["Marine › Ferries", "Buses"]
  save(tab)
  expect outline_paths(tab) == ["Vans", "Taxis", "Boats", "Marine", "Marine › Ferries", "Buses"]
}

type ExampleRow = Int where 0 <= it < 18

test "any paste is previewed and saved where the plain version puts it" (
  selected: ExampleRow,
  keeps_example: Bool,
  choice: u8?,
  drawn: Entries,
) {
  tab = open_tab("/")
  pick(tab, example_book.entries()[selected].node.name())
  entries = distinct(drawn)
  enter(tab, text_of(entries))

  var rows = List<Row>(), chosen = List<Text>()
  if keeps_example {
    tab.click("Clear the example first")
    rows = rows_of(example_book)
    if choice is some(number) {
      chosen = pick_pool(example_book, number).1
      tab.type("Put new classes in", chosen.first() else "Whole book")
    } else if selected > 0 {
      // The example's pools are all directly in Whole book.
      chosen = [rows[selected - 1].path[0]]
    }
  }

  expect previewed_paths(tab) == entries.map(entry => place(edit rows, entry, chosen).join(" › "))
  save(tab)
  expect rows_of(saved_book(tab)) == rows
}
