import test_tabs { css, open_tab }
import ../page_helpers {
  base_book, enter, final_estimate, open_book, outline_names, previewed_rows, small_book, warnings,
}

with test_tabs

test "a first paste takes the place of the example, and Undo brings that back" {
  tab = open_tab("/")
  enter(tab, small_book)
  tab.click("Save 3 classes")
  expect outline_names(tab) == ["Whole book", "Motor", "Vans", "Taxis", "Boats"]
  expect final_estimate(tab) == "2,170"

  // From now on, nothing offers to clear the analyst's own work.
  tab.click("Paste histories")
  expect tab.value("Payment histories") == "" and not tab.is_visible("Clear the example first")
  tab.click("Cancel")
  tab.click("Undo")
  expect final_estimate(tab) == "41,060"
}

test "the example can be kept" {
  tab = open_tab("/")
  enter(tab, "Pets\n2025 1 2")
  tab.click("Clear the example first")
  tab.click("Save 1 class")
  expect outline_names(tab)[10..12] == ["Landlords", "Pets"]
}

test "yearly payments are previewed as totals, and go in the pool that's picked" {
  tab = open_book()
  enter(tab, "2024\t10\t\t5\n2025\t10\t20\n2026\t30")
  expect tab.is_visible("Give the class a name.") and tab.is_disabled("Save")
  tab.type("Name, if the paste has none", "Buses")
  tab.type("What the figures are", "They're each year's payments")
  expect previewed_rows(tab) == ["2024 10 ? ?", "2025 10 30", "2026 30"]
  tab.type("Put new classes in", "Motor")
  tab.click("Save 1 class")
  expect outline_names(tab) == ["Whole book", "Motor", "Vans", "Taxis", "Buses", "Boats"]
  expect tab.texts(css("#detail-title")) == ["Buses"]
}

test "pasting the same classes twice doesn't count them twice" {
  tab = open_book()
  enter(tab, small_book)
  expect tab.texts(css(".arrival .badge")) == ["replaces Vans", "replaces Taxis", "replaces Boats"]
  expect tab.count(css(".arrival .alert")) == 0
  tab.click("Save 3 classes")
  expect final_estimate(tab) == "2,170" and tab.is_disabled("Undo")
  enter(tab, small_book.replace("Boats", "Ships"))
  expect tab.texts(css(".arrival .alert"))
    == ["Boats has the very same figures, so these claims may be counted twice."]
}

test "a mistake is explained, and the paste survives Escape" {
  tab = open_book()
  enter(tab, "Buses\n2025,10,2O")
  expect tab.has_text(css("dialog .alert"), "Line 2: “2O” isn't an amount")
  tab.press_in("Name, if the paste has none", "enter")
  tab.press("escape")
  expect not tab.is_visible(css("dialog")) and outline_names(tab).size == 5
  tab.click("Paste histories")
  expect tab.value("Payment histories") == "Buses\n2025,10,2O"
}

test "pasting on the page opens the dialog, and a file can be read into it" {
  tab = open_book()
  tab.paste("Paste histories", "Buses\n2025\t1\t2")
  expect tab.value("Payment histories") == "Buses\n2025\t1\t2"
  tab.add_file("ships.csv", "text/csv", "Ships\n2025,3,4".bytes)
  tab.type(css("dialog input[type=file]"), "ships.csv")
  expect previewed_rows(tab) == ["2025 3 4", "2026 ?"]
}

test "a long path is previewed whole on a phone" {
  tab = open_book()
  tab.resize(360, 700)
  enter(tab, "Motor > Long term hire > Northern region > Buses and coaches\n2026 10")
  expect not tab.overflows_horizontally(css(".arrival header"))
}

test "a paste of too many classes is refused whole" {
  tab = open_book()
  enter(tab, List.filled_by(198, n => "Class {n}\n2026,{n}").join("\n"))
  tab.click("Save 198 classes")
  expect tab.is_visible("A book can hold up to 200 classes.")
  tab.click("Cancel")
  expect outline_names(tab).size == 5
}

test "a pool's total that's pasted as a class gets a warning, and can still be saved" {
  tab = open_book(base_book)
  enter(tab, "Motor > Total\n2024 200 500 580\n2025 200 500\n2026 601")
  expect tab.count(css(".arrival")) == 1 and tab.count(css(".arrival .alert")) == 0
  tab.type("Payment histories", "Motor > Total\n2024 200 500 580\n2025 200 500\n2026 600")
  expect tab.texts(css(".arrival .alert"))
    == ["This equals the sum of Motor's other classes, so these claims may be counted twice."]
  tab.click("Save 1 class")
  expect final_estimate(tab) == "3,390"
}

test "the total at the end of a paste gets a warning, and its classes don't" {
  tab = open_tab("/")
  enter(tab, "{base_book}\nTotal\n2024 250 800 1030\n2025 250 800\n2026 700")
  expect tab.texts(css(".arrival:has(.alert) header button")) == ["Total"]
  expect tab.texts(css(".arrival .alert"))
    == ["This equals the sum of Whole book's other classes, so these claims may be counted twice."]
}

test "the warning about a total follows the pool that's chosen for the new classes" {
  tab = open_book(base_book)
  enter(tab, "Buses\n2024 1 2 3\nTotal\n2024 201 502 583")
  expect tab.count(css(".arrival")) == 2 and tab.count(css(".arrival .alert")) == 0
  tab.type("Put new classes in", "Motor")
  expect tab.texts(css(".arrival:has(.alert) header button")) == ["Motor › Total"]
}

const vans = "Vans\nYear,1,2,3\n2024,400,700,820\n2025,420,740\n2026,500\n"
const taxis = "2024,200,350,400\n2025,210,380\n2026,250"

test "a column of premiums is refused, though its heading gives its units" {
  separator = each(",", "\t")
  rows = "2024,500,200,350,400\n2025,520,210,380\n2026,550,250"
  tab = open_book("")
  tab.click("Paste histories")
  for heading in ["Premium ($000)", "Premium (000s)", "Exposure '000"] {
    text = "{vans}Taxis\nYear,{heading},1,2,3\n{rows}"
    tab.type("Payment histories", text.replace(",", separator))
    expect warnings(tab).any(it => it.starts_with("Line 7: "))
    expect tab.is_disabled("Save")
  }

  tab.type("Payment histories", "{vans}Taxis\nYear,1,2,3\n{taxis}".replace(",", separator))
  tab.click("Save 2 classes")
  expect final_estimate(tab) == "968"
}

test "ages are still read from 0, in months, or beside a corner that gives the units" {
  heading = each(
    "Year,0,1,2",
    "Year,Dev 0,Dev 1,Dev 2",
    "Year,12 months,24 months,36 months",
    "Accident year ($000),1,2,3",
  )
  expect final_estimate(open_book("Taxis\n{heading}\n{taxis}")) == "313"
}
