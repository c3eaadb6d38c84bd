import test_tabs { BrowserTab, css, open_tab }
import ../page_helpers { pick }

with test_tabs

fn note(tab: BrowserTab) -> Text { tab.texts(css(".example-note > :last-child")).join("") }

fn change(tab: BrowserTab, name: Str, item: Str) {
  pick(tab, name)
  tab.click("Change {name}")
  tab.click(item)
}

test "the note counts and names the classes that still have invented figures" {
  tab = open_tab("/")
  tab.click("Paste histories")
  tab.paste("Payment histories", "Motor > Buses\n2026 10")
  tab.click("Clear the example first")
  tab.click("Save 1 class")
  expect note(tab)
    == "13 classes have invented figures, which are in the estimate: Private cars, Vans, Taxis, Motorcycles, Homes, Shops, Farms, Landlords, Employers, Public, Drones, Cargo, Yachts."

  change(tab, "Homes", "Rename…")
  tab.type("Name", "Houses")
  tab.click("Rename")
  expect note(tab).starts_with("13 classes ") and note(tab).contains("Motorcycles, Houses, Shops")

  change(tab, "Yachts", "Delete class")
  expect note(tab).starts_with("12 classes ") and note(tab).ends_with("Drones, Cargo.")

  change(tab, "Vans", "Edit figures…")
  tab.type("Payment histories", tab.value("Payment histories").replace("1114", "1115"))
  tab.click("Save 1 class")
  expect note(tab).starts_with("11 classes ") and note(tab).contains("Private cars, Taxis")
  tab.reload()
  expect note(tab).starts_with("11 classes ")
  tab.click("Paste histories")
  expect not tab.is_visible("Clear the example first")
}
