import test_tabs { BrowserTab, css, role }
import ../page_helpers { final_estimate, open_book, outline_names, pick }

with test_tabs

fn row(name: Str) -> Text { css("[data-entry] .name", text: name) }

fn change(tab: BrowserTab, name: Str, item: Str) {
  pick(tab, name)
  tab.click("Change {name}")
  tab.click(item)
}

test "a class that's dragged into a pool is added to its history" {
  tab = open_book()
  tab.drag(row("Boats"), row("Motor"))
  expect tab.texts(css("[data-entry='1'] .figure")) == ["separately 2,240", "pooled 2,414", "+7.8%"]
  tab.click("Undo")
  expect tab.texts(css("[data-entry='1'] .figure"))[0] == "separately 1,290"
}

test "a pool can't be dragged into itself, and a drag can be called off" {
  tab = open_book()
  tab.drag(row("Whole book"), row("Motor"))
  tab.drag(row("Motor"), row("Vans"))
  tab.point_at(row("Boats"), 5.0, 5.0)
  tab.pointer_down()
  tab.point_at(row("Motor"), 5.0, 8.0)
  tab.press("escape")
  tab.pointer_up()
  expect tab.is_disabled("Undo")
}

test "a new pool needs a name, and is filled from the menu" {
  tab = open_book()
  tab.click("New pool")
  tab.click("Add pool")
  expect tab.is_visible("Give it a name.")
  tab.type("Name", " Marine ")
  tab.click("Add pool")
  expect tab.has_text(css(".verdict"), "There's nothing to pool yet.")
    and final_estimate(tab) == "2,170"
  change(tab, "Boats", "Move to")
  expect tab.texts(css("[role=menu] [role=menu] [role=menuitem]")) == ["Motor", "Marine"]
  tab.click(role(:menuitem, "Marine"))
  expect outline_names(tab) == ["Whole book", "Motor", "Vans", "Taxis", "Marine", "Boats"]
}

test "a class can't take another's name" {
  tab = open_book()
  change(tab, "Vans", "Rename…")
  tab.type("Name", "taxis")
  tab.click("Rename")
  expect tab.is_visible("There's already a class called Taxis.")
  tab.type("Name", "Trucks")
  tab.click("Rename")
  expect outline_names(tab)[2] == "Trucks"
}

test "ungrouping keeps a pool's classes, and deleting a class takes it out of the estimate" {
  tab = open_book()
  change(tab, "Motor", "Ungroup, keeping its classes")
  expect outline_names(tab) == ["Whole book", "Vans", "Taxis", "Boats"]
    and final_estimate(tab) == "2,240"
  change(tab, "Boats", "Delete class")
  expect outline_names(tab) == ["Whole book", "Vans", "Taxis"] and final_estimate(tab) == "1,220"
}

test "a class's figures are edited in place" {
  tab = open_book()
  change(tab, "Boats", "Edit figures…")
  figures = tab.value("Payment histories")
  expect figures == "2024 |  50 | 300 | 450\n2025 |  50 | 300\n2026 | 100"
  tab.type("Payment histories", figures.replace("100", "200"))
  tab.click("Save 1 class")
  expect final_estimate(tab) == "2,970" and outline_names(tab).size == 5
}

test "a figure that's deleted while editing is missing, and the rest keep their ages" {
  tab = open_book()
  change(tab, "Boats", "Edit figures…")
  tab.type("Payment histories", tab.value("Payment histories").replace("300", ""))
  expect tab.texts(css("dialog tbody tr")) == ["2024 50 ? 450", "2025 50 ?", "2026 100"]
}
