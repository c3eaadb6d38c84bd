import test_tabs { BoundingBox, BrowserTab, css, role }
import ../page_helpers {
  change, final_estimate, open_book, open_pasted, outline_names, outline_paths, pick,
  previewed_rows,
}
import ./judgment_helpers { give_tail }

with test_tabs

fn row(name: Str) -> Text { css("[data-entry] .name", text: name) }

test "a class that's dragged into a pool is added to its history" {
  tab = open_book()
  tab.drag(row("Boats"), row("Motor"))
  expect tab.texts(css("[data-entry='1'] .figure")) == ["separately 2,240", "pooled 2,414", "+7.8%"]
  tab.click("Undo")
  expect tab.texts(css("[data-entry='1'] .figure"))[0] == "separately 1,290"
}

test "a pool can't be dragged into itself, and a drag can be called off" {
  tab = open_book()
  tab.drag(row("Whole book"), row("Motor"))
  tab.drag(row("Motor"), row("Vans"))
  tab.point_at(row("Boats"), 5.0, 5.0)
  tab.pointer_down()
  tab.point_at(row("Motor"), 5.0, 8.0)
  tab.press("escape")
  tab.pointer_up()
  expect tab.is_disabled("Undo")
}

test "a new pool needs a name, and is filled from the menu" {
  tab = open_book()
  tab.click("New pool")
  tab.click("Add pool")
  expect tab.is_visible("Give it a name.")
  tab.type("Name", " Marine ")
  tab.click("Add pool")
  expect tab.has_text(css(".verdict"), "There's nothing to pool yet.")
    and final_estimate(tab) == "2,170"
  change(tab, "Boats", "Move to")
  expect tab.texts(css("[role=menu] [role=menu] [role=menuitem]")) == ["Motor", "Marine"]
  tab.click(role(:menuitem, "Marine"))
  expect outline_names(tab) == ["Whole book", "Motor", "Vans", "Taxis", "Marine", "Boats"]
}

test "a class can't take another's name" {
  tab = open_book()
  change(tab, "Vans", "Rename…")
  tab.type("Name", "taxis")
  tab.click("Rename")
  expect tab.is_visible("There's already a class called Taxis.")
  tab.type("Name", "Trucks")
  tab.click("Rename")
  expect outline_names(tab)[2] == "Trucks"
}

test "ungrouping keeps a pool's classes, and deleting a class takes it out of the estimate" {
  tab = open_book()
  change(tab, "Motor", "Ungroup, keeping its classes")
  expect outline_names(tab) == ["Whole book", "Vans", "Taxis", "Boats"]
    and final_estimate(tab) == "2,240"
  change(tab, "Boats", "Delete class")
  expect outline_names(tab) == ["Whole book", "Vans", "Taxis"] and final_estimate(tab) == "1,220"
}

test "a class's figures are edited in place" {
  tab = open_book()
  change(tab, "Boats", "Edit figures…")
  figures = tab.value("Payment histories")
  expect figures == "2024 |  50 | 300 | 450\n2025 |  50 | 300\n2026 | 100"
  tab.type("Payment histories", figures.replace("100", "200"))
  tab.click("Save 1 class")
  expect final_estimate(tab) == "2,970" and outline_names(tab).size == 5
}

test "a figure that's deleted while editing is missing, and the rest keep their ages" {
  tab = open_book()
  change(tab, "Boats", "Edit figures…")
  tab.type("Payment histories", tab.value("Payment histories").replace("300", ""))
  expect previewed_rows(tab) == ["2024 50 ? 450", "2025 50 ?", "2026 100"]
}

const homes = "2024 10000000 20000000\n2025 10000000 20000000\n2026 10000000"

const property =
  "Property > Homes\n{homes}\nProperty > Landlords\n2024 1000000 6000000\n2025 1000000 6000000"

fn is_inside(part: BoundingBox, whole: BoundingBox) -> Bool {
  part.x > whole.x - 0.5
    and part.y > whole.y - 0.5
    and part.x + part.width < whole.x + whole.width + 0.5
    and part.y + part.height < whole.y + whole.height + 0.5
}

// The name is whole and on one line. It, its marks and its figures are in their row, and apart.
fn expect_in_full(tab: BrowserTab, name: Str) {
  item = "[role=treeitem]:has(.name[title='{name}'])"
  expect not tab.overflows_horizontally(row(name)) and tab.bounding_box(row(name)).height < 25.0
  parts = tab.bounding_boxes(css("{item} :is(.name, .badge, .judged, .figure)"))
  whole = tab.bounding_box(css(item))
  for at, part in parts {
    expect is_inside(part, whole) and not parts[..at].any(other => other.overlaps(part))
  }

  expect not tab.overflows_horizontally(css("html, [role=tree]"))
}

test "a name is shown in full beside long figures and its marks" {
  tab = open_book(property)
  give_tail(tab, "Landlords", "1")
  for width in [360, 1140, 1280] {
    tab.resize(width, 900)
    expect_in_full(tab, "Landlords")
    expect_in_full(tab, "Homes")
    expect tab.texts(css("[data-entry]:has(.judged) :is(.name, .badge)"))
      == ["Landlords", "fits badly"]
  }
}

test "so is a name at the deepest level, beside figures of twelve digits" {
  pools = List.filled_by(9, at => "Pool {at} > ").join("")
  tab = open_book(property.replace("Property", "{pools}Property").replace("000000", "0000000000"))
  give_tail(tab, "Landlords", "1")
  for width in [360, 520, 1140, 1280] {
    tab.resize(width, 900)
    for name in ["Whole book", "Property", "Homes", "Landlords"] { expect_in_full(tab, name) }
  }
}

test "rows of one line and of two can be dragged, and reached by the keys" {
  classes = List.filled_by(60, at => "Pool {at} > Commercial and industrial property {at}\n{homes}")
  tab = open_book(classes.join("\n"))
  tab.resize(1140, 1200)
  heights = tab.bounding_boxes(css("[role=treeitem]")).map(it => it.height)
  expect heights[2] > heights[1] + 10.0
  tab.drag(row("Commercial and industrial property 1"), row("Pool 6"))
  expect outline_paths(tab)[10..13] == [
    "Pool 5 › Commercial and industrial property 5",
    "Pool 6",
    "Pool 6 › Commercial and industrial property 6",
  ]
  expect outline_paths(tab)[13] == "Pool 6 › Commercial and industrial property 1"
  tab.press_in(css("[role=tree]"), "end")
  last = tab.bounding_box(row("Commercial and industrial property 59"))
  expect is_inside(last, tab.bounding_box(css("[role=tree]")))
  tab.drag(row("Commercial and industrial property 59"), row("Pool 55"))
  pick(tab, "Commercial and industrial property 59")
  expect tab.is_visible("A class in Pool 55")
}

test "a move that would pass 12 levels is offered by its whole path, and refused" {
  pools = List.filled_by(10, at => "P{at + 1}")
  vans = "{pools.join(" > ")} > Vans\n2025 100 200\n2026 100"
  tab = open_pasted("{vans}\nMarine > Boats\n2025 100 300\n2026 100")
  (deepest, before) = ("P1 › P2 › P3 › P4 › P5 › P6 › P7 › P8 › P9 › P10", outline_paths(tab))
  expect final_estimate(tab) == "300"

  change(tab, "Marine", "Move to")
  tab.click(role(:menuitem, deepest))
  expect tab.is_visible("An outline can be 12 levels deep.")
  expect outline_paths(tab) == before and final_estimate(tab) == "300"

  change(tab, "Boats", "Move to")
  tab.click(role(:menuitem, deepest))
  expect outline_paths(tab)[10..] == ["{deepest} › Vans", "{deepest} › Boats", "Marine"]
  expect final_estimate(tab) == "300"
}
