// What the preview says, and what's saved, when a name line gives a class's place.
import test_tabs { css }
import ../desk
import ../page_helpers {
  base_book, change, enter, final_estimate, open_book, open_pasted, outline_paths, pick,
  previewed_paths, save, warnings,
}
import ../rules/helpers { book_of }
import ./judgment_helpers { give_tail, listed }

with test_tabs

const figures = "2024 100 200 220\n2025 100 250\n2026 300"

const base_paths: List<Text> = [
  "Motor", "Motor › Vans", "Motor › Taxis", "Marine", "Marine › Boats",
]

test "a class isn't overwritten from another pool without a warning" {
  tab = open_book(base_book)
  enter(tab, "Marine > Vans\n{figures}")
  expect warnings(tab) == [
    "The saved Vans is in Motor, but this one names Marine. Saving replaces its figures, and leaves it in Motor. A different name keeps both classes.",
  ]
  save(tab)
  expect outline_paths(tab) == base_paths and final_estimate(tab) == "2,360"
}

test "an ordinary update has no such warning" {
  tab = open_book(base_book)
  enter(tab, "{each("Motor > Vans", "motor>VANS", "Vans")}\n{figures}")
  expect tab.is_visible("replaces Vans") and warnings(tab) == []
}

test "there's the same warning for the name field, and for a name line under Edit figures" {
  tab = open_book(base_book)
  if each(true, false) {
    enter(tab, figures)
    tab.type("Name, if the paste has none", "Marine > Vans")
  } else {
    change(tab, "Vans", "Edit figures…")
    tab.type("Payment histories", "Marine > Vans\n{figures}")
  }

  expect tab.has_text(css("dialog .alert"), "Vans is in Motor, but this one names Marine.")
}

test "a path that's copied from the page, or begins at the top, means the class that's there" {
  tab = open_book(base_book)
  pick(tab, "Whole book")
  enter(tab, "{each("Motor › Vans", "Whole book > Motor > Vans")}\n{figures}")
  expect tab.is_visible("replaces Vans") and warnings(tab) == []
  save(tab)
  expect outline_paths(tab) == base_paths and final_estimate(tab) == "2,360"
}

test "a name line doesn't make a second Whole book" {
  tab = open_book(base_book)
  enter(tab, "Whole book > Motor > Buses\n2026 10")
  save(tab)
  expect outline_paths(tab) == base_paths[..3] + ["Motor › Buses"] + base_paths[3..]
}

test "a new name can't look like a path" {
  tab = open_book(base_book)
  change(tab, "Boats", "Rename…")
  tab.type("Name", "A › B")
  tab.click("Rename")
  expect tab.texts(css("dialog [role=alert]"))
    == ["A name can't have “›”, which a paste puts between a pool and what's in it."]
  tab.click("Cancel")
  expect outline_paths(tab) == base_paths
}

test "a saved name with › in it opens and can be edited, and pasting it again gets a warning" {
  tab = open_book("")
  older = desk.write_book(book_of("Vans\n{figures}")).replace("Vans", "Motor › Vans")
  tab.store(:local, "book", older)
  tab.reload()
  change(tab, "Motor › Vans", "Edit figures…")
  tab.type("Payment histories", figures.replace("300", "200"))
  expect warnings(tab) == []
  save(tab)
  expect tab.count(css("[data-entry]")) == 2 and final_estimate(tab) == "320"

  enter(tab, "Motor › Vans\n{figures}")
  expect warnings(tab) == [
    "This won't replace the class that's called “Motor › Vans”, so these claims may be counted twice. Rename or delete that one.",
  ]
}

test "a top that's been renamed goes by its new name, and is still left out of other paths" {
  tab = open_pasted(base_book)
  change(tab, "Whole book", "Rename…")
  tab.type("Name", "Acme")
  tab.click("Rename")
  give_tail(tab, "Acme", "1.1")
  expect final_estimate(tab) == "2,640" and listed(tab) == ["Acme has a tail of 1.1."]

  enter(tab, "Acme > Vans\n2024 100 200 220\n2025 100 250\n2026 200")
  expect tab.texts(css(".picker option")) == ["Acme", "Motor", "Marine"]
  expect previewed_paths(tab) == ["Motor › Vans"]
  expect warnings(tab) == [
    "The saved Vans is in Motor, but this one names Acme. Saving replaces its figures, and leaves it in Motor. A different name keeps both classes.",
  ]
}
