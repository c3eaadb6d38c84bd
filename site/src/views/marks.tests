// Totals that a paste marks as missing.
import test_tabs { BrowserTab, css }
import ../page_helpers {
  base_book, caveats, change, enter, enter_yearly, final_estimate, open_book, open_elsewhere,
  open_pasted, previewed_rows, save, show_history,
}
import ./judgment_helpers { choose }

with test_tabs

const vans = "Vans\n2024 100 200 ?\n2025 100 250\n2026 200"

const ledger = """
  Vans
  Year 2024 2025 2026
  2022 30 20 10
  2023 100 30 20
  2024 100 100 30
  2025 0 100 100
  2026 0 0 100
  """

// The estimate, and what the first class has paid.
fn figures(tab: BrowserTab) -> List<Text> {
  [final_estimate(tab), tab.texts(css(".postings tbody tr:has(span) > :nth-child(3)"))[0]]
}

test "accident years from before a ledger began don't vanish" {
  tab = open_book("")
  enter_yearly(tab, ledger)
  expect previewed_rows(tab)
    == ["2022 ? ? ? ? ?", "2023 ? ? ? ?", "2024 100 200 230", "2025 100 200", "2026 100"]
  save(tab)
  expect figures(tab) == ["?", "530 + ?"]
  expect caveats(tab)[0].starts_with("Vans has no figures for 2022–2023")
  expect tab.has_text(css(".reach"), "Claims are grown to age 5,")
  choose(tab, "Vans", 4, "1.1")
  choose(tab, "Vans", 5, "1")
  expect figures(tab) == ["229 + ?", "530 + ?"]
}

test "nor does one whose first payment is missing" {
  tab = open_book("")
  enter_yearly(tab, "Vans\n2024 ? 100 50\n2025 100 100\n2026 100")
  save(tab)
  expect figures(tab) == ["?", "300 + ?"]
  choose(tab, "Vans", 3, "1.2")
  expect figures(tab) == ["180 + ?", "300 + ?"]
}

test "the oldest year's missing total doesn't count as nothing paid" {
  tab = open_pasted(vans.replace("?", each("?", "-", "–", "NA")))
  expect figures(tab) == ["?", "650 + ?"]
  expect caveats(tab).any(it => it.starts_with("Vans lacks its latest totals for 2024."))
  show_history(tab, "Vans")
  expect tab.texts(css(".triangle tbody tr"))[0] == "2024 100 200 ?"
  choose(tab, "Vans", 3, "1.1")
  expect figures(tab) == ["320", "650 + ?"]
}

test "blanks that end a row mark nothing" {
  tab = open_pasted(each(vans.replace(" ?", ""), vans.replace(" ", ",").replace("?", ",,")))
  expect figures(tab) == ["250", "650"] and caveats(tab) == []
}

test "a mark lasts through a reload, a file and Edit figures" {
  tab = open_pasted(vans)
  tab.reload()
  expect figures(tab) == ["?", "650 + ?"]

  change(tab, "Vans", "Edit figures…")
  save(tab)
  expect figures(tab) == ["?", "650 + ?"] and tab.is_disabled("Undo")

  other = open_elsewhere(tab)
  expect figures(other) == ["?", "650 + ?"]
}

test "a mark still counts once the other classes have gone" {
  tab = open_pasted(base_book.replace("2024 100 200 220", "2024 100 200 ?"))
  expect figures(tab) == ["2,250", "650 + ?"]
  change(tab, "Taxis", "Delete class")
  change(tab, "Boats", "Delete class")
  expect figures(tab) == ["?", "650 + ?"]
}

test "marks that are dated after the latest payments change nothing" {
  tab = open_book("")
  enter(tab, "Vans\n2024 100 200 220\n2025 100 250 ?\n2026 200 - -\n2027 ? ? ?")
  expect previewed_rows(tab) == ["2024 100 200 220", "2025 100 250", "2026 200"]
  expect tab.count(css("dialog .alert")) == 0
  save(tab)
  expect figures(tab) == ["320", "670"] and caveats(tab) == []
  expect tab.is_visible("1 class in 1 group, at the end of 2026.")
}

test "the preview shows marks up to the date that the book will have once they're saved" {
  behind = "Vans\n2024 100 200 ?\n2025 100 ? ?\n2026 ?"
  tab = open_book(base_book)
  enter(tab, behind)
  expect previewed_rows(tab) == ["2024 100 200 ?", "2025 100 ?", "2026 ?"]

  // These replace the only other classes that reached 2026.
  tab.type("Payment histories", "{behind}\nTaxis\n2025 1\nBoats\n2025 2")
  expect previewed_rows(tab) == ["2024 100 200", "2025 100"]
}

test "a mark for next year counts once another class gets there" {
  tab = open_pasted("Vans\n2024 100 200 220 ?\n2025 100 250\n2026 200")
  expect figures(tab) == ["320", "670"]
  enter(tab, "Taxis\n2026 1 2")
  save(tab)
  expect figures(tab) == ["?", "670 + ?"]
  expect tab.has_text(css(".reach"), "Claims are grown to age 4,")
}

test "a year whose latest total is missing isn't said to have paid nothing" {
  latest = each("?", "", "0")
  tab = open_pasted("Vans\n2024 100 200 300\n2025 0 {latest}\n2026 100")
  expect final_estimate(tab) == "200"
  expect caveats(tab)
    == if latest == "0" {
      ["Vans has paid nothing yet for 2025, so chain ladder expects nothing more."]
    } else {
      [
        "Vans lacks its latest totals for 2025. Older ones are grown, and the payments in between are in neither Paid nor Unpaid.",
      ]
    }
}
