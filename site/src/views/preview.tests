import test_tabs { css }
import ../page_helpers {
  base_book, enter, enter_yearly, final_estimate, open_book, open_pasted, previewed_rows, save,
  show_history, warnings,
}
import ./judgment_helpers { ratio }

with test_tabs

const doubtful = """
  Marine > Vans
  2024 100 300 360
  2025 100 250
  2026 400
  Marine > Ferries
  2025 10 0
  2026 10
  2027 5
  """

test "warnings come in a fixed order, and one class's triangle shows at a time" {
  tab = open_pasted(base_book)
  show_history(tab, "Vans")
  tab.click(ratio(100, 200))
  enter(tab, doubtful)
  expect warnings(tab) == [
    "Ferries has figures for 2027, which isn't over. It's counted as a whole year, so the estimate may be far too low.",
    "The saved Vans is in Motor, but this one names Marine. Saving replaces its figures, and leaves it in Motor. A different name keeps both classes.",
    "Taxis has the very same figures, so these claims may be counted twice.",
    "You left out 2024's ratio from 100 to 200 at step 2. It will be put back, since its totals aren't the same.",
    "A running total drops to 0. If that figure isn't known, leave it blank.",
  ]
  expect previewed_rows(tab) == ["2024 100 300 360", "2025 100 250", "2026 400"]
  tab.click("Marine › Ferries")
  expect previewed_rows(tab) == ["2025 10 0", "2026 10 ?", "2027 5"]
}

test "yearly payments that are pasted as running totals get a warning" {
  vans = "Vans\n2024 400 300 120\n2025 420 320\n2026 500"
  tab = open_book("")
  enter(tab, vans)
  expect warnings(tab)
    == ["Most of these totals fall. Are they each year's payments, and not running totals?"]
  save(tab)
  expect final_estimate(tab) == "−541" and tab.texts(css(".groups li")) == []

  enter_yearly(tab, vans)
  expect warnings(tab) == []
  save(tab)
  expect final_estimate(tab) == "655" and tab.texts(css(".groups li")) == ["Vans 655"]
}
