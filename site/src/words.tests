import test_tabs { css }
import ./page_helpers { final_estimate, open_book, pick }

with test_tabs

const book_in_millions = """
  Motor > Vans
  2024 0.10 0.20 0.22
  2025 0.10 0.25
  2026 0.20
  Motor > Taxis
  2024 0.10 0.30 0.36
  2025 0.10 0.25
  2026 0.40
  Marine > Boats
  2024 50 300 450
  2025 50 300
  2026 100
  """

test "a book in millions keeps its hundredths, though one class is in the hundreds" {
  tab = open_book(book_in_millions)
  expect final_estimate(tab) == "951.22"
  pick(tab, "Motor")
  expect tab.texts(css(".verdict p")) == [
    "The trial suggests pooling. Predicting 2026, it missed by 0.00 as one pool, and by 0.10 when split.",
  ]
}
