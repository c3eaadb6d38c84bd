import test_tabs
import ./page_helpers { final_estimate, open_book, pick, verdict }
import ./rules/helpers { book_of }
import ./rules/money { plain_amount }

with test_tabs

const book_in_millions = """
  Motor > Vans
  2024 0.10 0.20 0.22
  2025 0.10 0.25
  2026 0.20
  Motor > Taxis
  2024 0.10 0.30 0.36
  2025 0.10 0.25
  2026 0.40
  Marine > Boats
  2024 50 300 450
  2025 50 300
  2026 100
  """

test "a book in millions keeps its hundredths, though one class is in the hundreds" {
  tab = open_book(book_in_millions)
  expect final_estimate(tab) == "951.22"
  pick(tab, "Motor")
  expect verdict(tab) == [
    "The trial suggests pooling. Predicting 2026, it missed by 0.00 as one pool, and by 0.10 when split.",
  ]
}

// Vans doubles, so its figure for 2026 is also the estimate. The other one is in another class.
test "hundredths show if all figures are under 100, or under 10,000 and some have decimals" {
  figures = [0, 1, 99_00, 99_99, 100_00, 100_50, 9_999_00, 9_999_99, 10_000_00, 10_000_01]
  tab = open_book()
  vans = each(figures)
  for taxis in figures {
    text = "Vans\n2025 1 2\n2026 {plain_amount(vans)}\nTaxis\n2025 1 1\n2026 {plain_amount(taxis)}"
    tab.store(:local, "book", desk.write_book(book_of(text)))
    largest = max(vans, taxis)
    is_fine = largest < 100_00 or (largest < 10_000_00 and text.has('.'))
    expect final_estimate(tab) == shown_amount(vans, is_fine)
  }
}
