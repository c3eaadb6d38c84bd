import test_tabs { BrowserTab, css }
import ../page_helpers { base_book, caveats, final_estimate, open_book, presets, show_history }

with test_tabs

fn rows(tab: BrowserTab) -> List<Text> { tab.texts(css(".postings tbody tr:has(span)")) }

test "the final estimate lists each class once, with its group" {
  tab = open_book()
  expect rows(tab)
    == ["Vans Motor 670 420", "Taxis Motor 1,010 800", "Boats Its own growth 850 950"]
  expect tab.texts(css(".sum")) == ["3 classes, each counted once 2,170"]
  expect tab.texts(css(".groups li")) == ["Motor 1,220", "Boats 950"]
  widths = tab.bounding_boxes(css(".groups li")).map(box => box.width)
  expect (widths[0] / widths[1] - 1220.0 / 950.0).abs() < 0.01
  expect tab.count(css(".caveats .of-class")) == 0
}

test "each kind of gap is owned up to" {
  tab = open_book("Vans\n2023 ? 10 20 30\n2024 ? 10\n2025 ? 0\n2026 5\nTaxis\n2025 ? 8")
  expect caveats(tab) == [
    "Vans can't be estimated for 2026, for lack of usable growth, so that's left out.",
    "Vans lacks its latest totals for 2024. Older ones are grown, and the payments in between are in neither Paid nor Unpaid.",
    "Vans has gaps in 2023–2025. Growth is measured without them.",
    "Vans has paid nothing yet for 2025, so chain ladder expects nothing more.",
    "Taxis has no figures for 2023–2024, 2026, which the estimate leaves out. If it had no claims then, enter zeros.",
    "Taxis has gaps in 2025. Growth is measured without them.",
    "Taxis borrows its growth at ages 3–4 from Whole book.",
  ]

  // Figures as small as these are shown with their decimals.
  expect rows(tab)
    == ["Vans Its own growth 45.00 + ? 10.00 + ?", "Taxis Its own growth 8.00 + ? 16.00 + ?"]
}

test "a recent year that every class lacks isn't passed over in silence" {
  tab = open_book("Vans\n2024 100 150 165\n2025 100 200\n2026")
  expect tab.texts(css(".leaves-out")) == [
    "Vans has no figures for 2026, which the estimate leaves out. If it had no claims then, enter zeros.",
  ]
}

test "the download has the same figures, and a blank for a year that's left out" {
  tab = open_book("=Vans\n2025 100 150\n2026 100.50\nTaxis\n2025 10 20")
  tab.click("Download CSV")
  expect tab.downloads()[0].text().trim_prefix("\u{feff}").lines() == [
    "Class,Estimated with,Paid,Unpaid,Years left out,Unpaid for 2025,Unpaid for 2026,Years missing from Paid,Tail,Unpaid before judgment",
    `"'=Vans","Its own growth","250.50","50.25","0","0","50.25","0","","50.25"`,
    "Taxis,Its own growth,20,0,1,0,,1,,0",
  ]
}

test "what's been paid isn't shown as whole if some of it is missing" {
  tab = open_book("Vans\n2025 100 150\n2026 100\nTaxis\n2025 10 20\nBoats\n2025 30\n2026 40")
  expect tab.texts(css(".postings tbody tr:has(span) > :nth-child(3)"))
    == ["250", "20 + ?", "70 + ?"]
}

test "what was paid in a year whose total is missing isn't called unpaid" {
  tab = open_book(base_book.replace("2025 50 300", "2025 50 ?"))
  expect final_estimate(tab) == "2,170"
  expect presets(tab) == ["2,240", "2,170", "2,374"]
  expect rows(tab)[2] == "Boats Its own growth 600 + ? 950"
  expect caveats(tab) == [
    "Boats lacks its latest totals for 2025. Older ones are grown, and the payments in between are in neither Paid nor Unpaid.",
  ]
  tab.click("Download CSV")
  expect tab.downloads()[0].text().lines()[3] == "Boats,Its own growth,600,950,0,0,150,800,1,,950"
  show_history(tab, "Boats")
  expect tab.texts(css(".triangle tbody tr"))[1] == "2025 50 ? 450"
}

test "a year that has reached the oldest age has nothing unpaid, though its total is missing" {
  tab = open_book(base_book.replace("2024 100 200 220", "2024 100 200 ?"))
  expect final_estimate(tab) == "2,250"
  expect presets(tab) == ["2,310", "2,250", "2,604"]
  tab.click("Download CSV")
  expect tab.downloads()[0].text().lines()[1] == "Vans,Motor,650,450,0,0,50,400,1,,450"
}
