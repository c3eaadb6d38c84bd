import test_tabs { css, open_tab }
import ../page_helpers { base_book, final_estimate, open_book, open_pasted, pick, verdict }

with test_tabs

test "a pool's verdict gives both misses, and names the classes that fit badly" {
  tab = open_book()
  expect verdict(tab) == [
    "The trial suggests splitting. Predicting 2026, it missed by 280 as one pool, and by 0 when split.",
    "Fitting badly: Boats",
  ]
  pick(tab, "Motor")
  expect verdict(tab) == [
    "The trial suggests pooling. Predicting 2026, it missed by 0 as one pool, and by 100 when split.",
  ]
  pick(tab, "Vans")
  expect verdict(tab) == [
    "It gains from being in Motor. Predicting 2026, the pool's growth missed by 0, and its own by 50.",
  ]
  expect tab.is_visible("The final estimate pools it with the rest of Motor.")
}

test "pooling a pool and the one above it counts each class once" {
  tab = open_book()
  pick(tab, "Motor")
  tab.click("Split")
  expect final_estimate(tab) == "2,240"
  expect tab.count(css(".overruled")) == 1 and tab.count(css("[data-entry='1'] .overruled")) == 1
  tab.click("Pool")
  pick(tab, "Whole book")
  tab.click("Pool")
  expect final_estimate(tab) == "2,414"
  pick(tab, "Motor")
  expect tab.is_visible("This has no effect while Whole book is pooled.")
  tab.click("Split")
  expect final_estimate(tab) == "2,414"
}

// The estimate was worked out separately, in Python.
test "moving the example's misfit makes its old pool worth pooling" {
  tab = open_tab("/")
  tab.click(css(".misfits button"))
  tab.click("Move to Liability")
  expect verdict(tab)[0].starts_with("It gains from being in Liability.")
  pick(tab, "Property")
  expect verdict(tab) == [
    "The trial suggests pooling. Predicting 2026, it missed by 515 as one pool, and by 634 when split.",
  ]
  expect final_estimate(tab) == "40,999"
}

test "a pool that can't be tested says so" {
  tab = open_book("Vans\n2025 100 150\n2026 100\nTaxis\n2025 10 20\n2026 5")
  expect verdict(tab)[0].starts_with("This pool can't be tested.")
}

test "a class that only its own growth predicts badly isn't erratic" {
  tab = open_book(
    base_book.replace("100 200 220", "100 150 165").replace("100 300 360", "100 350 420")
  )
  pick(tab, "Vans")
  expect verdict(tab) == [
    "It gains from being in Motor. Predicting 2026, the pool's growth missed by 0, and its own by 100.",
  ]
  expect tab.count(css("[data-entry='2']")) == 1 and tab.count(css("[data-entry='2'] .badge")) == 0
}

test "the move that's offered is to the other pool that predicts the class best" {
  homes = "Property > Homes\n2024 1000 1100\n2025 1000 1100\n2026 1000\n"
  landlords = "Property > Landlords\n2024 100 260\n2025 100 300\n2026 100\n"
  marine = "Marine > Boats\n2024 100 280\n2025 100 280\n2026 100\n"
  liability = "Liability > Public\n2024 100 290\n2025 100 290\n2026 100\n"
  tab = open_book(homes + landlords + each(marine + liability, liability + marine))
  pick(tab, "Landlords")
  expect verdict(tab)[0].starts_with("It fits badly in Property.")
  expect tab.texts(css(".home > *"))
    == ["The growth of Liability would have missed by only 10.", "Move to Liability"]
}

test "misses that are nearly the same are a close call" {
  vans = "Vans\n2024 100 200\n2025 100 300\n2026 100"
  tab = open_pasted("{vans}\nTaxis\n2024 100 210\n2025 105 315\n2026 100")
  expect final_estimate(tab) == "306"
  pick(tab, "Whole book")
  expect verdict(tab) == [
    "The trial suggests splitting. Predicting 2026, it missed by 195 as one pool, and by 195 when split. That's a close call.",
  ]
}

test "a class that both kinds of growth predict badly is erratic" {
  vans = "Vans\n2024 100 200\n2025 100 500\n2026 100"
  tab = open_pasted("{vans}\nTaxis\n2024 100 300\n2025 100 300\n2026 100")
  expect final_estimate(tab) == "450"
  expect tab.texts(css("[data-entry] .title"))[1..] == ["Vans erratic", "Taxis fits badly"]
  pick(tab, "Vans")
  expect verdict(tab) == [
    "It's hard to predict either way. Predicting 2026, the pool's growth missed by 250, and its own by 300.",
  ]
}
