// The switch that leaves out each step's highest and lowest ratio.
import test_tabs { BrowserTab, css, open_tab }
import ../page_helpers {
  change, enter, final_estimate, growth_of, misses, open_elsewhere, pick, presets, save,
  show_history,
}
import ./judgment_helpers { before_judgment, choose, give_tail, listed, marked, ratio }

with test_tabs

const switch = "Leave out highest and lowest"
const piece = "leaves out each step's highest and lowest ratio."

const vans = """
  Vans
  2020 100 200
  2021 100 500
  2022 200 300
  2023 100 180
  2024 100 260
  2025 100 220
  2026 100
  """

fn paste(tab: BrowserTab, text: Str) {
  enter(tab, text)
  expect tab.count(css("dialog .alert")) == 0
  save(tab)
}

// Pastes over the example, and turns one class's switch on.
fn open_switched_on(text: Str, name: Str) -> BrowserTab {
  tab = open_tab("/")
  paste(tab, text)
  show_history(tab, name)
  expect not tab.is_checked(switch)
  tab.click(switch)
  tab
}

// The rows of ratios that have a pick.
fn picked(tab: BrowserTab) -> List<Text> { tab.texts(css(".ratios tr:has(.is-picked)")) }

fn by_hand(tab: BrowserTab) -> List<Text> { tab.texts(css(".ratios tr:has([aria-pressed=true])")) }

fn expect_vans_switched_on(tab: BrowserTab) {
  expect growth_of(tab, "Vans") == ["×2.150"] and tab.is_checked(switch)
  expect picked(tab) == ["2021 highest 5.000", "2022 lowest 1.500"] and by_hand(tab) == []
  expect final_estimate(tab) == "115" and before_judgment(tab) == ["137"]
  expect marked(tab) == ["Vans"] and listed(tab) == ["Vans {piece}"]
}

test "a switch's picks are marked and left out, after a reload and from a file too" {
  tab = open_switched_on(vans, "Vans")
  expect_vans_switched_on(tab)
  expect tab.attribute(ratio(100, 500), "aria-label")
    == "Leave out 2021's ratio from 100 to 500 at step 2: 5.000, picked as highest"
  tab.reload()
  expect_vans_switched_on(tab)

  other = open_elsewhere(tab)
  expect_vans_switched_on(other)
}

test "pressing a pick leaves it out by hand, which outlasts the switch" {
  tab = open_switched_on(vans, "Vans")
  tab.click(ratio(100, 500))
  expect by_hand(tab) == ["2021 5.000"]
    and picked(tab) == ["2022 lowest 1.500", "2024 highest 2.600"]
  expect final_estimate(tab) == "100"
  expect listed(tab) == ["Vans leaves out 2021's ratio from 100 to 500 at step 2.", "Vans {piece}"]
  tab.click(switch)
  expect by_hand(tab) == ["2021 5.000"] and picked(tab) == [] and final_estimate(tab) == "93"
  tab.click("Undo")
  expect final_estimate(tab) == "100" and tab.is_checked(switch)
  tab.click(ratio(100, 500))
  expect_vans_switched_on(tab)
}

test "picks follow a paste or an edit, with no warning" {
  tab = open_switched_on(vans, "Vans")
  paste(tab, vans.replace("500", "240"))
  expect picked(tab) == ["2022 lowest 1.500", "2024 highest 2.600"]
  expect final_estimate(tab) == "110" and before_judgment(tab) == ["100"]

  tab.click("Change Vans")
  tab.click("Edit figures…")
  tab.type("Payment histories", tab.value("Payment histories").replace("240", "500"))
  expect tab.count(css("dialog .alert")) == 0
  save(tab)
  expect_vans_switched_on(tab)
}

test "picks are left out of a pool's growth and not its history, and a chosen factor still counts" {
  taxis = List.filled_by(6, at => "{2020 + at} 100 300").join("\n")
  tab = open_switched_on("Motor > {vans}\nMotor > Taxis\n{taxis}\n2026 100", "Vans")
  expect growth_of(tab, "Motor") == ["×2.660"] and not tab.is_visible(switch)
  expect tab.texts(css(".triangle tbody tr"))[1] == "2021 200 800"
  expect presets(tab)[0] == "315" and presets(tab)[2] == "332"
  pick(tab, "Taxis")
  expect not tab.is_checked(switch) and picked(tab) == []

  choose(tab, "Vans", 2, "3")
  expect tab.texts(css(".is-replaced")) == ["×2.150"]
  expect presets(tab)[0] == "400" and presets(tab)[2] == "332"
}

test "where both ends are tied, the oldest years are picked" {
  boats = "Boats\n2021 100 300\n2022 200 600\n2023 100 200\n2024 400 800\n2025 100 250\n2026 100"
  tab = open_switched_on(boats, "Boats")
  expect picked(tab) == ["2021 highest 3.000", "2023 lowest 2.000"]
  expect growth_of(tab, "Boats") == ["×2.357"] and final_estimate(tab) == "136"
}

test "a ratio from zero stays in, and a switch with only three to rank is unused" {
  boats = "Boats\n2021 100 400\n2022 100 200\n2023 100 150\n2024 100 250\n2025 0 50\n2026 100"
  tab = open_switched_on(boats, "Boats")
  expect picked(tab) == ["2021 highest 4.000", "2023 lowest 1.500"] and final_estimate(tab) == "150"
  paste(tab, boats.replace("2024 100 250", "2024 100 ?"))
  expect picked(tab) == [] and final_estimate(tab) == "167" and tab.is_checked(switch)
  expect listed(tab) == ["Boats {piece} unused"]
  expect tab.has_text(css(".picking"), "The switch picks nothing")
}

test "the trial counts the switch, and a caveat says so" {
  tab = open_switched_on(vans, "Vans")

  // Of the 120 that was paid, 640 ÷ 300 predicts 113, and 1,440 ÷ 600 predicts 140.
  expect misses(tab)[0] == "Trial missed by 7 (5.6%)"
  expect tab.has_text(
    css(".caveats .untested"),
    "The trial leaves out highest and lowest ratios too",
  )
  tab.click(switch)
  expect misses(tab)[0] == "Trial missed by 20 (17%)" and listed(tab) == [] and marked(tab) == []
}

test "a class with no ratios has a switch, which works by the keyboard" {
  tab = open_switched_on("Boats\n2026 100", "Boats")
  expect listed(tab) == ["Boats {piece} unused"]
  tab.press_in(switch, "space")
  expect listed(tab) == []
  tab.press("ctrl+z")
  expect tab.is_checked(switch)
}

test "a switch is listed once for all its steps, and is cleared with the example" {
  tab = open_tab("/")
  show_history(tab, "Vans")
  tab.click(switch)

  // Steps 2 to 7 have four ratios or more.
  expect tab.count(css(".is-picked")) == 12 and listed(tab) == ["Motor › Vans {piece}"]
  paste(tab, vans)
  expect final_estimate(tab) == "137" and listed(tab) == []
}

test "a switch and another tab's judgment are both kept" {
  tab = open_switched_on(vans, "Vans")
  other = open_tab("/")
  show_history(other, "Vans")
  other.click(ratio(100, 500))
  expect final_estimate(tab) == "100"
  tab.click(switch)
  expect final_estimate(other) == "93" and not other.is_checked(switch)
}

const old_book = `{"root":{"id":0,"name":"Whole book","choice":"suggested","children":[{"class":{"id":1,"name":"Boats","history":{"totals":[[{"year":2024,"age":1},10000],[{"year":2024,"age":2},50000],[{"year":2025,"age":1},10000],[{"year":2025,"age":2},20000],[{"year":2026,"age":1},10000]]},"judgment":{"left_out":[{"year":2024,"age":2}],"factors":[]}}}],"judgment":{"left_out":[],"factors":[]}},"trial_count":1,"is_own":true}`

test "a book from before there were switches opens with them off" {
  tab = open_tab("/")
  tab.store(:local, "book", old_book)
  tab.reload()
  show_history(tab, "Boats")
  expect not tab.is_checked(switch) and by_hand(tab) == ["2024 5.000"]
  expect final_estimate(tab) == "100"
}

test "the browser ranks ratios that a float can't tell apart" {
  rows = [(2021, 97), (2022, 98), (2023, 95), (2024, 96)].map(((year, cents)) => {
    "{year} 999999999999.{cents} 999999999999.{cents + 1}"
  })

  tab = open_switched_on("Boats\n{rows.join("\n")}", "Boats")
  expect picked(tab) == ["2022 lowest 1.000", "2023 highest 1.000"]
}

test "a switch stays with its class through an ungrouping, and leaves its other judgment alone" {
  tab = open_switched_on("Motor > {vans}", "Vans")
  choose(tab, "Vans", 2, "3")
  give_tail(tab, "Vans", "1")
  change(tab, "Motor", "Ungroup, keeping its classes")
  others: List<Text> = ["Vans has a chosen factor of 3 for step 2.", "Vans has a tail of 1."]
  expect listed(tab)[0] == "Vans {piece}" and listed(tab)[1..] == others
  show_history(tab, "Vans")
  tab.click(switch)
  expect listed(tab) == others
}
