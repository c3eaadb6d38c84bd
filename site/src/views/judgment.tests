// Making, keeping and taking back left-out ratios, chosen factors and tails.
import test_tabs { BrowserTab, css, open_tab, role }
import ../page_helpers {
  base_book, caveats, change, enter, final_estimate, growth_of, misses, open_book, open_elsewhere,
  open_pasted, outline_names, pick, presets, save, show_history, warnings,
}
import ./judgment_helpers { before_judgment, choose, fill, give_tail, listed, marked, ratio }

with test_tabs

fn leave_out(tab: BrowserTab, name: Str, from: Int, to: Int) {
  show_history(tab, name)
  tab.click(ratio(from, to))
}

fn open_with_tails() -> BrowserTab {
  tab = open_book(base_book)
  give_tail(tab, "Whole book", "1.1")
  give_tail(tab, "Motor", "1.05")
  give_tail(tab, "Taxis", "1")
  tab
}

fn tail_of(tab: BrowserTab, name: Str) -> Text {
  show_history(tab, name)
  tab.texts(css("#tail-taken")).join("")
}

// Without its headings.
fn csv_rows(tab: BrowserTab) -> List<Text> {
  tab.click("Download CSV")
  (tab.downloads().last() else panic("it was downloaded")).text().lines()[1..].map(it => "{it}")
}

test "a ratio is left out of a class and its pools, until one of its totals changes" {
  tab = open_book(base_book)
  leave_out(tab, "Taxis", 100, 300)
  expect tab.texts(css(".ratios tbody tr")) == ["2024 3.000 1.200", "2025 2.500"]
  expect tab.texts(css(".ratios [aria-pressed=true]")) == ["3.000"]
  expect ["Taxis", "Whole book", "Motor"].map(name => growth_of(tab, name)[0])
    == ["×2.500", "×3.250", "×2.333"]
  expect tab.texts(css(".triangle tbody tr"))[0] == "2024 200 500 580"
  expect tab.has_text(css(".verdict"), "it missed by 100 as one pool, and by 100 when split")
  expect tab.texts(css("[data-entry='1'] .separate-tag")) == ["split"]
  expect final_estimate(tab) == "2,120" and before_judgment(tab) == ["2,170"]
  expect tab.texts(css(".sum")) == ["3 classes, each counted once 2,120", "Before judgment 2,170"]

  enter(tab, "Taxis\n2024 100 300 360\n2025 100 250\n2026 500")
  expect tab.count(css("dialog .alert")) == 0
  save(tab)
  expect final_estimate(tab) == "2,320" and before_judgment(tab) == ["2,360"]
  expect listed(tab) == ["Motor › Taxis leaves out 2024's ratio from 100 to 300 at step 2."]
  expect marked(tab) == ["Taxis"]

  enter(tab, "Taxis\n2024 100 320 360\n2025 100 250\n2026 500")
  expect warnings(tab) == [
    "You left out 2024's ratio from 100 to 300 at step 2. It will be put back, since its totals aren't the same.",
  ]
  save(tab)
  expect final_estimate(tab) == "2,299" and tab.count(css(".ratios [aria-pressed=true]")) == 0
  expect before_judgment(tab) == [] and listed(tab) == [] and marked(tab) == []
}

test "leaving out ratios that the trial hides changes no miss" {
  tab = open_book(base_book)
  before = misses(tab)
  leave_out(tab, "Vans", 100, 250)
  leave_out(tab, "Boats", 300, 450)
  expect misses(tab) == before
  expect growth_of(tab, "Boats")[1] == "×1.160†"
  expect tab.has_text(css(".source"), "borrowed from Whole book")
  expect final_estimate(tab) == "1,864" and presets(tab)[0] == "1,879"

  choose(tab, "Whole book", 3, "1.2")
  expect growth_of(tab, "Boats")[1] == "×1.200†" and final_estimate(tab) == "1,900"
  expect tab.has_text(css(".source"), "the factor that was chosen for Whole book")
  expect tab.attribute(css(".growth td:last-child"), "data-tip") == "1.2, chosen for Whole book"
  expect listed(tab)[0] == "Whole book has a chosen factor of 1.2 for step 3."
}

test "a ratio from zero is shown, and is left out and put back by the keyboard" {
  tab = open_book("Boats\n2024 0 50\n2025 100 200\n2026 100")
  show_history(tab, "Boats")
  expect tab.texts(css(".ratios button")) == ["50 ÷ 0", "2.000"] and final_estimate(tab) == "150"
  tab.press_in(ratio(0, 50), "space")
  expect final_estimate(tab) == "100"
  tab.press("enter")
  expect final_estimate(tab) == "150"
  tab.press("ctrl+z")
  tab.reload()
  expect final_estimate(tab) == "100"
}

test "editing a class's figures says which ratios will be put back" {
  tab = open_book(base_book)
  leave_out(tab, "Boats", 300, 450)
  tab.click("Change Boats")
  tab.click("Edit figures…")
  expect tab.count(css("dialog .alert")) == 0
  tab.type("Payment histories", tab.value("Payment histories").replace("450", "?"))
  expect tab.has_text(css("dialog .alert"), "2024's ratio from 300 to 450 at step 3")
  save(tab)
  tab.click("Undo")
  expect tab.texts(css(".ratios [aria-pressed=true]")) == ["1.500"]
}

test "judgment doesn't make the example yours, and is cleared with it" {
  tab = open_tab("/")
  show_history(tab, "Vans")
  tab.click(css(".ratios tbody tr:first-child td:nth-child(2) button"))
  choose(tab, "Vans", 2, "2")
  give_tail(tab, "Whole book", "1.1")
  expect tab.has_text(css(".example-note"), "These figures are invented.")
  enter(tab, base_book)
  expect tab.is_checked("Clear the example first") and tab.count(css("dialog .alert")) == 0
  save(tab)
  expect outline_names(tab).size == 6 and final_estimate(tab) == "2,170"
  expect before_judgment(tab) == []
}

test "a chosen factor replaces one row's growth, and changes no miss" {
  tab = open_book(base_book)
  before = misses(tab)
  choose(tab, "Motor", 2, "3")
  expect tab.value("Step 2 of Motor") == "3" and tab.texts(css(".is-replaced")) == ["×2.500"]
  expect tab.texts(css(".triangle tbody tr"))[2] == "2026 600 1,800 2,088"
  expect presets(tab) == ["2,240", "2,518", "2,414"] and misses(tab) == before
  choose(tab, "Vans", 3, "1.2")
  expect final_estimate(tab) == "2,518" and presets(tab)[0] == "2,310"
  expect listed(tab) == [
    "Motor has a chosen factor of 3 for step 2.",
    "Motor › Vans has a chosen factor of 1.2 for step 3. unused",
  ]
  tab.click(css(".preset-separate"))
  expect tab.texts(css(".judgments .is-unused button")) == ["Motor"]
}

test "a step that nothing measures takes a factor in range, and refuses anything else" {
  tab = open_book("Boats\n2026 100")
  expect final_estimate(tab) == "?"
  for (text, reason) in [
    ("0", "It has to be from 0.5 to 100."),
    ("0.49", "It has to be from 0.5 to 100."),
    ("101", "It has to be from 0.5 to 100."),
    ("1.23456", "It can have up to four decimals."),
    ("5%", "Use only digits and a point, as in 1.05 for 5% more."),
    ("1,05", "Use only digits and a point, as in 1.05 for 5% more."),
  ] {
    choose(tab, "Boats", 2, text)
    expect tab.texts(css(".detail [role=alert]")) == ["Step 2 of Boats can't be “{text}”. {reason}"]
    expect final_estimate(tab) == "?" and tab.is_disabled("Undo")
  }

  fill(tab, "Step 2 of Boats", "2.5")
  expect final_estimate(tab) == "150" and tab.count(css(".detail [role=alert]")) == 0
  expect before_judgment(tab) == ["?"]
    and csv_rows(tab) == ["Boats,Its own growth,100,150,0,150,0,,"]
  fill(tab, "Step 2 of Boats", "")
  expect final_estimate(tab) == "?"
  tab.click("Undo")
  expect final_estimate(tab) == "150" and tab.value("Step 2 of Boats") == "2.5"
}

test "leaving a field saves it for the row that it was typed in, or says why not" {
  tab = open_book(base_book)
  show_history(tab, "Boats")
  tab.type("Step 2 of Boats", "4")
  pick(tab, "Vans")
  expect final_estimate(tab) == "1,870" and tab.value("Step 2 of Vans") == ""
  pick(tab, "Boats")
  tab.type("Step 2 of Boats", "400")
  tab.press("tab")
  expect tab.has_text(css(".toast"), "Step 2 of Boats can't be “400”.")
  expect final_estimate(tab) == "1,870" and tab.value("Step 2 of Boats") == "4"
}

test "in a field, Escape drops what's typed, a paste is a number, and the keys for Undo work" {
  tab = open_book(base_book)
  show_history(tab, "Boats")
  tab.type("Step 2 of Boats", "5")
  tab.press("escape")
  tab.press("tab")
  expect tab.is_disabled("Undo") and tab.value("Step 2 of Boats") == ""
  tab.paste("Step 2 of Boats", "4")
  tab.press("enter")
  expect final_estimate(tab) == "1,870" and tab.count(css("dialog")) == 0
  tab.press("ctrl+z")
  expect final_estimate(tab) == "2,170" and tab.value("Step 2 of Boats") == ""
  tab.press("ctrl+shift+z")
  expect final_estimate(tab) == "1,870"
}

test "a factor can be taken back once its step has gone, or its pool is empty" {
  tab = open_book("Marine > Boats\n2024 1 2 3\nVans\n2025 100 200\n2026 100")
  choose(tab, "Marine", 3, "1.5")
  change(tab, "Boats", "Delete class")
  expect tab.value("Step 3 of Marine") == "1.5" and tab.is_visible("Step 2 of Marine")
  expect not tab.is_visible(css(".triangle .missing"))
  expect tab.is_visible("It's past the oldest age, so it's unused.")
  fill(tab, "Step 3 of Marine", "")
  expect not tab.is_visible("Step 3 of Marine")
}

test "a class shows its tail and where that's from, and its triangle projects with it" {
  tab = open_book(base_book)
  expect tail_of(tab, "Vans") == "It has no tail." and not tab.is_visible("With tail")
  expect tab.has_text(css(".reach"), "grown to age 3, and no further.")
  give_tail(tab, "Whole book", "1.1")
  expect tab.texts(css(".reach")) == ["Claims are grown to age 3, and then by each class's tail."]
  give_tail(tab, "Motor", "1.05")
  give_tail(tab, "Taxis", "1")
  expect tab.has_text(css(".reach"), "isn't included for the 1 class with none.")
  expect ["Vans", "Taxis", "Boats"].map(name => tail_of(tab, name)) == [
    "Its tail is 1.05, from Motor.",
    "Its tail is 1, its own, which means none.",
    "Its tail is 1.1, from Whole book.",
  ]

  // Vans' 220, 290 and 580 grow by a twentieth, and Taxis' 360, 290 and 1,160 don't.
  pick(tab, "Motor")
  expect tab.is_visible("With tail")
  expect tab.texts(css(".triangle tbody td:last-child")) == ["591", "595", "1,769"]
  tab.click("Estimates")
  expect tab.texts(css(".figures dd")) == ["1,340", "1,275", "−65"]
  expect tab.has_text(css(".tab-body"), "The curves leave out tails")
}

test "a tail that's refused changes nothing" {
  tab = open_with_tails()
  before = tab.stored(:local, "book")
  give_tail(tab, "Motor", "0.05")
  expect tab.texts(css(".detail [role=alert]"))
    == ["Tail of Motor can't be “0.05”. It has to be from 0.5 to 100."]
  expect tab.stored(:local, "book") == before
}

test "years that are into their tail are left out, and a tail for another age gets a caveat" {
  tab = open_book("Boats\n2023 100 200\n2024 100 200\n2025 100 200\n2026 100")
  give_tail(tab, "Boats", "1.1")
  expect final_estimate(tab) == "140 + ?" and before_judgment(tab) == ["100"]
  expect caveats(tab) == [
    "Boats can't be estimated for 2023–2024, so that's left out. Those claims are past the oldest age, and have paid an unknown part of their tail.",
  ]
  expect tab.texts(css(".triangle tbody td:last-child")) == ["?", "?", "220", "220"]
  expect tab.count(css(".old-tail")) == 0

  enter(tab, "Boats\n2023 100 200 210 210\n2024 100 200 210\n2025 100 200\n2026 100")
  save(tab)
  expect final_estimate(tab) == "204"
  expect tab.has_text(css(".old-tail"), "typed for age 2, and the oldest age is now 4.")
  tab.type("Tail of Boats", "1.1")
  tab.press(each("enter", "tab"))
  expect final_estimate(tab) == "204" and tab.count(css(".old-tail")) == 0
}

test "tails are in the CSV, however the pools are set, after a reload and from a file" {
  tab = open_with_tails()
  wanted: List<Text> = [
    "Vans,Motor,670,474.50,0,11,54.50,409,0,1.05,420",
    "Taxis,Motor,1010,800,0,0,40,760,0,1,800",
    "Boats,Its own growth,850,1130,0,45,195,890,0,1.1,950",
  ]
  expect csv_rows(tab) == wanted
  tab.reload()
  expect csv_rows(tab) == wanted

  other = open_elsewhere(tab)
  expect csv_rows(other) == wanted
  other.click(css(".preset-pooled"))
  expect final_estimate(other) == "2,607" and before_judgment(other) == ["2,414"]
  expect csv_rows(other).map(row => "{row.split_text(",")[9]}") == ["1.05", "1", "1.1"]
}

test "ungrouping hands a tail down, and a class that's moved takes its new pool's" {
  tab = open_with_tails()
  change(tab, "Motor", "Ungroup, keeping its classes")
  expect tail_of(tab, "Vans") == "Its tail is 1.05, its own."
  expect tail_of(tab, "Taxis") == "Its tail is 1, its own, which means none."
  expect csv_rows(tab).map(row => "{row.split_text(",")[3]}") == ["369.50", "970", "1130"]
  expect csv_rows(tab).map(row => "{row.split_text(",")[10]}") == ["320", "970", "950"]

  tab.click("Undo")
  change(tab, "Vans", "Move to")
  tab.click(role(:menuitem, "Marine"))
  expect tail_of(tab, "Vans") == "Its tail is 1.1, from Whole book."
  expect listed(tab) == [
    "Whole book has a tail of 1.1.",
    "Motor has a tail of 1.05. unused",
    "Motor › Taxis has a tail of 1.",
  ]
}

test "a missing total is grown by a chosen factor, and Paid stays as it was" {
  tab = open_book(base_book.replace("2025 50 300", "2025 50 ?"))
  choose(tab, "Boats", 2, "4")
  give_tail(tab, "Boats", "1.1")
  expect csv_rows(tab)[2] == "Boats,Its own growth,600,735,0,45,130,560,1,1.1,950"
  expect tab.texts(css(".postings tbody tr:has(span)"))[2] == "Boats Its own growth 600 + ? 735"
  expect final_estimate(tab) == "1,955"
}

test "on a phone, the list leads to each piece's row, where it can be taken back" {
  tab = open_with_tails()
  leave_out(tab, "Boats", 300, 450)
  expect marked(tab) == ["Whole book", "Motor", "Taxis", "Boats"]
  tab.click("Estimates")
  tab.resize(360, 700)
  tab.click(css(".judgments button", text: "Motor"))
  expect tab.texts(css("#detail-title")) == ["Motor"] and tab.is_focused(css(".detail"))
  expect 0.0 <= tab.bounding_box(css("#detail-title")).y < 100.0
  fill(tab, "Tail of Motor", "")
  tab.click(css(".judgments button", text: "Marine › Boats"))
  expect not tab.overflows_horizontally(css("html"))
  tab.click(ratio(300, 450))
  expect marked(tab) == ["Whole book", "Taxis"]
}

test "judgment from two tabs is all kept" {
  tab = open_book(base_book)
  other = open_tab("/")
  show_history(tab, "Boats")
  tab.type("Step 2 of Boats", "4")
  give_tail(other, "Boats", "1.1")
  tab.press_in("Step 2 of Boats", "enter")
  expect listed(other).size == 2 and listed(tab) == listed(other)
}

test "the help covers judgment, and a caveat says that the trial doesn't test it" {
  tab = open_book(base_book)
  expect tab.count(css(".caveats .untested")) == 0
  choose(tab, "Motor", 2, "3")
  expect tab.has_text(css(".caveats .untested"), "It ignores chosen factors and tails")
  tab.click("How it works")
  expect tab.texts(css(".help dt"))[4..9] == [
    "Leaving out a ratio",
    "Leaving out highest and lowest",
    "Choosing a factor",
    "Tails",
    "Before judgment",
  ]
}

test "a saved book with a factor or a tail that's out of range can't be read" {
  tab = open_with_tails()
  choose(tab, "Motor", 2, "3.1234")
  saved = tab.stored(:local, "book") else panic("it was saved")
  for (sound, damaged) in [("10500", "4999"), ("31234", "1000001")] {
    tab.store(:local, "book", saved.replace(sound, damaged))
    tab.reload()
    expect tab.has_text(css("main > .alert"), "can't be read")
  }
}

test "a pool's factor replaces a step that its classes measure, and is used when it's only lent" {
  motor = base_book.cut_text("Marine").0
  tab = open_pasted(motor.replace("2024 100 200 220", "2024 100 200 ?"))
  expect final_estimate(tab) == "1,300" and growth_of(tab, "Motor") == ["×2.500", "×1.200*"]
  choose(tab, "Motor", 3, "1.1")
  expect final_estimate(tab) == "1,100" and tab.texts(css(".is-replaced")) == ["×1.200*"]
  tab.click("Split")
  expect final_estimate(tab) == "1,290" and growth_of(tab, "Vans") == ["×2.250", "×1.100†"]
  expect caveats(tab) == [
    "Vans lacks its latest totals for 2024. Older ones are grown, and the payments in between are in neither Paid nor Unpaid.",
    "Vans borrows its growth at age 3 from Motor.",
  ]
  expect listed(tab) == ["Motor has a chosen factor of 1.1 for step 3."]
}
