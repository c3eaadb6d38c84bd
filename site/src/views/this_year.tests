// Totals that are dated in a year that isn't over. The tests' clock starts on 2027-03-01.
import clock { FakeClock }
import test_tabs { BrowserTab, css, wait }
import time
import ../page_helpers { enter_yearly, final_estimate, open_book, save, warnings }

with test_tabs

const ledger = "Vans\nYear 2024 2025 2026\n2024 400 300 120\n2025 0 420 320\n2026 0 0 500"

const january = """
  Vans
  Year 2024 2025 2026 2027
  2024 400 300 120 0
  2025 0 420 320 0
  2026 0 0 500 0
  2027 0 0 0 0
  """

const risk = "It's counted as a whole year, so the estimate may be far too low."
const note = "2027 isn't over. {risk}"

fn notes(tab: BrowserTab) -> List<Text> { tab.texts(css(".summary .unfinished")) }

test "a ledger that ends last year has no warning or note" {
  tab = open_book("")
  enter_yearly(tab, ledger)
  expect warnings(tab) == []
  save(tab)
  expect final_estimate(tab) == "655" and notes(tab) == []
}

test "January's zeros get a warning, and then a note beside the estimate" {
  tab = open_book("")
  enter_yearly(tab, january)
  expect warnings(tab) == ["Vans has figures for 2027, which isn't over. {risk}"]
  save(tab)
  expect final_estimate(tab) == "42" and notes(tab) == [Text(note)]
  tab.reload()
  expect final_estimate(tab) == "42" and notes(tab) == [Text(note)]
}

test "once the year is over there's neither, even in a tab that was left open" {
  new_years_eve = time.parse("2027-12-31T23:50:00Z") else panic("it's a time")
  with Clock = FakeClock { ms: new_years_eve.ms() } {
    tab = open_book("")
    enter_yearly(tab, january)
    save(tab)
    expect notes(tab) == [Text(note)]
    wait(12m)
    expect final_estimate(tab) == "42" and notes(tab) == []
    enter_yearly(tab, january)
    expect tab.count(css(".arrival")) == 1 and warnings(tab) == []
  }
}

// `is_dated` says whether, as yearly payments, it has a known total in 2027.
table Sheet   | rows: Str                  | is_dated: Bool {
  last_year   | "2025 1 2\n2026 3"         | false
  new_row     | "2026 3\n2027 0"           | true
  old_row     | "2025 1 2 4\n2026 3"       | true
  by_calendar | "Year 2026 2027\n2026 3 0" | true
  marked      | "2026 3 ?\n2027 -"         | false
  after_gap   | "2025 1 ? 4\n2026 3"       | false
}

test "just the classes with a known total this year are named, and the note follows them" {
  set_time_limit(2m)
  first = each(Sheet.all)
  tab = open_book("")
  for second in Sheet.all {
    heading = if second == :by_calendar { "" } else { "Year 1 2 3\n" }
    enter_yearly(tab, "Vans\n{first.rows}\nTaxis\n{heading}{second.rows}")
    named = match (first.is_dated, second.is_dated) {
      (true, true) => some("Vans, Taxis have")
      (true, false) => some("Vans has")
      (false, true) => some("Taxis has")
      (false, false) => none
    }

    expect warnings(tab).filter(it => it.contains("2027"))
      == [named].filter_map(it => "{try it} figures for 2027, which isn't over. {risk}")
    save(tab)
    expect notes(tab).size == if named is none { 0 } else { 1 }
  }
}
