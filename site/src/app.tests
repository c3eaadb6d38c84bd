import test_tabs { css, open_tab }
import ./page_helpers {
  enter, final_estimate, growth_of, misses, open_book, outline_names, pick, presets, warnings,
}

with test_tabs

test "the page opens on the example" { expect outline_names(open_tab("/")).size == 18 }

test "the outline shows both estimates at every level, and how far apart they are" {
  tab = open_book()
  expect tab.texts(css("[data-entry]")) == [
    "Whole book split separately 2,240 pooled 2,414 +7.8%",
    "Motor pooled separately 1,290 pooled 1,220 −5.4%",
    "Vans separately 320 pooled 420 +31%",
    "Taxis separately 970 pooled 800 −18%",
    "Boats fits badly separately 950 pooled 398 −58%",
  ]
}

test "a difference's bar points its way, and is as long as it's large" {
  tab = open_book()
  (vans, taxis) =
    (tab.bounding_box(css("[data-entry='2'] .bar")), tab.bounding_box(css("[data-entry='3'] .bar")))
  expect (taxis.x + taxis.width - vans.x).abs() < 1.0
  expect (vans.width / taxis.width - (100.0 / 320.0) / (170.0 / 970.0)).abs() < 0.02
}

test "every view fits a phone, and picking a row brings up its details" {
  tab = open_tab("/")
  tab.resize(360, 700)
  expect not tab.overflows_horizontally(css("[data-entry] .name", text: "Landlords"))
  pick(tab, "Vans")
  expect 0.0 <= tab.bounding_box(css("#detail-title")).y < 700.0
  for view in ["Estimates", "Trial", "History"] {
    tab.click(view)
    expect not tab.overflows_horizontally(css("html"))
  }
}

test "random use breaks nothing" {
  set_time_limit(2m)
  open_book().run_random_steps(120)
}

// The final table repeats the strip of groups, and a pool's verdict explains its warning sign.
test "whatever only a tooltip tells can take the focus" {
  tab = open_book()
  for view in ["Estimates", "Trial", "History"] {
    tab.click(view)
    expect tab.count(css(".detail [data-tip]")) > 0
    expect tab.count(css("[data-tip]:not(button, [tabindex='0'], .groups li, .overruled)")) == 0
  }
}

const readme: Str = embed "../../README.md"

test "README.md's example gives the figures that it says" {
  tab = open_tab("/")
  enter(tab, readme.split_text("```")[1].trim())
  expect tab.is_checked("Clear the example first") and warnings(tab) == []
  tab.click("Save 3 classes")
  expect final_estimate(tab) == "2,170" and readme.contains("The estimate is **2,170**")
  for at, title in tab.texts(css(".preset .title")) {
    miss = misses(tab)[at].trim_prefix("Trial missed by ").cut(' ').0
    expect readme.contains("| {title} | {presets(tab)[at]} | {miss} |")
  }

  expect growth_of(tab, "Motor") == ["×2.500", "×1.160"]
  expect tab.texts(css("[data-entry='1'], [data-entry='4']")) == [
    "Motor pooled separately 1,290 pooled 1,220 −5.4%",
    "Boats fits badly separately 950 pooled 398 −58%",
  ]
}
