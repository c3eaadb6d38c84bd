// Making judgment on the page, and reading it back.
import test_tabs { BrowserTab, css }
import ../page_helpers { show_history }

pub fn ratio(from: Int, to: Int) -> Text {
  css(".ratios button[aria-label*='from {from} to {to} ']")
}

pub fn fill(tab: BrowserTab, field: Str, text: Str) {
  tab.type(field, text)
  tab.press("enter")
}

pub fn choose(tab: BrowserTab, name: Str, step: Int, text: Str) {
  show_history(tab, name)
  fill(tab, "Step {step} of {name}", text)
}

pub fn give_tail(tab: BrowserTab, name: Str, text: Str) {
  show_history(tab, name)
  fill(tab, "Tail of {name}", text)
}

pub fn before_judgment(tab: BrowserTab) -> List<Text> { tab.texts(css(".summary .before b")) }

pub fn listed(tab: BrowserTab) -> List<Text> { tab.texts(css(".judgments li")) }

pub fn marked(tab: BrowserTab) -> List<Text> { tab.texts(css("[data-entry]:has(.judged) .name")) }
