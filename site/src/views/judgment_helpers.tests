import test_tabs { BrowserTab, css }
import ../page_helpers { pick }

pub fn show_history(tab: BrowserTab, name: Str) {
  pick(tab, name)
  tab.click("History")
}

pub fn ratio(from: Int, to: Int) -> Text {
  css(".ratios button[aria-label*='from {from} to {to} ']")
}

pub fn fill(tab: BrowserTab, field: Str, text: Str) {
  tab.type(field, text)
  tab.press("enter")
}

pub fn choose(tab: BrowserTab, name: Str, step: Int, text: Str) {
  show_history(tab, name)
  fill(tab, "Step {step} of {name}", text)
}

pub fn give_tail(tab: BrowserTab, name: Str, text: Str) {
  show_history(tab, name)
  fill(tab, "Tail of {name}", text)
}

pub fn growth_of(tab: BrowserTab, name: Str) -> List<Text> {
  show_history(tab, name)
  tab.texts(css(".growth td[data-tip]"))
}

pub fn before_judgment(tab: BrowserTab) -> List<Text> { tab.texts(css(".summary .before b")) }

pub fn listed(tab: BrowserTab) -> List<Text> { tab.texts(css(".judgments li")) }

pub fn marked(tab: BrowserTab) -> List<Text> { tab.texts(css("[data-entry]:has(.judged) .name")) }

pub fn misses(tab: BrowserTab) -> List<Text> { tab.texts(css(".preset .miss")) }

pub fn presets(tab: BrowserTab) -> List<Text> { tab.texts(css(".preset .amount")) }

pub fn enter(tab: BrowserTab, text: Str) {
  tab.click("Paste histories")
  tab.paste("Payment histories", text)
}

pub fn save(tab: BrowserTab) { tab.click(css("dialog button.primary")) }
