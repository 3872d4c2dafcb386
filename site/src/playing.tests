// Steps that the page tests share.
import test_tabs { BrowserTab, css, wait }

// The text of the one element that a selector matches.
pub fn shown(tab: BrowserTab, selector: Str) -> Text {
  [text] = tab.texts(css(selector)) else panic("{selector} doesn't match just one element")
  text
}

pub fn fuel(tab: BrowserTab) -> Int {
  shown(tab, "#fuel").replace(",", "").to_int() else panic("the fuel isn't a whole number")
}

pub fn is_burning(tab: BrowserTab) -> Bool { tab.attribute(css("#burn"), "aria-pressed") == "true" }

pub fn wait_weeks(weeks: Int) { wait(70ms * weeks) }

// Starts the voyage with Space held, and stops between two weeks, where a frame makes no
// difference.
pub fn start_burning(tab: BrowserTab, weeks: Int) {
  tab.key_down("space")
  wait(55ms)
  wait_weeks(weeks)
}
