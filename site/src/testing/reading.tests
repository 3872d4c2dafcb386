// Reads the page's words and figures.
import test_tabs { BrowserTab, css }
import ./playing { wait_weeks }

pub const unkept = "This voyage won't be kept."

// The text of the one element that a selector matches.
pub fn shown(tab: BrowserTab, selector: Str) -> Text {
  [text] = tab.texts(css(selector)) else panic("{selector} doesn't match just one element")
  text
}

pub fn fuel(tab: BrowserTab) -> Int {
  shown(tab, "#fuel").replace(",", "").to_int() else panic("the fuel isn't a whole number")
}

pub fn is_burning(tab: BrowserTab) -> Bool { tab.attribute(css("#burn"), "aria-pressed") == "true" }

pub fn gauges(tab: BrowserTab) -> List<Text> { tab.texts(css(".gauges dd")) }

// Time passes here, so a voyage that's still flying would be found out.
pub fn expect_paused_at(tab: BrowserTab, tilt: Int, fuel_left: Int) {
  wait_weeks(4)
  expect tab.is_visible("Paused") and not is_burning(tab) and tab.count(css("dialog[open]")) == 0
  expect shown(tab, "#tilt") == "{tilt}°" and fuel(tab) == fuel_left
}

// The logbook's entries.
pub fn listed(tab: BrowserTab) -> List<Text> {
  tab.click("Logbook")
  tab.texts(css(".logbook li"))
}
