// Steps that the page tests share.
import test_tabs { BrowserTab, css, open_blank_tab, wait }
import ./keeping
import ./rules/flight { Flight }
import ./rules/voyage { Voyage }

// The text of the one element that a selector matches.
pub fn shown(tab: BrowserTab, selector: Str) -> Text {
  [text] = tab.texts(css(selector)) else panic("{selector} doesn't match just one element")
  text
}

pub fn fuel(tab: BrowserTab) -> Int {
  shown(tab, "#fuel").replace(",", "").to_int() else panic("the fuel isn't a whole number")
}

pub fn is_burning(tab: BrowserTab) -> Bool { tab.attribute(css("#burn"), "aria-pressed") == "true" }

pub fn wait_weeks(weeks: Int) { wait(70ms * weeks) }

// Starts the voyage with Space held, and stops between two weeks, where a frame makes no
// difference.
pub fn start_burning(tab: BrowserTab, weeks: Int) {
  tab.key_down("space")
  wait(55ms)
  wait_weeks(weeks)
}

pub fn gauges(tab: BrowserTab) -> List<Text> { tab.texts(css(".gauges dd")) }

// Time passes here, so a voyage that's still flying would be found out.
pub fn expect_paused_at(tab: BrowserTab, tilt: Int, fuel_left: Int) {
  wait_weeks(4)
  expect tab.is_visible("Paused") and not is_burning(tab) and tab.count(css("dialog[open]")) == 0
  expect shown(tab, "#tilt") == "{tilt}°" and fuel(tab) == fuel_left
}

// Opens the page in a browser that has kept this voyage.
pub fn open_with(voyage: Voyage) -> BrowserTab {
  tab = open_blank_tab()
  tab.store(:local, keeping.storage_key, Flight.of("kept", voyage).write())
  tab.visit("/")
  tab
}

pub fn clear_storage(tab: BrowserTab) {
  for key in tab.stored_keys(:local) { tab.store(:local, key, none) }
}
