// Passes weeks, and works the button.
import test_tabs { BrowserTab, wait }

pub fn wait_weeks(weeks: Int) { wait(70ms * weeks) }

// Starts the voyage with Space held, and stops between two weeks, where a frame makes no
// difference.
pub fn start_burning(tab: BrowserTab, weeks: Int) {
  tab.key_down("space")
  wait(55ms)
  wait_weeks(weeks)
}

pub fn burn_and_pause(tab: BrowserTab, weeks: Int) {
  start_burning(tab, weeks)
  tab.press("p")
  tab.key_up("space")
}
