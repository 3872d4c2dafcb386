import test_tabs { BrowserTab, css, open_tab, wait }
import ../playing { fuel, is_burning, shown, wait_weeks }

with test_tabs

// A click with no press before it, as voice control or a switch may send.
pub fn bare_click(tab: BrowserTab) { tab.fire_event(css("#burn"), "click") }

// Starts the voyage with a bare click, and stops between two weeks.
fn start_by_bare_click(tab: BrowserTab, weeks: Int) {
  bare_click(tab)
  wait(55ms)
  wait_weeks(weeks)
}

// Six weeks of burning cost 10 + 2 + 4 + … + 12, and dying away costs 9 + 6 + 3.
fn expect_level_after_six_weeks_burn(tab: BrowserTab) {
  for weeks in [4, 10] {
    wait_weeks(weeks)
    expect shown(tab, "#tilt") == "0°" and fuel(tab) == 32_930 and not is_burning(tab)
  }
}

test "a bare click holds the button down, and the next lets go" {
  tab = open_tab("/")
  start_by_bare_click(tab, 6)
  expect shown(tab, "#tilt") == "12°" and fuel(tab) == 32_948
  expect is_burning(tab) and shown(tab, "#burn small") == "Click again to level out"
  bare_click(tab)
  expect_level_after_six_weeks_burn(tab)
}

test "a pause lets go of a bare click" {
  tab = open_tab("/")
  start_by_bare_click(tab, 6)
  tab.press("p")
  tab.press("p")
  expect_level_after_six_weeks_burn(tab)
}

test "a real press takes over from a bare click" {
  tab = open_tab("/")
  start_by_bare_click(tab, 3)
  tab.key_down("space")
  wait_weeks(3)
  expect shown(tab, "#burn small") == "Let go to level out"
  tab.key_up("space")
  expect_level_after_six_weeks_burn(tab)
}

type Tap = mouse | finger | space | enter

test "a tap's own click doesn't leave the engine on" {
  tab = open_tab("/")
  tab.focus(css("#burn"))
  match each(Tap.all) {
    :mouse => tab.click(css("#burn"))
    :finger => tab.tap(css("#burn"))
    :space => tab.press("space")
    :enter => tab.press("enter")
  }

  wait_weeks(10)
  expect shown(tab, "#tilt") == "0°" and fuel(tab) == 32_988
}

test "an Enter that repeats burns for just as long as it's held" {
  tab = open_tab("/")
  tab.focus(css("#burn"))
  tab.key_down("enter")
  wait(55ms)
  for _ in 0..6 {
    tab.key_repeat("enter")
    wait_weeks(1)
  }

  tab.key_up("enter")
  expect_level_after_six_weeks_burn(tab)
}
