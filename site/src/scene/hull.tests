import test_tabs { BrowserTab, TestColor, open_blank_tab, wait }
import ../rules/pilots { played }
import ../testing/pixels { color }
import ../testing/playing { start_burning, wait_weeks }
import ../testing/reading { fuel, shown }
import ../testing/saves { store_voyage }

with test_tabs

const steel = TestColor { r: 0x6e, g: 0x7a, b: 0xa8, a: 255 }
const dull_red = TestColor { r: 0xad, g: 0x34, b: 0x26, a: 255 }

fn nozzle(tab: BrowserTab) -> TestColor { color(tab, 574.0, 46.0) }

// With reduced motion the camera doesn't roll, so the nozzle stays put.
fn open_village() -> BrowserTab {
  tab = open_blank_tab()
  tab.set_reduced_motion(true)
  tab.visit("/?village=4021")
  wait(100ms)
  tab
}

fn let_go(tab: BrowserTab, weeks: Int) {
  tab.key_up("space")
  wait_weeks(weeks)
}

fn expect_after_six_weeks_held(tab: BrowserTab, fuel_left: Int) {
  tab.key_down("space")
  wait_weeks(6)
  expect shown(tab, "#tilt") == "12°" and fuel(tab) == fuel_left and nozzle(tab) == steel
}

test "the nozzle glows for just as long as lighting is free, on a phone too" {
  set_time_limit(3m)
  (weeks_off, width, height) = each((4, 1280, 800), (7, 390, 800), (8, 667, 375))
  tab = open_village()
  tab.resize(width, height)
  start_burning(tab, 6)
  let_go(tab, 3)
  expect shown(tab, "#tilt") == "3°" and nozzle(tab) == steel

  wait_weeks(weeks_off - 3)
  expect shown(tab, "#tilt") == "0°" and fuel(tab) == 32_930
  expect nozzle(tab) == (if weeks_off <= 7 { dull_red } else { steel })
  expect shown(tab, "#burn strong") == "Hold to burn"
    and shown(tab, "#burn small") == "or hold Space"
  expect_after_six_weeks_held(tab, if weeks_off <= 7 { 32_888 } else { 32_878 })
}

test "a pause doesn't cool the engine, nor does a reload, but a new voyage begins cold" {
  set_time_limit(3m)
  tab = open_village()
  expect nozzle(tab) == steel
  start_burning(tab, 6)
  let_go(tab, 4)
  tab.press("p")
  wait(5s)
  expect nozzle(tab) == dull_red
  expect_after_six_weeks_held(tab, 32_888)

  let_go(tab, 4)
  if each(false, true) {
    tab.reload()
    wait(100ms)
  }

  expect nozzle(tab) == dull_red
  tab.click("Start over")
  tab.click("Abandon it")
  wait(100ms)
  expect nozzle(tab) == steel
  start_burning(tab, 1)
  expect shown(tab, "#tilt") == "2°" and fuel(tab) == 32_988
}

test "the glow ends with the voyage" {
  tab = open_village()
  store_voyage(tab, "kept", played(4021, 1950, it => it.ship.week == 1948))
  wait(100ms)
  expect nozzle(tab) == dull_red
  tab.press("p")
  wait_weeks(3)
  expect tab.is_visible("New village") and nozzle(tab) == steel
}
