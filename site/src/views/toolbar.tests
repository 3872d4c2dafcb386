import test_tabs { open_tab }
import ../testing/playing { start_burning, wait_weeks }
import ../testing/reading { expect_paused_at, fuel, is_burning, shown }

with test_tabs

test "P stops the clock and lets go of the engine, and P again goes on" {
  tab = open_tab("/")
  start_burning(tab, 3)
  tab.press("p")
  wait_weeks(5)
  expect tab.is_visible("Paused") and not is_burning(tab) and fuel(tab) == 33_000 - 22

  tab.key_up("space")
  tab.press("p")
  wait_weeks(5)
  expect not tab.is_visible("Paused") and fuel(tab) == 33_000 - 25
}

test "Space ends a pause, and doesn't press the Pause button that has the focus" {
  tab = open_tab("/")
  tab.press("space")
  tab.click("Pause")
  expect tab.is_visible("Paused")
  tab.press("space")
  wait_weeks(3)
  expect not tab.is_visible("Paused") and fuel(tab) == 33_000 - 12
}

test "starting over asks first" {
  tab = open_tab("/")
  start_burning(tab, 3)
  tab.key_up("space")
  expect not tab.is_visible("We're going too fast for our new sun.")
  tab.click("Start over")
  tab.click("Cancel")
  expect tab.is_visible("Paused") and fuel(tab) < 33_000

  tab.click("Start over")
  tab.click("Abandon it")
  expect tab.is_visible("We're going too fast for our new sun.") and fuel(tab) == 33_000
}

test "sound is off until it's asked for, is remembered, and plays through a spill" {
  tab = open_tab("/")
  tab.set_frame_rate(10)
  expect tab.attribute("Sound", "aria-pressed") == "false"
  tab.click("Sound")
  tab.reload()
  start_burning(tab, 14)
  expect tab.attribute("Sound", "aria-pressed") == "true" and shown(tab, "#spills") == "1"
}

test "the voyage doesn't fly on behind the question of abandoning it" {
  tab = open_tab("/")
  start_burning(tab, 3)
  tab.key_up("space")
  tab.click("Start over")
  tab.press(each("space", "p"))
  wait_weeks(5)
  expect tab.is_visible("Paused") and fuel(tab) == 33_000 - 22
}

test "Ctrl+P and Meta+P don't pause, and a capital P that repeats pauses just once" {
  tab = open_tab("/?village=4021")
  start_burning(tab, 3)
  for keys in ["ctrl+p", "meta+p"] {
    tab.press(keys)
    expect not tab.is_visible("Paused")
  }

  wait_weeks(3)
  expect is_burning(tab) and shown(tab, "#tilt") == "12°" and fuel(tab) == 32_948
  tab.key_down("shift")
  tab.key_down("P")
  for _ in 0..3 {
    expect_paused_at(tab, 12, 32_948)
    tab.key_repeat("P")
  }

  expect_paused_at(tab, 12, 32_948)
}
