import test_tabs { css, open_blank_tab, open_tab, wait }
import ./playing { expect_paused_at, fuel, gauges, open_with, shown, start_burning, wait_weeks }
import ./rules/chronicle { lines_of }
import ./rules/voyage { flown_steadily, played }
import ./views/picture { color, lamplight }

with test_tabs

test "a reload in mid-burn pauses at that week, and the engine is still lit" {
  tab = open_tab("/")
  village = shown(tab, ".village")
  start_burning(tab, 6)
  tab.reload()
  tab.key_repeat("space")
  expect_paused_at(tab, 12, 32_948)
  expect shown(tab, ".village") == village

  tab.key_up("space")
  if each(true, false) {
    start_burning(tab, 4)
    expect shown(tab, "#tilt") == "16°" and fuel(tab) == 32_890
  } else {
    tab.press("p")
    wait(55ms)
    wait_weeks(4)
    expect shown(tab, "#tilt") == "0°" and fuel(tab) == 32_930
  }
}

test "a voyage outlasts its tab" {
  first = open_tab("/")
  start_burning(first, 6)
  first.close()
  expect_paused_at(open_tab("/"), 12, 32_948)
}

test "a reload keeps the welcome's village, and doesn't bring back one that was abandoned" {
  tab = open_with(played(4021, 6, _ => true))
  tab.click("Start over")
  tab.click("Abandon it")
  village = shown(tab, ".welcome .village")
  tab.reload()
  expect shown(tab, ".welcome .village") == village and village != "Village 4021"
  expect fuel(tab) == 33_000
}

test "a voyage that's taken up is drawn as it stands, with its lamp hanging at the tilt" {
  tab = open_blank_tab()
  tab.set_reduced_motion(true)
  tab.store(:local, "voyage", Flight.of("kept", played(4021, 45, _ => true)).write())
  tab.visit("/")
  wait(100ms)
  expect color(tab, 370.0, -333.0) == lamplight
}

// test/voyages.py flies the whole of this one, with reloads on the way.
test "an ended voyage comes back as its ending" {
  unbroken = flown_steadily(4021)
  tab = open_with(flown_steadily(4021, last_week: unbroken.ship.week - 3))
  tab.press("p")
  wait_weeks(4)
  stories = lines_of(unbroken.entries, unbroken.village.houses)
    .reversed()
    .map(line => "{line.heading} {line.story}")

  for reloads in 0..=2 {
    if reloads > 0 { tab.reload() }
    tab.press("p")
    expect shown(tab, ".arrival h2") == "Home at last, in Year 78" and not tab.is_visible("Paused")
    expect gauges(tab)[3..] == ["2,030", "120"]
    expect tab.texts(css(".chronicle li:not(:last-child)")) == stories
  }
}
