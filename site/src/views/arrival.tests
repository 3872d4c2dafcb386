import test_tabs { BrowserTab, becomes_true, css, open_tab }
import ../rules/pilots { flown_steadily, played }
import ../testing/pixels { color, color_on, lamplight, open_still_tab, saved_postcard }
import ../testing/playing { start_burning, wait_weeks }
import ../testing/reading { fuel, gauges, shown }
import ../testing/saves { finish }

with test_tabs

test "a ship that's left to coast flies past just as forecast, and sets no record" {
  set_time_limit(5m)
  tab = open_tab("/")
  tab.set_frame_rate(4)
  tab.press("space")
  wait_weeks(10)
  expect shown(tab, "#coasting") == "Fly past in Year 38, at 40.0 km/s"

  wait_weeks(1930)
  expect becomes_true(2s, () => tab.is_visible("New village")) and tab.is_disabled("New village")
  expect shown(tab, ".arrival h2") == "We flew past in Year 38, at 40.0 km/s"
  expect shown(tab, "#verdict").ends_with("houses stand straight.")
  expect not tab.is_visible(css("#best"))

  wait_weeks(15)
  tab.click("Save a postcard")
  expect becomes_true(20s, () => tab.downloads().size == 1)
  expect tab.downloads()[0].name == "village-under-thrust.png"

  // The engine is finished with.
  tab.press("space")
  wait_weeks(10)
  expect fuel(tab) == 33_000 - 12 and tab.is_visible("New village")
}

// By week 2,320 the braking is done with under a million units to go, which takes until Year 46.
test "a late, hard burn reaches orbit, and its spills are tallied and remembered" {
  set_time_limit(5m)
  tab = open_tab("/")
  tab.set_frame_rate(4)
  record = each(12, 500)
  tab.store(:local, "fewest-spills", "{record}")
  tab.press("space")
  wait_weeks(1300)
  start_burning(tab, 1018)
  expect shown(tab, "#at-pace") == "Orbit in Year 46" and tab.is_visible("Braking done")

  // A Space that's still held on arrival mustn't press the button that has the focus.
  tab.focus("Start over")
  wait_weeks(30)
  tab.key_repeat("space")
  tab.key_up("space")
  expect shown(tab, ".arrival h2") == "Home at last, in Year 46"

  // The burn covers 19 harvests, ten weddings, and 25 spells of 40 weeks. No house comes to lean by
  // over 16°, so nothing spills after it.
  expect shown(tab, "#verdict").ends_with("leans most, at 15.4°.")
  expect tab.texts(css(".arrival li"))
    == ["10 cakes toppled", "19 harvests lost", "25 kitchens upset", "25 floods"]

  expect shown(tab, "#spills") == "79"
  expect shown(tab, "#best") == "Best arrival: {min(record, 79)} spills"
  expect tab.stored(:local, "fewest-spills") == "{min(record, 79)}"

  tab.click("New village")
  expect gauges(tab) == ["Spring, Year 1", "0°", "40.0 km/s", "33,000", "0"]
  expect tab.count(css(".chronicle li")) == 1
}

// The braking is done by week 1,010, and the other 4,190 weeks pass at six times the speed.
test "a ship that brakes at once is still far out when the lamp fails, and sets no record" {
  set_time_limit(5m)
  tab = open_still_tab()
  tab.set_frame_rate(4)
  start_burning(tab, 1020)
  tab.key_up("space")
  expect shown(tab, "#advice") == "We slowed too soon to get there."
  expect shown(tab, "#coasting") == "The lamp goes out in Year 100"
  wait_weeks(50)
  expect color(tab, 285.0, -310.0) == lamplight

  wait_weeks(620)
  expect becomes_true(3s, () => tab.is_visible("New village"))
  expect shown(tab, ".arrival h2") == "The lamp went out in Year 100"
  expect shown(tab, "#verdict").starts_with("It's a long way to go by candle.")
  expect shown(tab, "#verdict").contains(" Of 55 houses, ")
  expect gauges(tab)[..4] == ["Winter, Year 100", "0°", "10.0 km/s", "2,990"]
  expect not tab.is_visible(css("#best")) and tab.stored(:local, "fewest-spills") is none

  wait_weeks(60)
  expect color(tab, 285.0, -310.0).r < 128
  expect color_on(saved_postcard(tab), 285.0, -310.0).r < 128

  // There's nothing left to lose, so nobody is asked.
  tab.click("Start over")
  expect gauges(tab) == ["Spring, Year 1", "0°", "40.0 km/s", "33,000", "0"]
  wait_weeks(8)
  expect color(tab, 285.0, -310.0) == lamplight
}

test "a last tap of Space doesn't start over, for a player who once thought of doing so" {
  set_time_limit(5m)
  tab = open_tab("/")
  tab.set_frame_rate(4)
  tab.press("space")
  tab.click("Start over")
  tab.click("Cancel")
  tab.press("space")
  wait_weeks(1960)
  tab.press("space")
  expect tab.texts(css(".arrival h2")) == ["We flew past in Year 38, at 40.0 km/s"]
}

// Tab has seven stops during a voyage.
test "wherever the focus was, working the engine just after the end changes nothing" {
  set_time_limit(10m)
  tab = open_tab("/")
  tab.resize(360, 640)
  tab.set_frame_rate(4)
  tab.press("space")
  for _ in 0..each(1..=7) { tab.press("tab") }
  keys: List<Text> = if tab.is_focused(css("#burn")) { ["space", "enter"] } else { ["space"] }
  wait_weeks(1980)
  expect tab.is_enabled("New village")

  ending = tab.screen()
  for key in keys {
    tab.press(key)
    expect tab.screen() == ending
  }
}

test "the welcome, the pause and the ending name the village, which can be flown again" {
  set_time_limit(5m)
  tab = open_tab("/")
  tab.set_frame_rate(4)
  village = shown(tab, ".welcome .village")
  expect village.strip_prefix("Village ")?.to_int() is some(0..=999_999)
  tab.press("space")
  tab.press("p")
  expect shown(tab, ".paused .village") == village

  tab.press("p")
  wait_weeks(1980)
  expect shown(tab, ".arrival .village") == village
  is_same = each(true, false)
  tab.click(if is_same { "Fly this village again" } else { "New village" })
  expect (shown(tab, ".welcome .village") == village) == is_same and fuel(tab) == 33_000
}

fn expect_ending_in_view(tab: BrowserTab, width: Int, height: Int) {
  parts = tab.bounding_boxes(css(".arrival :is(h2, p, li, button, small), .gauges, canvas"))
  for index, box in parts + [tab.bounding_box(css(".arrival"))] {
    expect 0.0 <= box.x <= F64(width) - box.width and 0.0 <= box.y <= F64(height) - box.height
    expect index == parts.size or not parts[..index].any(other => other.overlaps(box))
  }

  expect not tab.overflows_horizontally(css("html, .arrival, .arrival button, .gauges > div"))
}

test "on a phone, the whole of every ending is in view, and so is one from the logbook" {
  set_time_limit(5m)
  (width, height) = each((844, 390), (390, 800), (667, 375))
  tab = open_tab("/")
  tab.set_frame_rate(20)
  tab.resize(width, height)
  tapped_dry = played(999_999, 5200, it => it.ship.week < 1900 and it.ship.week % 6 == 0)
  for index, voyage in [flown_steadily(4021), played(4021, 5200, _ => true), tapped_dry] {
    finish(tab, "{index}", voyage)
    expect_ending_in_view(tab, width, height)
  }

  tab.click("Logbook")
  for row in [2, 3] {
    tab.click(css(".logbook li:nth-child({row}) button"))
    expect_ending_in_view(tab, width, height)
  }

  tab.click("Copy link")
  toast = tab.bounding_box(css(".toast"))
  expect not tab.bounding_boxes(css(".arrival button")).any(box => box.overlaps(toast))
}
