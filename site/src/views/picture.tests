import test_tabs { TestColor, becomes_true, css, open_tab }
import ../rules/pilots { played }
import ../testing/pixels { color, lamplight, open_still_tab, pixel_of, plaque_at, window_light }
import ../testing/playing { start_burning, wait_weeks }
import ../testing/reading { shown }

with test_tabs

const water = TestColor { r: 0x4a, g: 0xa8, b: 0xdc, a: 255 }
const fuel_orange = TestColor { r: 0xff, g: 0xab, b: 0x4a, a: 255 }
const tablecloth = TestColor { r: 0xd9, g: 0x6a, b: 0x94, a: 255 }
const apple = TestColor { r: 0xe0, g: 0x3b, b: 0x30, a: 255 }
const flame = TestColor { r: 0xff, g: 0xf6, b: 0xd8, a: 255 }

test "a burn swings the lamp, sends the pond up its far bank and drains a tank" {
  tab = open_still_tab()
  wait_weeks(2)
  expect color(tab, 285.0, -310.0) == lamplight and color(tab, -350.0, 94.0) == fuel_orange
  expect color(tab, 350.0, 19.0) == water and color(tab, 470.0, -18.0) != water

  // At 30°, 170 units down the lamp's chain is 85 to the right and 147 down.
  start_burning(tab, 45)
  expect color(tab, 370.0, -333.0) == lamplight and color(tab, -350.0, 94.0) != fuel_orange
  expect color(tab, 350.0, 19.0) != water and color(tab, 470.0, -18.0) == water
}

test "in the villagers' view, the lamp hangs straight down from a dome that has turned" {
  tab = open_still_tab()
  tab.click("Villagers' view")
  tab.reload()
  expect tab.attribute("Villagers' view", "aria-pressed") == "true"

  // Turning by 30° about (70, -180) takes the lamp's hook from (285, -480) to (406, -332).
  start_burning(tab, 50)
  expect color(tab, 406.0, -162.0, view_height: 1035.0) == lamplight
}

test "a gable names its house, and the sky beside its peak names nobody" {
  tab = open_still_tab()
  wait_weeks(2)
  leftmost = sites_of(played(1, 0, _ => false).village.houses)[2]
  on_walls = plaque_at(tab, leftmost.x, -20.0)
  expect on_walls.ends_with("so it stands straight.")

  round_window = -leftmost.height - 0.15 * leftmost.width
  expect color(tab, leftmost.x, round_window) == window_light
  expect plaque_at(tab, leftmost.x, round_window) == on_walls

  (left, top) = pixel_of(tab, leftmost.x, -leftmost.height - leftmost.width / 2.0)
  tab.point_at(css("canvas"), left - 20.0, top)
  wait_weeks(4)
  expect not tab.is_visible(css(".plaque"))
}

// The eleventh house is built in Year 12, on the founder's house at the end of the street.
test "a house is drawn at the lean on its plaque, and keeps it when the engine stops" {
  set_time_limit(3m)
  tab = open_still_tab()
  tab.set_frame_rate(4)
  start_burning(tab, 13 * 52)
  floor = sites_of(played(1, 13 * 52, _ => false).village.houses)[10]
  expect plaque_at(tab, 184.0, -30.0).ends_with("so it stands straight.")
  expect plaque_at(tab, 184.0, -300.0) == ""

  plaque = plaque_at(tab, floor.x, floor.y - 20.0)
  lean = plaque.cut_last(' ').1?.replace("°.", "").to_float() else panic("the plaque has no lean")
  expect plaque.contains("in Year 12,") and lean > 8.0

  // The gable's round window is straight up the house from the middle of its floor.
  up = floor.height + 0.15 * floor.width
  (x, y) = (floor.x - up * lean.to_radians().sin(), floor.y - up * lean.to_radians().cos())
  expect color(tab, x, y) == window_light and color(tab, floor.x, floor.y - up) != window_light

  tab.key_up("space")
  wait_weeks(52)
  expect color(tab, x, y) == window_light
}

test "an engine that's burning as the ship flies past goes out, and the village comes level" {
  set_time_limit(5m)
  tab = open_still_tab()
  tab.set_frame_rate(4)
  tab.press("space")
  wait_weeks(1900)
  start_burning(tab, 40)
  expect shown(tab, "#tilt") == "30°" and color(tab, 640.0, 60.0) == flame

  wait_weeks(80)
  tab.key_up("space")
  expect tab.is_visible("New village") and shown(tab, "#tilt") == "0°"
  expect color(tab, 640.0, 60.0) != flame and color(tab, 285.0, -310.0) == lamplight
}

test "with reduced motion, there are still apples to pick" {
  tab = open_still_tab()
  tab.press("space")
  wait_weeks(33)
  expect color(tab, -454.0, -95.0) == apple
}

test "the village shows its harvests and weddings, whatever the player's settings" {
  set_time_limit(3m)
  tab = if each(true, false) { open_tab("/") } else { open_still_tab() }
  tab.set_frame_rate(10)
  if each(false, true) { tab.click("Villagers' view") }
  tab.press("space")
  wait_weeks(33)
  expect color(tab, -454.0, -95.0) == apple and color(tab, 272.0, -8.0) != tablecloth

  // The first wedding is in Year 2, which starts in week 52.
  wait_weeks(14)
  expect color(tab, -454.0, -95.0) != apple
  expect becomes_true(4s, () => color(tab, 272.0, -8.0) == tablecloth)
}
