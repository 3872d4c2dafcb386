import test_tabs { css, open_tab }
import ../testing/playing { start_burning, wait_weeks }
import ../testing/reading { shown }

with test_tabs

test "before any burn, both forecasts fly past" {
  tab = open_tab("/")
  expect shown(tab, "#advice") == "Too fast. Burn more."
  expect shown(tab, "#at-pace") == "Fly past in Year 38, at 40.0 km/s"
  expect shown(tab, "#coasting") == "Fly past in Year 38, at 40.0 km/s"
}

// After 104 weeks the speed is 40,000 - 429 - 80 × 30 = 37,171, and letting go takes off 135 more.
// About 73.97 million units are left, which at 37,036 take until week 2,102.
test "after two years of burning, the words and the chart give both futures" {
  set_time_limit(3m)
  tab = open_tab("/")
  start_burning(tab, 104)
  expect shown(tab, "#advice") == "Slowing too soon. Rest the engine."
  expect shown(tab, "#at-pace") == "The lamp goes out in Year 100"
  expect shown(tab, "#coasting") == "Fly past in Year 41, at 37.1 km/s"

  flown = tab.attribute(css("polyline.so-far"), "points") else ""
  coast = tab.attribute(css("polyline.coast"), "points") else ""
  paced = tab.attribute(css("polyline.pace"), "points") else ""
  expect flown.starts_with("8.0,10.0 ") and flown.ends_with(" 22.1,17.1")
  expect coast.starts_with("22.1,17.1 ") and coast.ends_with(" 282.0,17.4")
  expect paced.starts_with("22.1,17.1 ")
    and paced.ends_with(",85.0")
    and not paced.contains("282.0")
}

// The points of a line that starts in week `from`, and has a bend at each new year up to `to`.
fn expected_line(from: Int, to: Int, is_held: fn(Int) -> Bool) -> Text {
  var ship = Ship(), bends = List<Text>()
  for week in 0..=to {
    is_last = week == to or ship.fate() is not none
    if week == from or is_last or (week > from and week % 52 == 0) {
      x = 282.0 - 274.0 * F64(ship.distance) / 78_000_000.0
      y = 110.0 - 100.0 * F64(ship.speed) / 40_000.0
      bends.push("{x.to_fixed(1)},{y.to_fixed(1)}")
    }

    if is_last { break }
    ship = ship.after_week(is_held(week))
  }

  bends.join(" ")
}

fn was_held(week: Int) -> Bool { week < 30 or 70 <= week < 115 }

test "every point of the chart's three lines is right, for a pilot who burns, rests and burns" {
  set_time_limit(3m)
  tab = open_tab("/")
  start_burning(tab, 30)
  tab.key_up("space")
  wait_weeks(40)
  tab.key_down("space")
  wait_weeks(45)

  expect tab.attribute(css("polyline.so-far"), "points") == expected_line(0, 115, was_held)
  expect tab.attribute(css("polyline.coast"), "points") == expected_line(115, 5200, was_held)
  expect tab.attribute(css("polyline.pace"), "points")
    == expected_line(115, 5200, week => was_held(week % 115))
}
