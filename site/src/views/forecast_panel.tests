import test_tabs { css, open_tab }
import ../playing { shown, start_burning, wait_weeks }

with test_tabs

test "before any burn, both forecasts fly past" {
  tab = open_tab("/")
  expect shown(tab, "#advice") == "Too fast. Burn more."
  expect shown(tab, "#at-pace") == "Fly past in Year 38, at 40.0 km/s"
  expect shown(tab, "#coasting") == "Fly past in Year 38, at 40.0 km/s"
}

// After 104 weeks the speed is 40,000 - 429 - 80 × 30 = 37,171, and letting go takes off 135 more.
// About 73.97 million units are left, which at 37,036 take until week 2,102.
test "after two years of burning, the words and the chart give both futures" {
  set_time_limit(3m)
  tab = open_tab("/")
  start_burning(tab, 104)
  expect shown(tab, "#advice") == "Slowing too soon. Rest the engine."
  expect shown(tab, "#at-pace") == "The lamp goes out in Year 100"
  expect shown(tab, "#coasting") == "Fly past in Year 41, at 37.1 km/s"

  flown = tab.attribute(css("polyline.so-far"), "points") else ""
  coast = tab.attribute(css("polyline.coast"), "points") else ""
  paced = tab.attribute(css("polyline.pace"), "points") else ""
  expect flown.starts_with("8.0,10.0 ") and flown.ends_with(" 22.1,17.1")
  expect coast.starts_with("22.1,17.1 ") and coast.ends_with(" 282.0,17.4")
  expect paced.starts_with("22.1,17.1 ")
    and paced.ends_with(",85.0")
    and not paced.contains("282.0")
}
