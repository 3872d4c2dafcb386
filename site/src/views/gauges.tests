import test_tabs { css, open_tab, wait }
import ../testing/playing { start_burning, wait_weeks }
import ../testing/reading { gauges }

with test_tabs

test "nothing happens until the first press" {
  tab = open_tab("/")
  wait(2s)
  expect gauges(tab) == ["Spring, Year 1", "0°", "40.0 km/s", "33,000", "0"]
}

test "the gauges follow a burn, and its dying away" {
  tab = open_tab("/")

  // 2 + 4 + … + 12, and then 13 + 14 + … + 20, is 174 units, and lighting takes 10 more.
  start_burning(tab, 14)
  expect gauges(tab) == ["Summer, Year 1", "20°", "39.9 km/s", "32,816", "1"]

  // 17 + 14 + … + 2 is another 57.
  tab.key_up("space")
  wait_weeks(40)
  expect gauges(tab) == ["Spring, Year 2", "0°", "39.8 km/s", "32,759", "1"]
}

test "on a phone, there's a clear gap between the gauges' labels" {
  tab = open_tab("/")
  tab.resize(390, 800)
  [_, _, _, fuel_label, spills_label] =
    tab.bounding_boxes(css(".gauges dt")) else panic("there are five gauges")
  expect spills_label.x - fuel_label.x - fuel_label.width >= 24.0
}
