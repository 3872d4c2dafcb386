import test_tabs { css, open_tab }
import ../playing { start_burning, wait_weeks }

with test_tabs

test "the almanac gives the limits, and traces the tilt" {
  tab = open_tab("/")
  expect tab.texts(css(".limit")) == ["Pond spills over 24°", "Kitchens spill over 16°"]
  start_burning(tab, 3)
  expect tab.attribute(css(".almanac polygon"), "points") == "0,0 0.5,-2 1.5,-4 2.5,-6 3,-6 3,0"
}

test "a harvest is spoiled just as it reaches the line marked now" {
  tab = open_tab("/")
  start_burning(tab, 30)
  now = tab.bounding_box(css(".now")).x
  expect tab.count(css(".spoiled")) == 0 and tab.bounding_boxes(css(".occasion.apples"))[0].x > now

  wait_weeks(1)
  expect tab.bounding_box(css(".apples.spoiled")).x < now
}

test "the kitchens' limits rise as leaning houses are built" {
  set_time_limit(3m)
  tab = open_tab("/")
  tab.set_frame_rate(4)
  start_burning(tab, 19 * 52)

  // Every top house now leans, and the steepest can no longer bear a level floor.
  expect not tab.is_visible("Kitchens spill over 16°") and tab.is_visible(css("#kitchen-limit"))
  expect tab.is_visible(css("#kitchen-floor"))
}
