import test_tabs { BrowserTab, becomes_true, css, open_tab }
import ../testing/boxes { expect_labels_cover_nothing }
import ../testing/playing { start_burning, wait_weeks }
import ../testing/reading { shown }

with test_tabs

test "the almanac gives the limits, and traces the tilt" {
  tab = open_tab("/")
  expect tab.texts(css(".limit")) == ["Pond ≤ 24°", "Kitchens ≤ 16°"]
  start_burning(tab, 3)
  expect tab.attribute(css(".almanac polygon"), "points") == "0,0 0.5,-2 1.5,-4 2.5,-6 3,-6 3,0"
}

test "a harvest is spoiled just as it reaches the line marked now" {
  tab = open_tab("/")
  start_burning(tab, 30)
  now = tab.bounding_box(css(".now")).x
  expect tab.count(css(".spoiled")) == 0 and tab.bounding_boxes(css(".occasion.apples"))[0].x > now

  wait_weeks(1)
  expect tab.bounding_box(css(".apples.spoiled")).x < now
}

test "the kitchens' limits rise as leaning houses are built" {
  set_time_limit(3m)
  tab = open_tab("/")
  tab.set_frame_rate(4)
  start_burning(tab, 19 * 52)

  // Every top house now leans, and the steepest can no longer bear a level floor.
  expect not tab.is_visible("Kitchens ≤ 16°") and tab.is_visible(css("#kitchen-limit"))
  expect tab.is_visible(css("#kitchen-floor"))

  // The register has the newest house first. Of the newest eight, only the seventh is built over.
  tab.click("Houses")
  leans = tab.texts(css("tbody td")).filter_map(cell => cell.strip_suffix("°")?.to_float())
  tops = leans[..6] + [leans[7]]
  safe = List
    .filled_by(31, tilt => tilt)
    .filter(tilt => tops.all(lean => (F64(tilt) - lean).abs() <= 16.0))
  expect leans.size == 14
  expect shown(tab, "#kitchen-floor") == "Kitchens ≥ {safe[0]}°"
  expect shown(tab, "#kitchen-limit") == "Kitchens ≤ {safe[safe.size - 1]}°"
}

// How many of the strip's 32 degrees lie below an element's lower edge.
fn degrees_below(tab: BrowserTab, selector: Str) -> F64 {
  strip = tab.bounding_box(css(".now"))
  found = tab.bounding_boxes(css(selector))[0]
  (32.0 * (strip.y + strip.height - found.y - found.height) / strip.height).round()
}

test "every limit is drawn at its own height" {
  tab = open_tab("/")
  heights = [".cake", ".apples", "#kitchen-limit", "#pond-limit"].map(it => degrees_below(tab, it))
  expect heights == [4.0, 6.0, 16.0, 24.0]
}

test "a cake falls while its wedding is on the line marked now" {
  set_time_limit(3m)
  tab = open_tab("/")
  tab.set_frame_rate(10)
  start_burning(tab, 55)
  expect becomes_true(4s, () => tab.is_visible(css(".cake.spoiled")))
  wedding = tab.bounding_box(css(".cake.spoiled"))
  expect wedding.x <= tab.bounding_box(css(".now")).x <= wedding.x + wedding.width
}

test "on a phone, the whole dot can be seen as it reaches the kitchens' limit" {
  tab = open_tab("/")
  tab.resize(390, 800)
  start_burning(tab, 10)
  tab.press("p")
  wait_weeks(2)
  expect shown(tab, "#tilt") == "16°"
  expect not tab.bounding_box(css("#kitchen-limit span")).overlaps(tab.bounding_box(css(".now b")))
}

test "no label covers the dot, a harvest or a wedding, in any week of a two-year burn" {
  set_time_limit(3m)
  (width, height) = each((390, 800), (844, 390), (1280, 800))
  tab = open_tab("/")
  tab.resize(width, height)
  tab.set_frame_rate(20)
  start_burning(tab, 0)
  for _ in 0..=104 {
    expect_labels_cover_nothing(tab)
    wait_weeks(1)
  }
}

// Looking every 27 weeks comes round to every part of the year.
test "no label hides anything, on any screen, wherever the kitchens' limits go" {
  set_time_limit(5m)
  tab = open_tab("/")
  tab.set_frame_rate(4)
  start_burning(tab, 0)
  var kitchen_limits = Set<Text>()
  for _ in 0..46 {
    for (width, height) in [(320, 640), (568, 320), (700, 900), (1920, 1080)] {
      tab.resize(width, height)
      expect_labels_cover_nothing(tab)
    }

    for label in tab.texts(css("#kitchen-limit")) { kitchen_limits.add(label) }
    wait_weeks(27)
  }

  // The kitchens' line came up to the pond's, and went past it.
  expect ["23°", "25°"].all(degrees => kitchen_limits.any(label => label.ends_with(degrees)))
}
