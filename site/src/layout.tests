// The page's layout in style.css, on screens of every shape.
import test_tabs { BoundingBox, BrowserTab, css, open_tab }
import ./rules/pilots { flown_steadily, played }
import ./rules/voyage { Voyage }
import ./testing/boxes { expect_labels_cover_nothing, is_inside }
import ./testing/playing { start_burning }
import ./testing/reading { shown }
import ./testing/saves { open_with }

with test_tabs

test "the page fits a phone, with the button on its first screen" {
  tab = open_tab("/")
  tab.resize(360, 640)
  button = tab.bounding_box(css("#burn"))
  expect not tab.overflows_horizontally(css("html")) and button.y + button.height <= 640.0
}

test "a phone on its side shows the instructions from their first line" {
  tab = open_tab("/")
  tab.resize(844, 390)
  expect tab.bounding_box(css(".welcome h2")).y >= tab.bounding_box(css(".stage")).y
}

test "no words are cut off, on a screen of any shape" {
  set_time_limit(3m)
  tab = open_tab("/")
  tab.set_frame_rate(4)
  for width in [320, 360, 480, 568, 720, 844, 900, 1100, 1920] {
    for height in [320, 390, 480, 640, 1080] {
      tab.resize(width, height)
      expect is_inside(tab, ".welcome", ".stage") and not tab.overflows_horizontally(css("html"))
    }
  }
}

test "the pause notice fits a small phone, whichever way up" {
  tab = open_tab("/")
  tab.press("space")
  tab.press("p")
  for (width, height) in [(320, 480), (390, 800), (568, 300), (667, 375), (844, 390)] {
    tab.resize(width, height)
    expect is_inside(tab, ".paused", ".stage")
  }
}

// What a pilot has to see all at once.
const instruments: List<Text> = [".gauges", "canvas", "#burn", ".almanac", "#advice"]

fn expect_instruments_in_view(tab: BrowserTab, width: Int, height: Int) {
  boxes = instruments.map(selector => tab.bounding_box(css(selector)))
  for index, box in boxes {
    expect 0.0 <= box.x <= F64(width) - box.width and 0.0 <= box.y <= F64(height) - box.height
    expect not boxes[..index].any(other => other.overlaps(box))
  }

  // None of them gets there by being squashed or cut off.
  expect tab.bounding_box(css("canvas")).height >= 0.4 * F64(min(width, height))
  expect is_inside(tab, "#advice", ".forecast") and is_inside(tab, "#burn small", "#burn")
  expect not tab.overflows_horizontally(css(".gauges, .gauges > div, #burn, html"))
}

test "a phone on its side shows all that a pilot needs, at the start and in Year 13" {
  set_time_limit(3m)
  (width, height) = each((844, 390), (667, 375))
  tab = open_tab("/")
  tab.set_frame_rate(4)
  tab.resize(width, height)
  expect_instruments_in_view(tab, width, height)
  expect is_inside(tab, ".welcome", ".stage")

  start_burning(tab, 12 * 52 + 20)
  expect shown(tab, "#date") == "Summer, Year 13"
  expect_instruments_in_view(tab, width, height)
}

// The heights run from a small phone with its browser's bars showing to a low desktop window.
test "every low, wide screen shows all that a pilot needs" {
  set_time_limit(3m)
  tab = open_tab("/")
  tab.set_frame_rate(4)

  // A burn brings up the longest advice.
  weeks = each(0, 20)
  if weeks > 0 { start_burning(tab, weeks) }
  for width in [568, 640, 667, 740, 844, 896, 932, 1100, 1400] {
    for height in [300, 320, 360, 390, 440, 560] {
      tab.resize(width, height)
      expect_instruments_in_view(tab, width, height)
      expect weeks > 0 or is_inside(tab, ".welcome", ".stage")
    }
  }
}

fn expect_all_in_view_upright(tab: BrowserTab, width: Int, height: Int) {
  tab.resize(width, height)
  expect_instruments_in_view(tab, width, height)
  expect_labels_cover_nothing(tab)
  expect tab.bounding_box(css("#burn")).height >= 56.0 and is_inside(tab, "#burn strong", "#burn")
  expect tab.count(css(".welcome")) == 0 or is_inside(tab, ".welcome", ".stage")
}

test "an upright phone shows all that a pilot needs, at the start and in Years 13 and 30" {
  set_time_limit(3m)
  (width, height) = each((390, 664), (375, 553), (360, 553))
  var places = List<BoundingBox>()
  for voyage in [
    Voyage(4021),
    flown_steadily(4021, last_week: 12 * 52 + 20),
    played(4021, 29 * 52 + 20, _ => true),
  ] {
    tab = open_with(voyage)
    expect_all_in_view_upright(tab, width, height)
    places.push(tab.bounding_box(css("#burn")))
    tab.close()
  }

  expect places.all(place => place == places[0])
}

// The sizes lie on both sides of each one at which the layout changes, and include squares.
test "every upright screen shows all that a pilot needs, and the advice doesn't move the button" {
  set_time_limit(5m)
  var places = Map<(Int, Int), BoundingBox>()

  // A burn brings up the longest advice.
  for weeks in [0, 20] {
    tab = open_with(played(4021, weeks, _ => true))
    tab.set_frame_rate(4)
    for width in [360, 412, 480, 544, 545, 560, 577, 768, 896, 897, 1100] {
      for height in Set.of([553, 577, 664, 736, 737, 844, 1366].map(it => max(it, width))) {
        expect_all_in_view_upright(tab, width, height)
        place = tab.bounding_box(css("#burn"))
        expect places.get_or_insert((width, height), place) == place
      }
    }

    tab.close()
  }
}
