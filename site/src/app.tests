import random
import test_tabs { BoundingBox, BrowserTab, css, open_blank_tab, open_tab, role, wait }
import ./rules/chronicle { lines_of }
import ./rules/pilots { flown_steadily, played }
import ./rules/voyage { Voyage }
import ./testing/boxes { expect_labels_cover_nothing, is_inside }
import ./testing/playing { burn_and_pause, start_burning, wait_weeks }
import ./testing/reading { expect_paused_at, fuel, gauges, is_burning, listed, shown }
import ./testing/saves { open_with, open_with_two_entries }

with test_tabs

test "nothing happens until the first press" {
  tab = open_tab("/")
  wait(2s)
  expect gauges(tab) == ["Spring, Year 1", "0°", "40.0 km/s", "33,000", "0"]
}

test "the gauges follow a burn, and its dying away" {
  tab = open_tab("/")

  // 2 + 4 + … + 12, and then 13 + 14 + … + 20, is 174 units, and lighting takes 10 more.
  start_burning(tab, 14)
  expect gauges(tab) == ["Summer, Year 1", "20°", "39.9 km/s", "32,816", "1"]

  // 17 + 14 + … + 2 is another 57.
  tab.key_up("space")
  wait_weeks(40)
  expect gauges(tab) == ["Spring, Year 2", "0°", "39.8 km/s", "32,759", "1"]
}

test "the briefest click fires the engine for one week" {
  tab = open_tab("/")
  tab.click(css("#burn"))
  wait(1s)
  expect fuel(tab) == 33_000 - 12
}

test "a pointer that slides off the button still lets go of it" {
  tab = open_tab("/")
  tab.hover(css("#burn"))
  tab.pointer_down()
  tab.point_at(css("h1"), 5.0, 5.0)
  expect is_burning(tab)
  tab.pointer_up()
  expect not is_burning(tab)
}

test "the engine burns until the key and the pointer have both let go" {
  tab = open_tab("/")
  tab.key_down("space")
  tab.click(css("#burn"))
  expect is_burning(tab)
  tab.key_up("space")
  expect not is_burning(tab)
}

test "Enter holds the button while it has the focus" {
  tab = open_tab("/")
  tab.focus(css("#burn"))
  tab.key_down("enter")
  expect is_burning(tab)
  tab.key_up("enter")
  expect not is_burning(tab)
}

test "an interrupted touch lets go" {
  tab = open_blank_tab()
  tab.add_touch_screen()
  tab.visit("/")
  tab.finger_down(css("#burn"), 30.0, 30.0)
  expect is_burning(tab)
  tab.cancel_touch()
  expect not is_burning(tab)
}

test "leaving the tab lets go and stops the clock" {
  tab = open_tab("/")
  start_burning(tab, 3)
  tab.hide()
  tab.show()
  wait(1s)
  expect not is_burning(tab) and fuel(tab) == 33_000 - 22 and shown(tab, "#tilt") == "6°"
}

test "the page fits a phone, with the button on its first screen" {
  tab = open_tab("/")
  tab.resize(360, 640)
  button = tab.bounding_box(css("#burn"))
  expect not tab.overflows_horizontally(css("html")) and button.y + button.height <= 640.0
}

test "on a phone, there's a clear gap between the gauges' labels" {
  tab = open_tab("/")
  tab.resize(390, 800)
  [_, _, _, fuel_label, spills_label] =
    tab.bounding_boxes(css(".gauges dt")) else panic("there are five gauges")
  expect spills_label.x - fuel_label.x - fuel_label.width >= 24.0
}

test "a phone on its side shows the instructions from their first line" {
  tab = open_tab("/")
  tab.resize(844, 390)
  expect tab.bounding_box(css(".welcome h2")).y >= tab.bounding_box(css(".stage")).y
}

test "no words are cut off, on a screen of any shape" {
  set_time_limit(3m)
  tab = open_tab("/")
  tab.set_frame_rate(4)
  for width in [320, 360, 480, 568, 720, 844, 900, 1100, 1920] {
    for height in [320, 390, 480, 640, 1080] {
      tab.resize(width, height)
      expect is_inside(tab, ".welcome", ".stage") and not tab.overflows_horizontally(css("html"))
    }
  }
}

test "the pause notice fits a small phone, whichever way up" {
  tab = open_tab("/")
  tab.press("space")
  tab.press("p")
  for (width, height) in [(320, 480), (390, 800), (568, 300), (667, 375), (844, 390)] {
    tab.resize(width, height)
    expect is_inside(tab, ".paused", ".stage")
  }
}

// What a pilot has to see all at once.
const instruments: List<Text> = [".gauges", "canvas", "#burn", ".almanac", "#advice"]

fn expect_instruments_in_view(tab: BrowserTab, width: Int, height: Int) {
  boxes = instruments.map(selector => tab.bounding_box(css(selector)))
  for index, box in boxes {
    expect 0.0 <= box.x <= F64(width) - box.width and 0.0 <= box.y <= F64(height) - box.height
    expect not boxes[..index].any(other => other.overlaps(box))
  }

  // None of them gets there by being squashed or cut off.
  expect tab.bounding_box(css("canvas")).height >= 0.4 * F64(min(width, height))
  expect is_inside(tab, "#advice", ".forecast") and is_inside(tab, "#burn small", "#burn")
  expect not tab.overflows_horizontally(css(".gauges, .gauges > div, #burn, html"))
}

test "a phone on its side shows all that a pilot needs, at the start and in Year 13" {
  set_time_limit(3m)
  (width, height) = each((844, 390), (667, 375))
  tab = open_tab("/")
  tab.set_frame_rate(4)
  tab.resize(width, height)
  expect_instruments_in_view(tab, width, height)
  expect is_inside(tab, ".welcome", ".stage")

  start_burning(tab, 12 * 52 + 20)
  expect shown(tab, "#date") == "Summer, Year 13"
  expect_instruments_in_view(tab, width, height)
}

// The heights run from a small phone with its browser's bars showing to a low desktop window.
test "every low, wide screen shows all that a pilot needs" {
  set_time_limit(3m)
  tab = open_tab("/")
  tab.set_frame_rate(4)

  // A burn brings up the longest advice.
  weeks = each(0, 20)
  if weeks > 0 { start_burning(tab, weeks) }
  for width in [568, 640, 667, 740, 844, 896, 932, 1100, 1400] {
    for height in [300, 320, 360, 390, 440, 560] {
      tab.resize(width, height)
      expect_instruments_in_view(tab, width, height)
      expect weeks > 0 or is_inside(tab, ".welcome", ".stage")
    }
  }
}

fn expect_all_in_view_upright(tab: BrowserTab, width: Int, height: Int) {
  tab.resize(width, height)
  expect_instruments_in_view(tab, width, height)
  expect_labels_cover_nothing(tab)
  expect tab.bounding_box(css("#burn")).height >= 56.0 and is_inside(tab, "#burn strong", "#burn")
  expect tab.count(css(".welcome")) == 0 or is_inside(tab, ".welcome", ".stage")
}

test "an upright phone shows all that a pilot needs, at the start and in Years 13 and 30" {
  set_time_limit(3m)
  (width, height) = each((390, 664), (375, 553), (360, 553))
  var places = List<BoundingBox>()
  for voyage in [
    Voyage(4021),
    flown_steadily(4021, last_week: 12 * 52 + 20),
    played(4021, 29 * 52 + 20, _ => true),
  ] {
    tab = open_with(voyage)
    expect_all_in_view_upright(tab, width, height)
    places.push(tab.bounding_box(css("#burn")))
    tab.close()
  }

  expect places.all(place => place == places[0])
}

// The sizes lie on both sides of each one at which the layout changes, and include squares.
test "every upright screen shows all that a pilot needs, and the advice doesn't move the button" {
  set_time_limit(5m)
  var places = Map<(Int, Int), BoundingBox>()

  // A burn brings up the longest advice.
  for weeks in [0, 20] {
    tab = open_with(played(4021, weeks, _ => true))
    tab.set_frame_rate(4)
    for width in [360, 412, 480, 544, 545, 560, 577, 768, 896, 897, 1100] {
      for height in Set.of([553, 577, 664, 736, 737, 844, 1366].map(it => max(it, width))) {
        expect_all_in_view_upright(tab, width, height)
        place = tab.bounding_box(css("#burn"))
        expect places.get_or_insert((width, height), place) == place
      }
    }

    tab.close()
  }
}

type Move = hold | click | pause | leave | think_again | toggle_sound | toggle_view

fn make_move(tab: BrowserTab, move: Move) {
  match move {
    :hold => {
      start_burning(tab, 4)
      tab.key_up("space")
    }
    :click => tab.click(css("#burn"))
    :pause => tab.press("p")
    :leave => {
      tab.hide()
      tab.show()
    }
    :think_again => {
      tab.click(role(:button, "Start over"))
      tab.click("Cancel")
    }
    :toggle_sound => tab.click(role(:button, "Sound"))
    :toggle_view => tab.click(role(:button, "Villagers' view"))
  }
}

// No claim covers a task inside current.stet, which could put back an earlier voyage.
test "no move gives back fuel, whichever came before it" {
  set_time_limit(5m)
  tab = open_tab("/")
  tab.set_frame_rate(10)
  tab.press("space")
  var least = 33_000
  for first in Move.all {
    for second in Move.all {
      for move in [first, second] {
        make_move(tab, move)
        wait_weeks(3)
        expect fuel(tab) <= least
        least = fuel(tab)
      }
    }
  }

  expect least < 32_500
}

test "random clicks and keys break nothing" {
  set_time_limit(3m)
  tab = open_tab("/")
  tab.set_frame_rate(4)
  tab.run_random_steps(40)
  expect 0 <= fuel(tab) <= 33_000
}

type Errand = burn | reload | follow_own_link | refuse_link | look_at_entry | change_tabs

test "no reload, tab, link or entry changes the voyage, in whatever order they come" {
  set_time_limit(10m)
  var tabs = [open_with_two_entries(), open_tab("/?village=4021")]
  var rng = random.new(1), weeks = 1
  burn_and_pause(tabs[0], weeks)
  for _ in 0..40 {
    tab = tabs[0]
    match Errand.all[rng.below(Errand.all.size)] {
      :burn => {
        // A reload leaves no part of a week over, so these are just 12.
        tab.reload()
        burn_and_pause(tab, 12)
        weeks += 12
      }
      :reload => tab.reload()
      :follow_own_link => tab.visit("/?village=4021")
      :refuse_link => {
        tab.visit("/?village=7")
        tab.press("escape")
      }
      :look_at_entry => {
        tab.click("Logbook")
        tab.click(css(".logbook li:first-child button"))
        for key in ["space", "p"] { tab.press(key) }
        wait_weeks(2)
        tab.click("Back")
      }
      :change_tabs => tabs.reverse()
    }

    unbroken = played(4021, weeks, _ => true)
    expect_paused_at(tabs[0], unbroken.ship.tilt(), unbroken.ship.fuel)
    tabs[0].click(role(:tab, "Chronicle"))
    expect tabs[0].texts(css(".chronicle li:not(:last-child) p"))
      == lines_of(unbroken.entries, unbroken.village.houses).reversed().map(line => line.story)
  }

  expect weeks > 52 and listed(tabs[0]).size == 2
}
