import random
import test_tabs { BrowserTab, css, open_blank_tab, open_tab, wait }
import ./rules/chronicle { lines_of }
import ./rules/pilots { flown_steadily, played }
import ./testing/pixels { color, lamplight }
import ./testing/playing { burn_and_pause, start_burning, wait_weeks }
import ./testing/reading { expect_paused_at, fuel, gauges, shown, unkept }
import ./testing/saves { clear_storage, open_with, store_voyage }

with test_tabs

test "a reload in mid-burn pauses at that week, and the engine is still lit" {
  tab = open_tab("/")
  village = shown(tab, ".village")
  start_burning(tab, 6)
  tab.reload()
  tab.key_repeat("space")
  expect_paused_at(tab, 12, 32_948)
  expect shown(tab, ".village") == village

  tab.key_up("space")
  if each(true, false) {
    start_burning(tab, 4)
    expect shown(tab, "#tilt") == "16°" and fuel(tab) == 32_890
  } else {
    tab.press("p")
    wait(55ms)
    wait_weeks(4)
    expect shown(tab, "#tilt") == "0°" and fuel(tab) == 32_930
  }
}

test "a voyage outlasts its tab" {
  first = open_tab("/")
  start_burning(first, 6)
  first.close()
  expect_paused_at(open_tab("/"), 12, 32_948)
}

test "a reload keeps the welcome's village, and doesn't bring back one that was abandoned" {
  tab = open_with(played(4021, 6, _ => true))
  tab.click("Start over")
  tab.click("Abandon it")
  village = shown(tab, ".welcome .village")
  tab.reload()
  expect shown(tab, ".welcome .village") == village and village != "Village 4021"
  expect fuel(tab) == 33_000
}

test "a voyage that's taken up is drawn as it stands, with its lamp hanging at the tilt" {
  tab = open_with(played(4021, 45, _ => true), has_reduced_motion: true)
  wait(100ms)
  expect color(tab, 370.0, -333.0) == lamplight
}

// test/voyages.py flies the whole of this one, with reloads on the way.
test "an ended voyage comes back as its ending" {
  unbroken = flown_steadily(4021)
  tab = open_with(flown_steadily(4021, last_week: unbroken.ship.week - 3))
  tab.press("p")
  wait_weeks(4)
  stories = lines_of(unbroken.entries, unbroken.village.houses)
    .reversed()
    .map(line => "{line.heading} {line.story}")

  for reloads in 0..=2 {
    if reloads > 0 { tab.reload() }
    tab.press("p")
    expect shown(tab, ".arrival h2") == "Home at last, in Year 78" and not tab.is_visible("Paused")
    expect gauges(tab)[3..] == ["2,510", "120"]
    expect tab.texts(css(".chronicle li:not(:last-child)")) == stories
  }
}

test "two tabs take turns with the one voyage" {
  first = open_tab("/")
  start_burning(first, 6)
  first.hide()
  second = open_tab("/")
  expect_paused_at(second, 12, 32_948)
  start_burning(second, 5)
  second.hide()
  first.show()
  expect_paused_at(first, 17, 32_873)
  expect shown(first, "#spills") == "1"

  first.close()
  second.show()
  second.reload()
  expect_paused_at(second, 17, 32_873)
  expect shown(second, "#spills") == "1"
}

test "a tab shows the ending, and then the new village, that another came to" {
  set_time_limit(2m)
  first = open_with(played(4021, 1948, _ => false))
  second = open_tab("/")
  second.press("p")
  wait(2s)
  expect shown(first, ".arrival h2") == "We flew past in Year 38, at 40.0 km/s"
  second.click("New village")
  expect shown(first, ".welcome .village") == shown(second, ".welcome .village")
}

test "when two tabs fly at once, one gives way, and no fuel comes back" {
  set_time_limit(3m)
  tabs = [open_tab("/"), open_tab("/")]
  for tab in tabs { tab.set_frame_rate(20) }
  var rng = random.new(1), least = 33_000
  for _ in 0..45 {
    for tab in tabs {
      if rng.chance(0.7) {
        tab.press(if rng.chance(0.5) { "space" } else { "p" })
      }
    }

    wait(1ms * rng.between(10, 200))
    expect gauges(tabs[0]) == gauges(tabs[1]) and fuel(tabs[0]) <= least
    least = fuel(tabs[0])
  }

  expect least < 32_950
}

test "a tab that heard nothing catches up when it's returned to, or tries to fly" {
  tab = open_with(played(4021, 6, _ => true))
  store_voyage(tab, "kept", played(4021, 11, _ => true), is_heard: false)
  if each(true, false) {
    tab.hide()
    tab.show()
  } else {
    tab.press("p")
  }

  expect_paused_at(tab, 17, 32_873)
}

test "an earlier week of the voyage is never taken up, nor another way of flying it" {
  tab = open_with(played(4021, 6, _ => true))
  other = if each(true, false) { played(4021, 3, _ => true) } else { played(4021, 9, _ => false) }
  store_voyage(tab, "kept", other)
  expect_paused_at(tab, 12, 32_948)
}

test "an old ending's buttons don't throw away a voyage that another tab has begun" {
  tab = open_with(played(7, 5200, _ => false))
  wait(1s)
  store_voyage(tab, "next", played(4021, 6, _ => true), is_heard: false)
  tab.click(each("New village", "Fly this village again", "Start over"))
  tab.click("Cancel")
  expect_paused_at(tab, 12, 32_948)
}

test "a yes doesn't throw away a voyage that began after the question" {
  tab = open_with(played(7, 3, _ => true))
  tab.click("Start over")
  store_voyage(tab, "next", played(4021, 6, _ => true), is_heard: false)
  tab.click("Abandon it")
  wait(1s)
  tab.click("Cancel")
  expect_paused_at(tab, 12, 32_948)
}

const unread = "Your voyage couldn't be read, so this is a new one."

test "a voyage that can't be read gives way to a new one, and the page says so once" {
  tab = open_with(played(4021, 6, _ => true))
  expect not tab.is_visible(unread)
  text = tab.stored(:local, storage_key) else ""
  tab.store(:local, storage_key, each("", "\{}", text[..2000], text.replace("xxx", "x--")))
  tab.reload()
  expect tab.is_visible(css(".welcome")) and fuel(tab) == 33_000
  expect tab.is_visible(unread) and not tab.is_visible(unkept)
  tab.reload()
  expect tab.is_visible(css(".welcome")) and not tab.is_visible(unread)
}

test "a browser that keeps nothing still plays, and the page says so until it does" {
  tab = open_blank_tab()
  tab.set_storage_full(true)
  tab.visit("/")
  expect tab.is_visible(unkept)
  start_burning(tab, 6)
  expect shown(tab, "#tilt") == "12°" and fuel(tab) == 32_948 and tab.is_visible(unkept)

  tab.set_storage_full(false)
  wait_weeks(5)
  expect not tab.is_visible(unkept)
  tab.reload()
  expect_paused_at(tab, 17, 32_873)
}

test "once keeping has failed, a reload doesn't go back to the last week that was kept" {
  tab = open_with(played(4021, 6, _ => true))
  tab.set_storage_full(true)
  start_burning(tab, 5)
  expect tab.is_visible(unkept) and fuel(tab) == 32_873
  tab.reload()
  expect shown(tab, ".welcome .village") != "Village 4021"
}

test "when storage is cleared, no open tab loses a voyage that's under way" {
  set_time_limit(2m)
  first = open_with(played(4021, 6, _ => true))
  first.store(:local, storage_key, none)
  second = open_tab("/")
  expect_paused_at(first, 12, 32_948)
  expect first.is_visible(unkept) and second.is_visible(css(".welcome"))

  // Whichever flies first is kept.
  is_displaced = each(true, false)
  if is_displaced {
    start_burning(second, 3)
    second.press("p")
  }

  start_burning(first, 5)
  first.press("p")
  second.reload()
  expect_paused_at(first, 17, 32_873)
  expect first.is_visible(unkept) == is_displaced
  if is_displaced {
    expect_paused_at(second, 6, 32_978)
  } else {
    expect_paused_at(second, 17, 32_873)
  }
}

// What can be done in another tab while one sleeps. That tab stays open through `clear`.
type Doing = clear | clear_and_open | fly | start_over

fn copy_storage_unheard(from: BrowserTab, to: BrowserTab) {
  for key in from.stored_keys(:local) + to.stored_keys(:local) {
    to.store(:local, key, from.stored(:local, key), is_heard: false)
  }
}

// Each sleeper is in a browser of its own, so that it hears nothing until it wakes.
test "a sleeping tab gives its voyage up just when it was abandoned, whatever else was done" {
  set_time_limit(10m)
  other = open_with(played(4021, 6, _ => true))
  first = each(Doing.all)
  var rng = random.new(Int(first))
  for round, second in Doing.all {
    other.reload()
    burn_and_pause(other, 3)
    sleeper = open_blank_tab(browser: "asleep {round}")
    copy_storage_unheard(other, sleeper)
    sleeper.visit("/")
    own = gauges(sleeper)
    sleeper.hide()

    // The voyage is accounted for while the browser holds it, or whatever followed a yes.
    var is_in_other_tab = true, is_accounted_for = true
    later = List.filled_by(rng.below(3), _ => Doing.all[rng.below(Doing.all.size)])
    for doing in [first, second] + later {
      match doing {
        :clear => {
          clear_storage(other)
          is_accounted_for = false
        }
        :clear_and_open => {
          clear_storage(other)
          other.reload()
          (is_in_other_tab, is_accounted_for) = (false, false)
        }
        :fly => {
          burn_and_pause(other, 1)
          is_accounted_for = is_accounted_for or is_in_other_tab
        }
        :start_over => {
          if other.is_visible(css(".welcome")) {
            other.visit("/?village=7")
          } else {
            other.click("Start over")
            other.click("Abandon it")
          }

          is_in_other_tab = false
        }
      }
    }

    copy_storage_unheard(other, sleeper)
    sleeper.show()
    expect gauges(sleeper) == if is_accounted_for { gauges(other) } else { own }
    expect sleeper.is_visible(unkept) != is_accounted_for
    sleeper.close()
  }
}
