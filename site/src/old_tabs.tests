// Here `store` stands for an old tab. Its keys are written out, since its page can't be changed.
import random
import test_tabs { BrowserTab, css, open_blank_tab, open_tab, wait }
import ./keeping
import ./rules/pilots { flown_steadily, is_held_steadily, is_held_with_taps, played }
import ./testing/old_saves { full_price_entry, full_price_save, warm_save }
import ./testing/playing { burn_and_pause, start_burning, wait_weeks }
import ./testing/reading { expect_paused_at, gauges, listed, shown, unkept }
import ./testing/saves { arrived, clear_storage, open_with }

with test_tabs

fn old_tab_keeps(tab: BrowserTab, save: Str?) { tab.store(:local, "voyage", save) }

fn old_tab_logs(tab: BrowserTab, id: Str, entry: Str?) { tab.store(:local, "logbook/{id}", entry) }

fn steady_entry() -> Text { full_price_entry("steady", 4041, is_held_steadily, 120) }

// Village 4021 by the tapping plan, paused. The tab itself flies the last week, which is one off.
fn open_after_tapping(weeks: Int) -> BrowserTab {
  tab = open_with(played(4021, weeks - 1, it => is_held_with_taps(it.ship.week)))
  tab.press("p")
  wait(55ms)
  wait_weeks(1)
  tab.press("p")
  tab
}

test "a tap in an old tab takes no fuel, undoes no spill and changes no house" {
  set_time_limit(3m)
  (weeks, fuel_left, spills) = each((51 * 52, 3_308, "174"), (20 * 52, 21_350, "67"))
  tab = open_after_tapping(weeks)
  old_tab_keeps(tab, full_price_save("kept", weeks + 1, is_held_with_taps))
  for is_reloaded in [false, true] {
    if is_reloaded { tab.reload() }
    expect_paused_at(tab, 0, fuel_left)
    expect shown(tab, "#spills") == spills and not tab.is_visible(unkept)
  }

  third = open_tab("/")
  expect gauges(third) == gauges(tab)
  if weeks == 51 * 52 {
    stories = third.texts(css(".chronicle p"))
    expect stories.any(story => story.starts_with("Tam, ") and story.contains("built at 11.3°"))
  }
}

test "an old tab's New village doesn't throw away a voyage that's coasting home" {
  set_time_limit(3m)
  tab = open_after_tapping(71 * 52 + 10)
  old_tab_keeps(tab, full_price_save("next", 0, _ => false))
  for is_reloaded in [false, true] {
    if is_reloaded { tab.reload() }
    expect_paused_at(tab, 0, 2_990)
    expect shown(tab, "#date").ends_with("Year 72") and shown(tab, "#spills") == "176"
    expect listed(tab) == []
  }
}

// All that an old tab can do to what the browser holds. It knows the voyage as "kept".
type Meddling =
  | fly_on
  | fly_another_way
  | end_it
  | start_anew
  | fly_anew
  | fail_to_keep
  | trim_logbook

fn meddle(tab: BrowserTab, meddling: Meddling, weeks: Int) {
  match meddling {
    :fly_on => old_tab_keeps(tab, full_price_save("kept", weeks + 3, _ => true))
    :fly_another_way =>
      old_tab_keeps(tab, full_price_save("kept", weeks + 3, week => week % 2 == 0))
    :end_it => {
      old_tab_keeps(tab, full_price_save("kept", 1951, _ => false))
      old_tab_logs(tab, "kept", full_price_entry("kept", 1951, _ => false, 0))
    }
    :start_anew => old_tab_keeps(tab, full_price_save("next", 0, _ => false))
    :fly_anew => old_tab_keeps(tab, full_price_save("next", 6, _ => true))
    :fail_to_keep => old_tab_keeps(tab, none)
    :trim_logbook => old_tab_logs(tab, "steady", none)
  }
}

test "once a week has been flown here, nothing that an old tab does changes the voyage or the logbook" {
  set_time_limit(5m)
  var tab = open_blank_tab(), rng = random.new(each(1, 2)), weeks = 0
  old_tab_logs(tab, "steady", steady_entry())
  old_tab_keeps(tab, full_price_save("kept", 0, _ => false))
  tab.visit("/")
  var meddlings = Meddling.all[..] + Meddling.all
  rng.shuffle(edit meddlings)
  for meddling in meddlings {
    if weeks == 0 or rng.chance(0.5) {
      // A reload leaves no part of a week over, so these are just 3.
      tab.reload()
      burn_and_pause(tab, 3)
      weeks += 3
    }

    // The game may not even be open in another tab at the time.
    is_closed = rng.chance(0.5)
    if is_closed {
      tab.close()
      tab = open_blank_tab()
    }

    meddle(tab, meddling, weeks)
    if is_closed { tab.visit("/") }
    unbroken = played(4021, weeks, _ => true)
    expect_paused_at(tab, unbroken.ship.tilt(), unbroken.ship.fuel)
    expect listed(tab) == [arrived] and not tab.is_visible(unkept)
  }
}

test "a voyage that an old tab has logged still gets its true entry" {
  set_time_limit(3m)
  tab = open_after_tapping(3_780)
  meddle(tab, :end_it, 0)
  expect listed(tab) == []
  tab.press("p")
  wait(1s)
  tab.reload()
  expect listed(tab) == ["Village 4021, 176 spills Best Home at last, in Year 74"]
}

test "a voyage from any earlier page is found as it was, and flies on" {
  set_time_limit(3m)
  tab = open_blank_tab()
  fuel_left = each(20_200, 20_390)
  if fuel_left == 20_200 {
    old_tab_keeps(tab, full_price_save("kept", 20 * 52, is_held_steadily))
  } else {
    old_tab_keeps(tab, warm_save("kept", flown_steadily(4021, last_week: 20 * 52)))
  }

  tab.visit("/")
  expect_paused_at(tab, 0, fuel_left)
  expect shown(tab, "#spills") == "50"
  start_burning(tab, 1)
  tab.reload()
  expect_paused_at(tab, 2, fuel_left - 2)
}

test "until a week is flown here, an earlier page's voyages and entries are followed" {
  set_time_limit(3m)
  tab = open_tab("/")
  old_tab_logs(tab, "steady", steady_entry())
  old_tab_keeps(tab, full_price_save("first", 3, _ => true))
  expect_paused_at(tab, 6, 32_978)
  expect listed(tab) == [arrived]

  for (id, weeks, tilt, fuel_left) in [
    ("next", 6, 12, 32_948), ("next", 11, 17, 32_873), ("last", 3, 6, 32_978),
  ] {
    old_tab_keeps(tab, warm_save(id, played(4021, weeks, _ => true)))
    expect_paused_at(tab, tilt, fuel_left)
    tab.reload()
    expect_paused_at(tab, tilt, fuel_left)
  }
}

test "a voyage that has had a warm engine is safe from the full-price page as soon as it's opened" {
  set_time_limit(3m)
  tab = open_blank_tab()
  old_tab_keeps(tab, warm_save("kept", played(4021, 6, _ => true)))
  tab.visit("/")
  for meddling in Meddling.all {
    meddle(tab, meddling, 6)
    tab.reload()
    expect_paused_at(tab, 12, 32_948)
    expect listed(tab) == []
  }
}

test "a full-price voyage doesn't come back once it's abandoned, or damaged, or can't be kept" {
  set_time_limit(2m)
  tab = open_blank_tab()
  old_tab_keeps(tab, full_price_save("kept", 6, _ => true))
  tab.visit("/")
  match each("abandoned", "damaged", "not kept") {
    "abandoned" => {
      tab.click("Start over")
      tab.click("Abandon it")
    }
    "damaged" => {
      start_burning(tab, 3)
      tab.press("p")
      meddle(tab, :fly_another_way, 6)
      tab.store(:local, keeping.storage_key, "")
    }
    else => {
      tab.set_storage_full(true)
      start_burning(tab, 3)
    }
  }

  tab.reload()
  expect tab.is_visible(css(".welcome"))
}

test "after storage is cleared, an old tab neither replaces the voyage nor stops it being kept" {
  set_time_limit(2m)
  tab = open_with(played(4021, 6, _ => true))
  clear_storage(tab)
  meddle(tab, each(Meddling.all), 6)
  expect_paused_at(tab, 12, 32_948)
  start_burning(tab, 5)
  tab.reload()
  expect_paused_at(tab, 17, 32_873)
  expect listed(tab) == []
}

// Some taps of one week held and one off.
fn full_price_taps(taps: Int) -> Text { full_price_save("kept", 2 * taps, week => week % 2 == 0) }

test "a full-price voyage gets no fuel back, and its next lighting is free in every tab" {
  first = open_blank_tab()
  old_tab_keeps(first, full_price_taps(10))
  first.visit("/")
  second = open_tab("/")
  expect_paused_at(first, 0, 32_880)
  start_burning(first, 6)
  first.reload()
  for tab in [first, second] { expect_paused_at(tab, 12, 32_838) }
}

test "a tab follows one that still has the full-price page, and gives back none of what that spent" {
  tab = open_blank_tab()
  old_tab_keeps(tab, full_price_taps(5))
  tab.visit("/")
  old_tab_keeps(tab, full_price_taps(10))
  expect_paused_at(tab, 0, 32_880)

  // The same presses would be cheaper if the engine had always stayed warm.
  cheaper = played(4021, 22, it => it.ship.week % 2 == 0)
  old_tab_keeps(tab, warm_save("kept", cheaper))
  expect_paused_at(tab, 0, 32_880)
}

test "full-price entries are listed, and open, as they ended" {
  set_time_limit(2m)
  tab = open_blank_tab()
  old_tab_logs(tab, "tapped", full_price_entry("tapped", 3618, is_held_with_taps, 164))
  old_tab_logs(tab, "steady", steady_entry())
  old_tab_keeps(tab, full_price_save("tapped", 3618, is_held_with_taps))
  tab.visit("/")
  flew_past = "We flew past in Year 70, at 11.9 km/s"
  expect shown(tab, ".arrival h2") == flew_past and gauges(tab)[3..] == ["0", "164"]
  expect listed(tab).sorted() == [arrived, "Village 4021, 164 spills {flew_past}"]

  tab.click(css(".logbook button", text: arrived))
  expect gauges(tab)[3..] == ["2,030", "120"]

  // Flying its village again is a new voyage, with the new rule.
  tab.click("Fly this village again")
  for _ in 0..2 {
    tab.press("space")
    wait_weeks(3)
  }

  expect gauges(tab)[3] == "32,986"
}
