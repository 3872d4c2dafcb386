// Here `store` stands for a tab that has had its page open since before engines stayed warm. Its
// keys are written out, since that page can't be changed.
import test_tabs { BrowserTab, css, open_tab, wait }
import ./logbook { listed }
import ./playing { expect_paused_at, gauges, open_with, shown, wait_weeks }
import ./rules/flight { old_json }
import ./rules/sealed { sealed }
import ./rules/voyage { is_held_with_taps, played }

with test_tabs

const unkept = "This voyage won't be kept."

fn old_tab_keeps(tab: BrowserTab, flight_json: Str) {
  tab.store(:local, "voyage", sealed(flight_json))
}

// Village 4021 by the tapping plan, paused. The tab itself flies the last week, which is one off.
fn open_after_tapping(weeks: Int) -> BrowserTab {
  tab = open_with(played(4021, weeks - 1, it => is_held_with_taps(it.ship.week)))
  tab.press("p")
  wait(55ms)
  wait_weeks(1)
  tab.press("p")
  tab
}

test "a tap in an old tab takes no fuel, undoes no spill and changes no house" {
  set_time_limit(3m)
  (weeks, fuel_left, spills) = each((51 * 52, 3_308, "174"), (20 * 52, 21_350, "67"))
  tab = open_after_tapping(weeks)
  old_tab_keeps(tab, old_json("kept", weeks + 1, is_held_with_taps))
  for is_reloaded in [false, true] {
    if is_reloaded { tab.reload() }
    expect_paused_at(tab, 0, fuel_left)
    expect shown(tab, "#spills") == spills and not tab.is_visible(unkept)
  }

  third = open_tab("/")
  expect gauges(third) == gauges(tab)
  if weeks == 51 * 52 {
    stories = third.texts(css(".chronicle p"))
    expect stories.any(story => story.starts_with("Tam, ") and story.contains("built at 11.3°"))
  }
}

test "an old tab's New village doesn't throw away a voyage that's coasting home" {
  set_time_limit(3m)
  tab = open_after_tapping(71 * 52 + 10)
  old_tab_keeps(tab, old_json("next", 0, _ => false))
  for is_reloaded in [false, true] {
    if is_reloaded { tab.reload() }
    expect_paused_at(tab, 0, 2_990)
    expect shown(tab, "#date").ends_with("Year 72") and shown(tab, "#spills") == "176"
    expect listed(tab) == []
  }
}
