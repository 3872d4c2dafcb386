import test_tabs { css, open_blank_tab, open_tab }
import ./keeping
import ./rules/pilots { flown_steadily, played }
import ./testing/playing { wait_weeks }
import ./testing/reading { listed, shown, unkept }
import ./testing/saves {
  arrived, finish, open_with, open_with_two_entries, store_voyage, went_dark,
}

with test_tabs

test "an empty logbook says what it's for, and an abandoned voyage leaves it empty" {
  tab = open_with(played(4021, 6, _ => true))
  tab.click("Start over")
  tab.click("Abandon it")
  expect listed(tab) == []
  expect shown(tab, ".purpose").starts_with("Each voyage that ends is written here")
}

test "a voyage is logged once, however many tabs and reloads see its ending" {
  tabs = [open_tab("/"), open_tab("/")]
  finish(tabs[0], "steady", flown_steadily(4021))
  for tab in tabs { expect listed(tab) == [arrived] }
  for tab in tabs {
    tab.reload()
    expect listed(tab) == [arrived] and shown(tab, "#best") == "Best arrival: 120 spills"
  }
}

test "the newest entry is first, and only an orbit can be best" {
  tab = open_with_two_entries()
  expect listed(tab) == [went_dark, arrived] and shown(tab, "#best") == "Best arrival: 120 spills"
}

test "a damaged entry is left out, and so is a damaged voyage, but the other entry stays" {
  tab = open_with_two_entries()
  tab.visit("/?village=7")
  tab.press("space")
  wait_weeks(3)
  tab.press("p")
  for key in [keeping.storage_key, "{key_prefix}dark"] {
    tab.store(:local, key, tab.stored(:local, key)?.replace("x", "-"))
  }

  tab.reload()
  expect tab.is_visible(css(".welcome")) and tab.has_text(css(".toast"), "couldn't be read")
  expect listed(tab) == [arrived]
  tab.click(css(".logbook button"))
  expect shown(tab, ".arrival h2") == "Home at last, in Year 78"
}

test "an entry that there's no room for is listed for now, and kept once there is" {
  tab = open_blank_tab()
  store_voyage(tab, "steady", flown_steadily(4021))
  tab.set_storage_full(true)
  tab.visit("/")
  expect listed(tab) == [arrived] and tab.is_visible(unkept)
  expect shown(tab, "#best") == "Best arrival: 120 spills"

  tab.set_storage_full(false)
  tab.reload()
  expect listed(tab) == [arrived] and not tab.is_visible(unkept)
  expect tab.stored(:local, "{key_prefix}steady") is not none
}
