import test_tabs { BrowserTab, becomes_true, css, open_tab, role, wait }
import ../rules/pilots { flown_steadily, played }
import ../testing/pixels { color, lamplight, plaque_at }
import ../testing/playing { start_burning, wait_weeks }
import ../testing/reading { expect_paused_at, fuel, gauges, listed, shown }
import ../testing/saves { arrived, finish, open_with_two_entries, went_dark }

with test_tabs

const older = ".logbook li:last-child button"

// Two entries, and a third voyage that's still burning.
fn open_in_mid_flight() -> BrowserTab {
  tab = open_with_two_entries()
  wait(1s)
  tab.click("New village")
  tab.click("Logbook")
  start_burning(tab, 6)
  tab
}

test "an entry shows its voyage, while nothing moves mine" {
  set_time_limit(3m)
  tab = open_in_mid_flight()
  tab.click(css(older))
  tab.key_up("space")
  tab.set_frame_rate(10)
  expect gauges(tab) == ["Autumn, Year 78", "0°", "10.0 km/s", "2,510", "120"]
  expect shown(tab, "#verdict").ends_with("Of 43 houses, Colm's leans most, at 12.0°.")
  expect tab.is_visible("From the logbook") and not tab.is_visible("Paused")
  expect tab.texts(css(".arrival button"))
    == ["Back", "Fly this village again", "Copy link", "Save a postcard"]
  expect tab.is_disabled(role(:button, "Resume")) and tab.is_disabled(role(:button, "Start over"))
  tab.click("Copy link")
  expect (tab.copied() else "").ends_with("?village=4021")

  tab.focus(css(".arrival"))
  tab.key_down("space")
  wait(1s)
  tab.key_up("space")
  tab.press("p")
  wait(1s)
  tab.click("Fly this village again")
  tab.click("Cancel")
  if each(true, false) { tab.click("Back") } else { tab.reload() }
  expect_paused_at(tab, 12, 32_948)
  expect not tab.is_visible("From the logbook") and listed(tab) == [went_dark, arrived]
}

// All that the page says of the voyage on show, and the line of its chart.
fn account_of(tab: BrowserTab) -> List<Text> {
  var account = tab.texts(css(".gauges, .arrival h2, #verdict, .arrival li, .forecast h2"))
  account.push(tab.attribute(css("polyline.so-far"), "points") else "")
  for book in ["Chronicle", "Houses"] {
    tab.click(role(:tab, book))
    account.push(shown(tab, ".pages"))
  }

  account.push(plaque_at(tab, 170.0, -90.0))
  account
}

test "an entry is just as its voyage ended, down to the postcard" {
  set_time_limit(3m)
  tab = open_tab("/")
  tab.set_frame_rate(20)
  finish(tab, "steady", flown_steadily(4021))
  wait(1s)
  as_it_ended = account_of(tab)
  expect as_it_ended.last()?.contains("built this in Year") == true
  tab.click("Save a postcard")

  finish(tab, "dark", played(7, 5200, _ => true))
  tab.click("Logbook")
  tab.click(css(older))
  expect account_of(tab) == as_it_ended and color(tab, 285.0, -310.0) == lamplight
  tab.click("Save a postcard")
  expect becomes_true(20s, () => tab.downloads().size == 2)
  expect tab.downloads()[0].body == tab.downloads()[1].body

  tab.click("Back")
  wait_weeks(2)
  expect shown(tab, ".arrival h2") == "The lamp went out in Year 100"
  expect color(tab, 285.0, -310.0).r < 128
}

test "an entry's village can be flown again by the keyboard alone, after a yes" {
  set_time_limit(3m)
  tab = open_in_mid_flight()
  tab.key_up("space")
  for key in ["tab", "tab", "tab", "enter"] { tab.press(key) }
  expect shown(tab, "#spills") == "120" and tab.is_focused(css(".arrival"))
  for key in ["tab", "tab", "enter"] { tab.press(key) }
  tab.press_in("Abandon it", "enter")
  expect shown(tab, ".welcome .village") == "Village 4021" and fuel(tab) == 33_000
  expect tab.texts(css(".logbook li")) == [went_dark, arrived]
  start_burning(tab, 6)
  expect fuel(tab) == 32_948
}
