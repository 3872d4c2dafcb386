import test_tabs { css, open_tab, wait }
import ./rules/pilots { played }
import ./testing/playing { start_burning }
import ./testing/reading { expect_paused_at, fuel, shown }
import ./testing/saves { open_with }

with test_tabs

const note = "That link names no village."

test "a link gives its village's welcome, which a reload keeps" {
  number = each(0, 4021, 999_999)
  tab = open_tab("/?from=Ada&village={number}#top")
  expect shown(tab, ".welcome .village") == "Village {number}" and not tab.is_visible(note)
  expect tab.address() == "/?from=Ada#top"
  tab.reload()
  expect shown(tab, ".welcome .village") == "Village {number}"
}

test "a link to the same village carries on, and so does one that names none, with a note" {
  tab = open_tab("/?village=4021")
  start_burning(tab, 6)
  for name in ["4021", "004021", "abc", "-1", "1000000", ""] {
    tab.visit("/?village={name}")
    expect_paused_at(tab, 12, 32_948)
    expect tab.is_visible(note) == not name.ends_with("4021")
  }

  tab.reload()
  expect not tab.is_visible(note)
}

test "on a phone, the note doesn't cover the button or the almanac" {
  tab = open_tab("/?village=abc")
  for (width, height) in [(360, 640), (390, 800), (844, 390)] {
    tab.resize(width, height)
    expect not tab.bounding_box(css(".toast")).overlaps(tab.bounding_box(css(".console")))
  }
}

test "a link to another village asks first, and only once" {
  tab = open_with(played(4021, 6, _ => true))
  tab.visit("/?village=7")
  expect tab.is_visible("Abandon this voyage?")
  expect tab.is_visible(
    "Your voyage in Village 4021 will be lost, and a new one will begin in Village 7."
  )
  if each(true, false) { tab.click("Cancel") }
  tab.reload()
  expect_paused_at(tab, 12, 32_948)
  expect shown(tab, ".village") == "Village 4021"

  tab.visit("/?village=7")
  tab.click("Abandon it")
  expect shown(tab, ".welcome .village") == "Village 7" and fuel(tab) == 33_000
  start_burning(tab, 6)
  tab.reload()
  expect_paused_at(tab, 12, 32_948)
}

test "a link asks nothing at a welcome or an ending, whichever village it names" {
  tab = open_with(played(4021, each(0, 5200), _ => false))
  number = each(4021, 7)
  tab.visit("/?village={number}")
  expect shown(tab, ".welcome .village") == "Village {number}" and tab.count(css("dialog")) == 0
}

test "the ending copies its village's link" {
  tab = open_with(played(4021, 5200, _ => false))
  wait(1s)
  tab.click("Copy link")
  link = tab.copied() else ""
  expect link.starts_with("http") and link.ends_with("/?village=4021")
  expect tab.is_visible("Link copied.") and not tab.is_visible(css("#link"))
}
