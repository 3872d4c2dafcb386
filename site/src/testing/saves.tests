// Puts voyages in the browser, so that a test needn't fly all their weeks.
import test_tabs { BrowserTab, css, open_blank_tab, open_tab }
import ../keeping
import ../rules/flight { Flight }
import ../rules/pilots { flown_steadily, played }
import ../rules/voyage { Voyage }
import ./playing { wait_weeks }

// Has another tab keep a voyage. A tab that's frozen wouldn't hear of it.
pub fn store_voyage(tab: BrowserTab, id: Str, voyage: Voyage, is_heard: Bool = true) {
  tab.store(:local, keeping.storage_key, Flight.of(id, voyage).write(), is_heard: is_heard)
}

// Opens the page in a browser that has kept this voyage.
pub fn open_with(voyage: Voyage, has_reduced_motion: Bool = false) -> BrowserTab {
  tab = open_blank_tab()
  if has_reduced_motion { tab.set_reduced_motion(true) }
  store_voyage(tab, "kept", voyage)
  tab.visit("/")
  tab
}

pub fn clear_storage(tab: BrowserTab) {
  for key in tab.stored_keys(:local) { tab.store(:local, key, none) }
}

// Has the tab fly the last weeks of a voyage whose engine has gone out by then.
pub fn finish(tab: BrowserTab, id: Str, voyage: Voyage) {
  nearly = played(voyage.number, voyage.ship.week - 2, it => voyage.presses[it.ship.week])
  store_voyage(tab, id, nearly)
  tab.press("p")
  wait_weeks(4)
  expect tab.is_visible(css(".arrival"))
}

// The steady plan in Village 4021, and then a burn throughout.
pub fn open_with_two_entries() -> BrowserTab {
  tab = open_tab("/")
  finish(tab, "steady", flown_steadily(4021))
  finish(tab, "dark", played(4021, 5200, _ => true))
  tab
}

// How the logbook lists those two.
pub const arrived = "Village 4021, 120 spills Best Home at last, in Year 78"
pub const went_dark = "Village 4021, 119 spills The lamp went out in Year 100"
