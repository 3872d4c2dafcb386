// When the page loads and saves: as it starts, after each week, and whenever another tab may have
// moved the voyage on. keeping.stet and logbook.stet say how.
import storage
import widgets/toasts
import ./clock
import ./current
import ./keeping
import ./logbook
import ./old_tabs

// Takes up the voyage that was kept, or else keeps the new one.
pub fn load() {
  finding = keeping.follow()
  if finding == :taken_up { clock.come_to_rest() } else { keeping.keep() }
  logbook.bring_up_to_date()
  if finding == :damaged {
    toasts.show("Your voyage couldn't be read, so this is a new one.", kind: :warning, duration: 0s)
  }
}

pub fn save_week() {
  keeping.keep()
  if keeping.is_kept { old_tabs.shut_out() }
  if not current.voyage.ship.is_under_way() { logbook.bring_up_to_date() }
}

// Stops at wherever another tab has left the voyage. A tab that was frozen has heard nothing, so
// this also comes before each week, and before starting over.
pub fn catch_up() {
  if keeping.follow() == :taken_up { clock.come_to_rest() }
}

live other_tabs = storage.watch(keeping.storage_key, on.outside_change: catch_up())

task catch_up_on_return {
  loop {
    await Window.wait_for(["focus", "visibilitychange", "pageshow"])
    catch_up()
    logbook.catch_up()
  }
}
