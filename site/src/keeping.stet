// Keeps the voyage in the browser, where all its tabs share it.
import page
import ./current
import ./old_tabs
import ./rules/flight { Flight }

pub const storage_key = "flight"
const stamp_key = "stamp"

pub type Finding = nothing_new | taken_up | damaged

// A voyage is displaced if it wasn't kept, and another tab has since set out on a different one.
// Nobody agreed to give up either, so each tab goes on with its own.
type Standing = kept | unkept | displaced

var standing = Standing.kept

// What the browser held when this tab last read or wrote it.
var last_seen: Text? = none

// A frozen tab doesn't see storage being emptied, and would take whatever was kept next for a
// voyage that followed its own. So a voyage that follows no kept one gets a new stamp, which its
// successors leave alone. A stamp begins with that first voyage's id.
var last_stamp: Text? = none

pub live is_kept = @standing == :kept

// Takes up the voyage that's kept, if that has changed.
pub fn look() -> Finding {
  text = old_tabs.latest_save()
  stamp = Storage.get(:local, stamp_key)
  was_kept = @standing == :kept and (stamp == @last_stamp or stamp?.starts_with(current.id) == true)
  @last_stamp = stamp
  if text == @last_seen { return :nothing_new }
  is_only_copy = not was_kept and current.voyage.ship.is_in_mid_flight()
  @last_seen = text
  @standing = :unkept
  saved = text else return :nothing_new
  flight = Flight.read(saved) else return :damaged
  if old_tabs.would_spoil_current(flight) { return :nothing_new }
  if is_only_copy and flight.id != current.id {
    if flight.ship().is_in_mid_flight() { @standing = :displaced }
    return :nothing_new
  }

  if not current.take_up(flight) { return :nothing_new }
  @standing = :kept
  old_tabs.copy_out_of_reach(saved)
  if stamp is none { stamp_anew() }
  :taken_up
}

fn stamp_anew() {
  stamp = "{current.id} {page.uuid()}"
  if Storage.set(:local, stamp_key, stamp) { @last_stamp = stamp }
}

pub fn keep() {
  if @standing == :displaced { return }
  text = Flight.of(current.id, current.voyage).write()
  if old_tabs.save_over(text) {
    if @standing != :kept or @last_seen is none { stamp_anew() }
    @standing = :kept
    @last_seen = text
  } else {
    @standing = :unkept

    // An earlier week mustn't be left there, or a reload would give back the fuel spent since.
    if Storage.set(:local, storage_key, none) { @last_seen = none }
  }
}
