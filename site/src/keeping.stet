// Keeps the voyage in the browser, where all its tabs share it.
import ./current
import ./rules/flight { Flight }

pub const storage_key = "voyage"

pub type Finding = nothing_new | taken_up | damaged

// A voyage is displaced if it wasn't kept, and another tab has since set out on a different one.
// Nobody agreed to give up either, so each tab goes on with its own.
type Standing = kept | unkept | displaced

var standing = Standing.kept

// What the browser held when this tab last read or wrote it.
var last_seen: Text? = none

pub live is_kept = @standing == :kept

// Takes up the voyage that's kept, if that has changed.
pub fn look() -> Finding {
  text = Storage.get(:local, storage_key)
  if text == @last_seen { return :nothing_new }
  is_only_copy = @standing != :kept and current.voyage.ship.is_in_mid_flight()
  @last_seen = text
  @standing = :unkept
  flight = Flight.read(text else return :nothing_new) else return :damaged
  if is_only_copy and flight.id != current.id {
    if flight.ship().is_in_mid_flight() { @standing = :displaced }
    return :nothing_new
  }

  if not current.take_up(flight) { return :nothing_new }
  @standing = :kept
  :taken_up
}

pub fn keep() {
  if @standing == :displaced { return }
  text = Flight.of(current.id, current.voyage).write()
  if Storage.set(:local, storage_key, text) {
    @standing = :kept
    @last_seen = text
  } else {
    @standing = :unkept

    // An earlier week mustn't be left there, or a reload would give back the fuel spent since.
    if Storage.set(:local, storage_key, none) { @last_seen = none }
  }
}
