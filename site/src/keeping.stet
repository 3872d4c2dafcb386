// Keeps the voyage in the browser, where all its tabs share it.
import ./current
import ./rules/flight { Flight }

pub const storage_key = "voyage"

pub type Finding = nothing_new | taken_up | damaged

// What the browser held when this tab last read or wrote it.
var last_seen: Text? = none

// Takes up the voyage that's kept, if that has changed.
pub fn look() -> Finding {
  text = Storage.get(:local, storage_key)
  if text == @last_seen { return :nothing_new }
  @last_seen = text
  flight = Flight.read(text else return :nothing_new) else return :damaged
  if current.take_up(flight) { :taken_up } else { :nothing_new }
}

pub fn keep() {
  text = Flight.of(current.id, current.voyage).write()
  if Storage.set(:local, storage_key, text) { @last_seen = text }
}
