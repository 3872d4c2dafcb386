// Keeps the voyage in the browser.
import ./current
import ./rules/flight { Flight }

const storage_key = "voyage"

pub type Finding = nothing_new | taken_up | damaged

// Makes the voyage that's kept the current one.
pub fn look() -> Finding {
  text = Storage.get(:local, storage_key) else return :nothing_new
  flight = Flight.read(text) else return :damaged
  if current.take_up(flight) { :taken_up } else { :nothing_new }
}

pub fn keep() {
  _ = Storage.set(:local, storage_key, Flight.of(current.id, current.voyage).write())
}
