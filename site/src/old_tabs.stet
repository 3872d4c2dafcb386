// All the care that's taken for old tabs.
//
// An *old tab* has stayed open with an earlier page, perhaps for months. It saves under the *old
// keys*, over whatever it finds there, so this page saves under keys of its own. There are three
// parts to the story:
//
// 1. This page follows old tabs, until it first flies a week in this browser.
// 2. It moves what they saved to its own keys, and after that week it shuts them out for good.
// 3. Even before then, it guards against the *full-price page*, which is the earliest. That's from
//    before engines stayed warm, and charges for every lighting, back to the start of the voyage.
import storage
import ./current
import ./keeping
import ./logbook
import ./rules/flight { Flight }
import ./rules/logbook as logbook_rules { Logged }
import ./rules/ship { Ship }
import ./rules/voyage { Voyage }
import ./syncing

// This page's keys are no longer than these, so that even a full browser can move what's here.
const old_voyage_key = "voyage"
const old_entry_prefix = "logbook/"

const shut_out_key = "old-tabs-shut-out"

fn old_entry_key(id: Str) -> Text { "{old_entry_prefix}{id}" }

fn are_shut_out() -> Bool { Storage.get(:local, shut_out_key) is not none }

// 1. Following them.

live voyage_watch = storage.watch(old_voyage_key, on.outside_change: syncing.catch_up())
live entry_watch = storage.watch(old_entry_prefix, on.outside_change: logbook.catch_up())

// The saved voyage that counts. If an old tab has one it's the later, since `save_over` removes it.
pub fn latest_save() -> Text? {
  own = Storage.get(:local, keeping.storage_key)
  if are_shut_out() { return own }
  theirs = Storage.get(:local, old_voyage_key) else return own
  if own is some(text) and would_spoil_save(theirs, text) { own } else { theirs }
}

// The entries that old tabs have written, for voyages that have none in `own`.
pub fn entries_besides(own: [Logged]) -> List<Logged> {
  if are_shut_out() { return [] }
  logbook.entries_under(old_entry_prefix)
    .filter(theirs => not own.any(entry => entry.flight.id == theirs.flight.id))
}

// The full-price page can fly a voyage on before this one has. That moves the week from which its
// engine stays warm, so it has to be flown again from the start. It's none if that undoes anything.
pub fn repriced(flight: Flight, voyage: Voyage) -> Voyage? {
  claim if result is some(later) { later == flight.replay() and later.undoes_nothing_of(voyage) }

  later = flight.replay()
  if later.undoes_nothing_of(voyage) { later } else { none }
}

// 2. Moving what they saved, and shutting them out.

// A voyage that was taken up from the old key could still be spoiled there. Without room for a
// copy, it just stays where it is.
pub fn copy_out_of_reach(text: Str) {
  if Storage.get(:local, keeping.storage_key) == text { return }
  _ = Storage.set(:local, keeping.storage_key, text)
}

// Saves the voyage under this page's key, and removes the old one. Returns false if it's not saved.
pub fn save_over(text: Str) -> Bool {
  had_room = Storage.set(:local, keeping.storage_key, text)

  // This comes second, so that other tabs never find nothing kept. It may make the room.
  _ = Storage.set(:local, old_voyage_key, none)
  had_room or Storage.set(:local, keeping.storage_key, text)
}

pub fn forget_entry(id: Str) { _ = Storage.set(:local, old_entry_key(id), none) }

// This is for after a week has been flown here and kept. It does nothing once it has succeeded.
pub fn shut_out() {
  if are_shut_out() { return }
  move_entries()

  // If there's no room for this, the next week tries again.
  _ = Storage.set(:local, shut_out_key, "")
}

// Each is moved just as it was written, and removed first to make the room.
fn move_entries() {
  logbook.catch_up()
  for entry in logbook.stored {
    text = Storage.get(:local, old_entry_key(entry.flight.id)) else continue
    forget_entry(entry.flight.id)
    _ = logbook.store(entry, text)
  }

  logbook.catch_up()
}

// 3. Guarding against the full-price page.

// Whether a flight may not take the place of the voyage with that id and ship. The full-price page
// gets the weeks flown since engines stayed warm wrong, and may even think that they ended it.
//
// A voyage can be spoiled in three places, so each of the next three functions guards one.
pub fn would_spoil(flight: Flight, id: Str, ship: Ship) -> Bool {
  ship.week > ship.warm_from
    and (flight.warm_from is none or (flight.id == id and flight.warm_from != ship.warm_from))
}

// In storage. A tab that has just been opened has no voyage to compare with, but for the saved one.
fn would_spoil_save(theirs: Str, own: Str) -> Bool {
  saved = Flight.read(own) else return false
  flight = Flight.read(theirs) else return false
  would_spoil(flight, saved.id, saved.ship())
}

// In this tab, which may have the only copy, if storage was full or has been emptied.
// `current.take_up` requires this to be false, so the prover sees that its caller has asked.
pub fn would_spoil_current(flight: Flight) -> Bool {
  would_spoil(flight, current.id, current.voyage.ship)
}

// In the logbook. A voyage gets just one entry, so one for a false ending would keep out the true.
pub fn delete_false_entry() {
  if are_shut_out() { return }
  entry = Logged.read(Storage.get(:local, old_entry_key(current.id)) else return) else return
  if entry.flight.id == current.id and would_spoil_current(entry.flight) {
    forget_entry(current.id)
  }
}
