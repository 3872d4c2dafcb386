// The logbook that this browser holds. Each entry is kept by itself, so damage to one loses no
// other.
import storage
import ./current
import ./old_tabs
import ./rules/logbook { Logged, best_of, worth_keeping }

// It's no longer than the old tabs' prefix, so that moving an entry takes no room.
const key_prefix = "entries/"
const no_record: Int? = none

var stored: List<Logged> = []

// Entries that the browser wouldn't keep, which last as long as this page.
var unkept: List<Logged> = []

// The fewest spills on any voyage that reached orbit, which may be from before the logbook.
live record = storage.slot("fewest-spills", no_record, shows_notice: false)

pub live entries = worth_keeping(@stored + @unkept)
pub live best = best_of(@entries)
pub live fewest_spills = @record.value
pub live has_lost_current = @unkept.any(entry => entry.flight.id == current.id)

live other_tabs = storage.watch(key_prefix, on.outside_change: read_again())
live other_old_tabs = storage.watch(old_tabs.logbook_prefix, on.outside_change: read_again())

fn key_of(entry: Logged) -> Text { "{key_prefix}{entry.flight.id}" }

fn old_key_of(entry: Logged) -> Text { "{old_tabs.logbook_prefix}{entry.flight.id}" }

fn entries_under(prefix: Str) -> List<Logged> {
  var found = List<Logged>()
  for key in Storage.keys(:local) {
    id = key.strip_prefix(prefix) else continue
    entry = Logged.read(Storage.get(:local, key) else continue) else continue
    if id == entry.flight.id { found.push(entry) }
  }

  found
}

pub fn read_again() {
  var found = entries_under(key_prefix)
  if not old_tabs.are_shut_out() {
    for entry in entries_under(old_tabs.logbook_prefix) {
      // An old tab can end a voyage that isn't its to end, which would take the true entry's place.
      flight = entry.flight
      if flight.id == current.id and flight.would_spoil(current.id, current.voyage.ship) {
        _ = Storage.set(:local, old_key_of(entry), none)
      } else if not found.any(own => own.flight.id == flight.id) {
        found.push(entry)
      }
    }
  }

  @unkept.retain(mine => not found.any(entry => entry.flight.id == mine.flight.id))
  @stored = found
}

// Takes the entries that earlier pages wrote out of their tabs' reach, just as they were written.
pub fn move_old_entries() {
  read_again()
  for entry in @stored {
    text = Storage.get(:local, old_key_of(entry)) else continue
    _ = Storage.set(:local, old_key_of(entry), none)
    if not Storage.set(:local, key_of(entry), text) { @unkept.push(entry) }
  }

  read_again()
}

// Gives the current voyage its entry, if it has ended and has none.
pub fn bring_up_to_date() {
  read_again()
  entry = Logged.after(@stored + @unkept, current.id, current.voyage) else return
  if Storage.set(:local, key_of(entry), entry.write()) {
    @stored.push(entry)
    forget_old_entries()
  } else {
    @unkept.push(entry)
  }

  spills = @best?.spills else return
  @record.change(fewest => fewest = min(fewest else spills, spills))
}

fn forget_old_entries() {
  kept = worth_keeping(@stored)
  for entry in @stored {
    if kept.has(entry) { continue }
    for key in [key_of(entry), old_key_of(entry)] { _ = Storage.set(:local, key, none) }
  }

  @stored = kept
}
