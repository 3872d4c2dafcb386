// The logbook that this browser holds. Each entry is kept by itself, so damage to one loses no
// other.
import storage
import ./current
import ./rules/logbook { Logged, best_of, worth_keeping }

const key_prefix = "logbook/"
const no_record: Int? = none

var stored: List<Logged> = []

// Entries that the browser wouldn't keep, which last as long as this page.
var unkept: List<Logged> = []

// The fewest spills on any voyage that reached orbit, which may be from before the logbook.
live record = storage.slot("fewest-spills", no_record, shows_notice: false)

pub live entries = worth_keeping(@stored + @unkept)
pub live best = best_of(@entries)
pub live fewest_spills = @record.value
pub live has_lost_current = @unkept.any(entry => entry.flight.id == current.id)

live other_tabs = storage.watch(key_prefix, on.outside_change: read_again())

fn key_of(entry: Logged) -> Text { "{key_prefix}{entry.flight.id}" }

pub fn read_again() {
  var found = List<Logged>()
  for key in Storage.keys(:local) {
    if not key.starts_with(key_prefix) { continue }
    entry = Logged.read(Storage.get(:local, key) else continue) else continue
    if key == key_of(entry) { found.push(entry) }
  }

  @unkept.retain(mine => not found.any(entry => entry.flight.id == mine.flight.id))
  @stored = found
}

// Gives the current voyage its entry, if it has ended and has none.
pub fn bring_up_to_date() {
  read_again()
  entry = Logged.after(@stored + @unkept, current.id, current.voyage) else return
  if Storage.set(:local, key_of(entry), entry.write()) {
    @stored.push(entry)
    forget_old_entries()
  } else {
    @unkept.push(entry)
  }

  spills = @best?.spills else return
  @record.change(fewest => fewest = min(fewest else spills, spills))
}

fn forget_old_entries() {
  kept = worth_keeping(@stored)
  for entry in @stored {
    if not kept.has(entry) { _ = Storage.set(:local, key_of(entry), none) }
  }

  @stored = kept
}
