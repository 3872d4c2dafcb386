// The logbook that this browser holds. Each entry is kept by itself, so damage to one loses no
// other.
import storage
import ./current
import ./old_tabs
import ./rules/logbook { Logged, best_of, worth_keeping }

const key_prefix = "entries/"
const no_record: Int? = none

pub var stored: List<Logged> = []

// Entries that the browser wouldn't keep, which last as long as this page.
var unkept: List<Logged> = []

// The fewest spills on any voyage that reached orbit, which may be from before the logbook.
live record = storage.slot("fewest-spills", no_record, shows_notice: false)

pub live entries = worth_keeping(@stored + @unkept)
pub live best = best_of(@entries)
pub live fewest_spills = @record.value
pub live has_lost_current = @unkept.any(entry => entry.flight.id == current.id)

live other_tabs = storage.watch(key_prefix, on.outside_change: catch_up())

fn key_of(entry: Logged) -> Text { "{key_prefix}{entry.flight.id}" }

pub fn entries_under(prefix: Str) -> List<Logged> {
  var found = List<Logged>()
  for key in Storage.keys(:local) {
    id = key.strip_prefix(prefix) else continue
    entry = Logged.read(Storage.get(:local, key) else continue) else continue
    if id == entry.flight.id { found.push(entry) }
  }

  found
}

// Comes level with whatever other tabs have written.
pub fn catch_up() {
  old_tabs.delete_false_entry()
  read_again()
}

fn read_again() {
  own = entries_under(key_prefix)
  found = own + old_tabs.entries_besides(own)
  @unkept.retain(mine => not found.any(entry => entry.flight.id == mine.flight.id))
  @stored = found
}

// Returns false if the browser wouldn't keep the entry's text. It's then listed only in this tab.
pub fn store(entry: Logged, text: Str) -> Bool {
  is_stored = Storage.set(:local, key_of(entry), text)
  if not is_stored { @unkept.push(entry) }
  is_stored
}

// Gives the current voyage its entry, if it has ended and has none.
pub fn bring_up_to_date() {
  catch_up()
  entry = Logged.after(@stored + @unkept, current.id, current.voyage) else return
  if store(entry, entry.write()) {
    @stored.push(entry)
    trim()
  }

  spills = @best?.spills else return
  @record.change(fewest => fewest = min(fewest else spills, spills))
}

// Deletes all but the latest 20 and the best.
fn trim() {
  kept = worth_keeping(@stored)
  for entry in @stored {
    if kept.has(entry) { continue }
    _ = Storage.set(:local, key_of(entry), none)
    old_tabs.forget_entry(entry.flight.id)
  }

  @stored = kept
}
