// The voyage that the page shows: the player's own, unless an entry of the logbook is open.
import ./clock
import ./current
import ./rules/flight { Flight }
import ./rules/voyage { Voyage }

pub data OpenEntry { id: Text, voyage: Voyage }

// The clock can't be started while an entry is open.
pub var entry: OpenEntry? = none

// This counts the times that the voyage on show has changed other than by flying a week here.
pub var leaps = 0

pub live is_from_logbook = @entry is not none
pub live id = @entry?.id else current.id
pub live voyage = @entry?.voyage else current.voyage

// The time on show, in weeks.
pub live now = if @is_from_logbook { F64(@voyage.ship.latest_week()) } else { clock.now }

pub fn open_entry(flight: Flight) {
  claim clock.phase != :flying and current.voyage == old current.voyage

  @entry = OpenEntry { id: flight.id, voyage: flight.replay() }
  clock.pause()
  count_leap()
}

pub fn close_entry() {
  @entry = none
  count_leap()
}

pub fn count_leap() { @leaps += 1 }
