// Which ended voyages the logbook keeps, and which of them is best.
import json { Json }
import ./flight { Flight }
import ./sealed { sealed, unsealed }
import ./ship { Fate, Ship }
import ./voyage { Voyage }

const latest_kept = 20

// A voyage that ended later has a higher `place`. It's a count, since a clock can be set back.
data Written { place: Int, flight: Flight, spills: Int }
Written is Json { is_saved = true }

// One entry of the logbook. It has its spills, so that listing it needs no village to be flown.
pub data Logged { place: Int, flight: Flight, spills: Int, ship: Ship, fate: Fate }

// The entry for a voyage, or none if it hasn't ended or is in the book already.
pub fn Logged.after(book: [Logged], id: Str, voyage: Voyage) -> Logged? {
  claim (result is none)
    == (voyage.ship.is_under_way() or any old_one in book { old_one.flight.id == id })
  claim if result is some(entry) {
    entry.flight == Flight.of(id, voyage)
      and entry.spills == voyage.spill_count()
      and entry.ship == voyage.ship
      and entry.ship == entry.flight.ship()
      and entry.fate == voyage.ship.fate()
      and every old_one in book { old_one.place < entry.place }
  }

  fate = try voyage.ship.fate()
  if book.any(entry => entry.flight.id == id) { return none }
  place = (book.map(entry => entry.place).max() else 0) + 1
  Logged {
    place,
    flight: Flight.of(id, voyage),
    spills: voyage.spill_count(),
    ship: voyage.ship,
    fate,
  }
}

pub fn Logged.write(self) -> Text {
  claim if @ship == @flight.ship() and @fate == @ship.fate() { Logged.read(result) == self }

  sealed(json.encode(Written { place: @place, flight: @flight, spills: @spills }))
}

pub fn Logged.read(text: Str) -> Logged? {
  Written { place, flight, spills } = try json.try_decode<Written>(try unsealed(text))
  ship = flight.ship()
  Logged { place, flight, spills, ship, fate: try ship.fate() }
}

// The best arrival: the orbit with fewest spills, and the first flown of any that tie.
pub fn best_of(book: [Logged]) -> Logged? {
  claim (result is none) == every entry in book { entry.fate != :orbit }
  claim if result is some(best) {
    book.has(best) and best.fate == :orbit and every entry in book {
      if entry.fate == :orbit {
        best.spills < entry.spills or (best.spills == entry.spills and best.place <= entry.place)
      }
    }
  }

  book.filter(entry => entry.fate == :orbit).min_by(entry => (entry.spills, entry.place))
}

// The latest 20 and the best, newest first.
pub fn worth_keeping(book: [Logged]) -> List<Logged> {
  claim result.size <= 21 and every entry in result { book.has(entry) }
  claim every later in 1..result.size { result[later - 1].place >= result[later].place }

  // An entry only goes once 20 are kept that are as new, and the best never does.
  claim every entry in book {
    result.has(entry)
      or (result.size >= 20 and every newer in result[..20] { newer.place >= entry.place })
  }

  claim if best_of(book) is some(best) { result.has(best) }
  claim result.size <= 20 or result[20] == best_of(book)

  var kept = book.sorted_by(entry => -entry.place)
  kept.truncate(latest_kept)
  if best_of(book) is some(best) and not kept.has(best) { kept.push(best) }
  kept
}
