// The voyage that's being flown. Only this file can change it, and package.stet lets the page use
// nothing here but the names that it lists. So a voyage goes forward or starts afresh, and never
// back.
import page
import ./old_tabs
import ./rules/flight { Flight }
import ./rules/ship { Ship }
import ./rules/village_number { VillageNumber, village_count }
import ./rules/voyage { Voyage }

pub var voyage = Voyage(Random.below(village_count))
pub var id = page.uuid()

pub fn pass_week(is_held: Bool) {
  claim @voyage.presses == old @voyage.presses + [is_held]
  claim @voyage.ship == (old @voyage.ship).after_week(is_held)
  claim every index, house in old @voyage.village.houses {
    @voyage.village.houses.get(index) == house
  }

  @voyage.pass_week(is_held)
}

// With no number, the village is drawn at random.
pub fn begin_anew(village: VillageNumber?) {
  claim @voyage.ship == Ship() and @voyage.entries.is_empty()
  claim village is none or @voyage.number == village

  @voyage = Voyage(village else Random.below(village_count))
  @id = page.uuid()
}

// Takes up a voyage that was kept. Returns false if it's this one, but isn't a way on from here.
pub fn take_up(flight: Flight) -> Bool {
  proved require not old_tabs.would_spoil(flight, @id, @voyage.ship)
  claim if flight.id != old @id { result and @voyage == flight.replay() }

  // Whatever the browser holds, it can't take this voyage back.
  claim if flight.id == old @id and flight.village == old @voyage.number {
    @voyage.presses.starts_with(old @voyage.presses)
      and @voyage.ship.fuel <= old @voyage.ship.fuel
      and @voyage.entries.starts_with(old @voyage.entries)
      and every index, house in old @voyage.village.houses {
        @voyage.village.houses.get(index) == house
      }
  }

  // Weeks that were flown since engines stayed warm are never priced again, and the full-price page
  // can't put another voyage in their place.
  claim if old @voyage.ship.week > old @voyage.ship.warm_from {
    if flight.warm_from is none {
      @voyage == old @voyage and @id == old @id
    } else if flight.id == old @id {
      @voyage.ship.warm_from == old @voyage.ship.warm_from
    }
  }

  if flight.id != @id or flight.village != @voyage.number {
    @voyage = flight.replay()
    @id = flight.id
    return true
  }

  presses = flight.presses()
  if not presses.starts_with(@voyage.presses) { return false }
  if flight.first_warm_week() == @voyage.ship.warm_from {
    @voyage.fly_on(presses[@voyage.presses.size..])
  } else {
    @voyage = old_tabs.repriced(flight, @voyage) else return false
  }

  true
}
