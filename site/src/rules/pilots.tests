// Ways to fly a voyage without the page, which the tests share.
import ./calendar { harvest_in, year_of }
import ./ending { headline }
import ./spills { kitchen_range }
import ./village_number { VillageNumber }
import ./voyage { Voyage }

// Plays until `last_week` or the voyage's end, with `pilot` working the button.
pub fn played(number: VillageNumber, last_week: Int, pilot: fn(Voyage) -> Bool) -> Voyage {
  var voyage = Voyage(number)
  while voyage.ship.is_under_way() and voyage.ship.week < last_week {
    voyage.pass_week(pilot(voyage))
  }

  voyage
}

// Holds the button whenever the burn could still die away without spilling anything.
pub fn careful_pilot(voyage: Voyage) -> Bool {
  var ship = voyage.ship.after_week(true)
  (_, most) = kitchen_range(voyage.village.top_houses())
  if ship.thrust > min(most, 24) { return false }
  while ship.thrust > 4 and ship.is_under_way() {
    week = ship.latest_week()
    if voyage.marrying_in(week) is not none { return false }
    if ship.thrust > 6 and harvest_in(year_of(week)).has(week) { return false }
    ship = ship.after_week(false)
  }

  true
}

// In every year, 23 weeks held, 16 off, 8 held and 5 off.
pub fn is_held_steadily(week: Int) -> Bool { week % 52 < 23 or 39 <= week % 52 < 47 }

pub fn flown_steadily(number: VillageNumber, last_week: Int = 5200) -> Voyage {
  played(number, last_week, it => is_held_steadily(it.ship.week))
}

// In every year, 24 weeks held, 10 off, and nine taps of one week held and one off.
pub fn is_held_with_taps(week: Int) -> Bool {
  week % 52 < 24 or (week % 52 >= 34 and week % 2 == 0)
}

// The headline, the fuel, the spills and the houses.
pub fn outcome(voyage: Voyage) -> (Text, Int, Int, Int) {
  fate = voyage.ship.fate() else panic("the voyage hasn't ended")
  (headline(voyage.ship, fate), voyage.ship.fuel, voyage.spill_count(), voyage.village.houses.size)
}
