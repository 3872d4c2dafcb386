// What's kept of a voyage: its village, and what the button did. Flying that again gives the rest.
import json { Json }
import ./sealed { sealed, unsealed }
import ./ship { Ship, after_presses, lamp_weeks }
import ./village_number { VillageNumber }
import ./voyage { Voyage, after_weeks }

// `id` tells a voyage from another that was flown in just the same way. `weeks` has an x for each
// week when the button was held, and a dash when it wasn't. `warm_from` is the ship's, and is
// missing from a full-price voyage, which is one that was saved before engines stayed warm.
pub data Flight { id: Text, village: VillageNumber, weeks: Text, warm_from: Int? = none }
pub Flight is Json { is_saved = true }

// Dots stand for the weeks to come, so a voyage takes all its room at the start, and a browser
// that's nearly full can't stop keeping it halfway.
pub fn Flight.of(id: Str, voyage: Voyage) -> Flight {
  claim result.id == id and result.village == voyage.number and result.presses() == voyage.presses
  claim result.warm_from == voyage.ship.warm_from

  var weeks = ""
  for is_held in voyage.presses {
    weeks.push(if is_held { 'x' } else { '-' })
  }

  for _ in voyage.presses.size..lamp_weeks { weeks.push('.') }
  Flight { id, village: voyage.number, weeks, warm_from: voyage.ship.warm_from }
}

pub fn Flight.presses(self) -> List<Bool> {
  var presses = List<Bool>()
  for mark in @weeks.bytes {
    if mark != '.' { presses.push(mark == 'x') }
  }

  presses
}

// Weeks that were flown before engines stayed warm keep the price that was paid for them.
// Otherwise fuel would come back, and a voyage that ran dry could end another way.
pub fn Flight.first_warm_week(self) -> Int { @warm_from else @presses().size }

// This is much quicker than flying the village too.
pub fn Flight.ship(self) -> Ship {
  claim result == after_presses(Ship(warm_from: @first_warm_week()), @presses())

  // No week of a full-price voyage gets the new price, and every week that it has left does.
  claim if @warm_from is none {
    result.week <= result.warm_from and not result.has_full_price_weeks_left()
  }

  presses = @presses()
  start = Ship(warm_from: @first_warm_week())
  var ship = start
  for week, is_held in presses {
    invariant ship == after_presses(start, presses[..week])
    invariant ship.week == week or not ship.is_under_way()

    ship = ship.after_week(is_held)
  }

  ship
}

pub fn Flight.replay(self) -> Voyage {
  claim result == after_weeks(Voyage(@village, warm_from: @first_warm_week()), @presses())

  var voyage = Voyage(@village, warm_from: @first_warm_week())
  voyage.fly_on(@presses())
  voyage
}

pub fn Flight.write(self) -> Text {
  claim Flight.read(result) == self

  sealed(json.encode(self))
}

pub fn Flight.read(text: Str) -> Flight? { json.try_decode<Flight>(try unsealed(text)) }

// However a village is flown, what's kept of it comes back as that very voyage.
pub proof fn kept_voyage_comes_back(
  id: Str,
  village: VillageNumber,
  warm_from: Int,
  presses: [Bool],
) {
  claim if after_weeks(Voyage(village, warm_from: warm_from), presses) is some(flown) {
    Flight.read(Flight.of(id, flown).write()) is some(kept) and kept.replay() == flown
  }

  own_presses_fly_it_again(Voyage(village, warm_from: warm_from), presses)
}

proof fn own_presses_fly_it_again(start: Voyage, presses: [Bool]) {
  require start.presses.is_empty()
  claim if after_weeks(start, presses) is some(flown) {
    flown.number == start.number
      and flown.ship.warm_from == start.ship.warm_from
      and after_weeks(start, flown.presses) == flown
  }

  if presses.size > 0 { own_presses_fly_it_again(start, presses[..presses.size - 1]) }
}
