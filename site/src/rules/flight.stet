// What's kept of a voyage: its village, and what the button did. Flying that again gives the rest.
import json { Json }
import ./sealed { sealed, unsealed }
import ./ship { Ship, after_presses, lamp_weeks }
import ./village_number { VillageNumber }
import ./voyage { Voyage, after_weeks }

// `id` tells a voyage from another that was flown in just the same way. `weeks` has an x for each
// week when the button was held, and a dash when it wasn't.
pub data Flight { id: Text, village: VillageNumber, weeks: Text }
pub Flight is Json { is_saved = true }

// Dots stand for the weeks to come, so a voyage takes all its room at the start, and a browser
// that's nearly full can't stop keeping it halfway.
pub fn Flight.of(id: Str, voyage: Voyage) -> Flight {
  claim result.id == id and result.village == voyage.number and result.presses() == voyage.presses

  var weeks = ""
  for is_held in voyage.presses {
    weeks.push(if is_held { 'x' } else { '-' })
  }

  for _ in voyage.presses.size..lamp_weeks { weeks.push('.') }
  Flight { id, village: voyage.number, weeks }
}

pub fn Flight.presses(self) -> List<Bool> {
  var presses = List<Bool>()
  for mark in @weeks.bytes {
    if mark != '.' { presses.push(mark == 'x') }
  }

  presses
}

// This is much quicker than flying the village too.
pub fn Flight.ship(self) -> Ship {
  claim result == after_presses(Ship(), @presses())

  presses = @presses()
  var ship = Ship()
  for week, is_held in presses {
    invariant ship == after_presses(Ship(), presses[..week])

    ship = ship.after_week(is_held)
  }

  ship
}

pub fn Flight.replay(self) -> Voyage {
  claim result == after_weeks(Voyage(@village), @presses())

  var voyage = Voyage(@village)
  voyage.fly_on(@presses())
  voyage
}

pub fn Flight.write(self) -> Text {
  claim Flight.read(result) == self

  sealed(json.encode(self))
}

pub fn Flight.read(text: Str) -> Flight? { json.try_decode<Flight>(try unsealed(text)) }

// However a village is flown, what's kept of it comes back as that very voyage.
pub proof fn kept_voyage_comes_back(id: Str, village: VillageNumber, presses: [Bool]) {
  claim if after_weeks(Voyage(village), presses) is some(flown) {
    Flight.read(Flight.of(id, flown).write()) is some(kept) and kept.replay() == flown
  }

  own_presses_fly_it_again(Voyage(village), presses)
}

proof fn own_presses_fly_it_again(start: Voyage, presses: [Bool]) {
  require start.presses.is_empty()
  claim if after_weeks(start, presses) is some(flown) {
    flown.number == start.number and after_weeks(start, flown.presses) == flown
  }

  if presses.size > 0 { own_presses_fly_it_again(start, presses[..presses.size - 1]) }
}
