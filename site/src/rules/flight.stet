// What's kept of a voyage: its village, and what the button did. Flying that again gives the rest.
import json { Json }
import ./sealed { sealed, unsealed }
import ./ship { Ship, after_presses, lamp_weeks }
import ./village_number { VillageNumber }
import ./voyage { Voyage }

// `id` tells a voyage from another that was flown in just the same way. `weeks` has an x for each
// week when the button was held, and a dash when it wasn't.
pub data Flight { id: Text, village: VillageNumber, weeks: Text }
pub Flight is Json { is_saved = true }

// Dots stand for the weeks to come, so a voyage takes all its room at the start, and a browser
// that's nearly full can't stop keeping it halfway.
pub fn Flight.of(id: Str, voyage: Voyage) -> Flight {
  claim result.id == id and result.village == voyage.number and result.presses() == voyage.presses

  var weeks = ""
  for is_held in voyage.presses {
    weeks.push(if is_held { 'x' } else { '-' })
  }

  for _ in voyage.presses.size..lamp_weeks { weeks.push('.') }
  Flight { id, village: voyage.number, weeks }
}

pub fn Flight.presses(self) -> List<Bool> {
  var presses = List<Bool>()
  for mark in @weeks.bytes {
    if mark != '.' { presses.push(mark == 'x') }
  }

  presses
}

// This is much quicker than flying the village too.
pub fn Flight.ship(self) -> Ship {
  claim result == after_presses(Ship(), @presses())

  presses = @presses()
  var ship = Ship()
  for week, is_held in presses {
    invariant ship == after_presses(Ship(), presses[..week])

    ship = ship.after_week(is_held)
  }

  ship
}

pub fn Flight.replay(self) -> Voyage {
  var voyage = Voyage(@village)
  voyage.fly_on(@presses())
  voyage
}

pub fn Flight.write(self) -> Text { sealed(json.encode(self)) }

pub fn Flight.read(text: Str) -> Flight? { json.try_decode<Flight>(try unsealed(text)) }
