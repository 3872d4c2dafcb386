import random
import ./voyage { flown_steadily, played }

test "a voyage that's kept and flown again is the same in every part" (
  village: VillageNumber,
  pattern: List<Bool>,
  weeks: u8,
) {
  voyage = played(village, weeks, it => pattern.get(it.ship.week % (pattern.size + 1)) else true)
  flight = Flight.read(Flight.of("first", voyage).write()) else panic("it can't be read")
  expect flight.id == "first" and flight.replay() == voyage and flight.ship() == voyage.ship
}

test "so is a whole one, whatever its ending" {
  var rng = random.new(1)
  voyage = match each("steady", "held", "left alone", "tapped") {
    "steady" => flown_steadily(4021)
    "held" => played(0, 5200, _ => true)
    "left alone" => played(999_999, 5200, _ => false)
    else => played(7, 5200, _ => rng.chance(0.5))
  }

  expect Flight.read(Flight.of("first", voyage).write())?.replay() == voyage
}

test "a voyage takes no more room at its end than at its start" {
  size = Flight.of("first", Voyage(7)).write().size
  expect Flight.of("first", played(7, each(1, 999, 5200), _ => true)).write().size == size
}

test "no changed or missing letter passes for a voyage" {
  text = Flight.of("first", flown_steadily(4021, last_week: 60)).write()
  for at in 0..200 {
    (before, after) = (text[..at], text[at + 1..])
    expect Flight.read(before) is none and Flight.read("{before}{after}") is none
    for letter in ["x", "-", ".", "0", "7"] {
      changed = "{before}{letter}{after}"
      expect changed == text or Flight.read(changed) is none
    }
  }
}
