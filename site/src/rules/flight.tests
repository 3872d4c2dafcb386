import random
import ../testing/old_saves { full_price_save }
import ./ending { verdict }
import ./forecast { course_flown }
import ./pilots { flown_steadily, is_held_with_taps, outcome, played }

test "a voyage that's kept and flown again is the same in every part" (
  village: VillageNumber,
  pattern: List<Bool>,
  weeks: u8,
) {
  voyage = played(village, weeks, it => pattern.get(it.ship.week % (pattern.size + 1)) else true)
  flight = Flight.read(Flight.of("first", voyage).write()) else panic("it can't be read")
  expect flight.id == "first" and flight.replay() == voyage and flight.ship() == voyage.ship
}

test "so is a whole one, whatever its ending" {
  var rng = random.new(1)
  voyage = match each("steady", "held", "left alone", "tapped") {
    "steady" => flown_steadily(4021)
    "held" => played(0, 5200, _ => true)
    "left alone" => played(999_999, 5200, _ => false)
    else => played(7, 5200, _ => rng.chance(0.5))
  }

  expect Flight.read(Flight.of("first", voyage).write())?.replay() == voyage
}

test "a voyage takes no more room at its end than at its start" {
  size = Flight.of("first", Voyage(7)).write().size
  expect Flight.of("first", played(7, each(1, 999, 5200), _ => true)).write().size == size
}

test "no changed or missing letter passes for a voyage" {
  text = Flight.of("first", flown_steadily(4021, last_week: 60)).write()
  for at in 0..200 {
    (before, after) = (text[..at], text[at + 1..])
    expect Flight.read(before) is none and Flight.read("{before}{after}") is none
    for letter in ["x", "-", ".", "0", "7"] {
      changed = "{before}{letter}{after}"
      expect changed == text or Flight.read(changed) is none
    }
  }
}

fn full_price_flight(weeks: Int, is_held: fn(Int) -> Bool) -> Flight {
  Flight.read(full_price_save("kept", weeks, is_held)) else panic("it can't be read")
}

// The figures are the full-price page's own.
test "a full-price voyage that ran dry ends as it did, though the same presses would now get home" {
  flight = full_price_flight(3618, is_held_with_taps)
  voyage = flight.replay()
  expect outcome(voyage) == ("We flew past in Year 70, at 11.9 km/s", 0, 164, 40)
  expect voyage.village.houses.sum(house => house.lean) == 2651 and flight.ship() == voyage.ship
  expect Flight.read(Flight.of("tapped", voyage).write())?.replay() == voyage
  expect course_flown(voyage)[69].speed == voyage.ship.speed
}

test "a full-price ending keeps its verdict, though its engine had only just gone out" {
  voyage = full_price_flight(1976, week => week % 2 == 0 and (week < 598 or week == 1974)).replay()
  expect voyage.ship.spare_fuel() == 0 and voyage.ship.weeks_out <= 4
  expect verdict(voyage, :flyby).starts_with("Lighting the engine")
}

test "a full-price voyage keeps what it paid, and has the new rule from its next week" {
  weeks_out = each(1, 4, 5)
  var voyage = full_price_flight(19 + weeks_out, week => week < 20 and week % 2 == 0).replay()
  expect voyage.ship.fuel == 32_880 and voyage.ship.is_warm() == (weeks_out <= 4)

  voyage.fly_on([true, false, true])
  expect voyage.ship.fuel == (if weeks_out <= 4 { 32_876 } else { 32_866 })
  expect Flight.read(Flight.of("kept", voyage).write())?.replay() == voyage
}

expect full_price_flight(0, _ => false).replay() == Voyage(4021)
