pub fn flown(take ship: Ship, is_held: Bool, weeks: Int) -> Ship {
  for _ in 0..weeks { ship = ship.after_week(is_held) }
  ship
}

// Each tap is one week held. By default, the engine goes cold after each.
pub fn tapped(take ship: Ship, times: Int, weeks_off: Int = 5) -> Ship {
  for _ in 0..times { ship = flown(ship.after_week(true), false, weeks_off) }
  ship
}

test "a short burn builds up, dies away and is paid for" {
  var ship = Ship(), thrusts = List<Int>()
  for week in 0..14 {
    ship = ship.after_week(week < 8)
    thrusts.push(ship.thrust)
  }

  expect thrusts == [2, 4, 6, 8, 10, 12, 13, 14, 11, 8, 5, 2, 0, 0]
  expect ship.speed == 40_000 - 95
  expect ship.fuel == 33_000 - 95 - 10
}

test "a ship that never brakes flies past in 1,950 weeks" {
  ship = flown(Ship(), false, lamp_weeks)
  expect ship.fate() == :flyby and ship.week == 1950 and ship.fuel == full_tank
}

test "a ship that does all its braking at once is too slow to arrive" {
  ship = flown(Ship(), true, lamp_weeks)
  expect ship.fate() == :dark and ship.speed == orbit_speed and ship.fuel == 2990
}

// A full burn takes about 1,000 weeks and 25 million units, which leaves about 1,320 weeks to
// coast.
test "a ship that brakes late and hard reaches orbit, unless it's too late" {
  expect flown(flown(Ship(), false, 1300), true, lamp_weeks).fate() == :orbit
  expect flown(flown(Ship(), false, 1340), true, lamp_weeks).fate() == :flyby
}

test "tapping a cold engine wastes the tank on lighting it" {
  expect tapped(Ship(), 301).spare_fuel() == -10
}

test "only the first tap pays for lighting, until there are five weeks between them" {
  expect tapped(Ship(), 10, weeks_off: each(1..=4)).fuel == 32_970
  expect tapped(Ship(), 10, weeks_off: each(5, 6, 50)).fuel == 32_880
}

// The tilt takes three weeks to die away, and those aren't weeks out.
test "an engine stays warm for four weeks at 0°, and then builds its thrust as a cold one does" {
  weeks_off = each(4..=9)
  rested = flown(flown(Ship(), true, 6), false, weeks_off)
  expect rested.tilt() == 0 and rested.fuel == 32_930 and rested.is_warm() == (weeks_off <= 7)

  relit = flown(rested, true, 6)
  expect relit.tilt() == 12 and relit.fuel == (if weeks_off <= 7 { 32_888 } else { 32_878 })
}

// The model has no count. It looks back over the tilts.
test "a lighting is paid for just when the five weeks before it were level" (
  spells: List<(Bool, u8)>,
) {
  var ship = Ship(), tilts = List.filled(5, 0), fuel = 33_000
  for (is_held, length) in spells {
    for _ in 0..length % 8 {
      if not ship.is_under_way() { return }
      was_level = tilts[tilts.size - 5..].all(tilt => tilt == 0)
      expect ship.is_warm() == (ship.tilt() == 0 and not was_level)

      ship = ship.after_week(is_held)
      tilts.push(ship.thrust)
      fuel -= ship.thrust + (if was_level and ship.thrust > 0 { 10 } else { 0 })
      expect ship.fuel == fuel
    }
  }
}

test "an engine is cold once the voyage has ended" {
  ship = flown(flown(Ship(), false, 1948).after_week(true), false, 2)
  expect ship.fate() == :flyby and ship.weeks_out == 2 and ship.is_cold()
}

test "the last of the fuel keeps a hot engine going, but can't light a cold one" {
  cold = Ship { ..Ship(), fuel: 10 }
  expect not cold.can_burn() and cold.after_week(true).fuel == 10

  hot = Ship { ..cold, thrust: 20, weeks_out: 0 }.after_week(true)
  expect hot.thrust == 10 and hot.fuel == 0 and not hot.can_burn()
}

test "the last unit of fuel lights a warm engine, but not once it has cooled" {
  warm = Ship { ..Ship(), fuel: 1, weeks_out: 4 }
  expect warm.can_burn() and warm.after_week(true).tilt() == 1 and warm.after_week(true).fuel == 0
  expect not warm.after_week(false).can_burn()
}

expect speed_text(10_000) == "10.0 km/s"
expect speed_text(10_001) == "10.1 km/s"
