pub fn flown(take ship: Ship, is_held: Bool, weeks: Int) -> Ship {
  for _ in 0..weeks { ship = ship.after_week(is_held) }
  ship
}

test "a short burn builds up, dies away and is paid for" {
  var ship = Ship(), thrusts = List<Int>()
  for week in 0..14 {
    ship = ship.after_week(week < 8)
    thrusts.push(ship.thrust)
  }

  expect thrusts == [2, 4, 6, 8, 10, 12, 13, 14, 11, 8, 5, 2, 0, 0]
  expect ship.speed == 40_000 - 95
  expect ship.fuel == 33_000 - 95 - 10
}

test "a ship that never brakes flies past in 1,950 weeks" {
  ship = flown(Ship(), false, lamp_weeks)
  expect ship.fate() == :flyby and ship.week == 1950 and ship.fuel == full_tank
}

test "a ship that does all its braking at once is too slow to arrive" {
  ship = flown(Ship(), true, lamp_weeks)
  expect ship.fate() == :dark and ship.speed == orbit_speed and ship.fuel == 2990
}

// A full burn takes about 1,000 weeks and 25 million units, which leaves about 1,320 weeks to
// coast.
test "a ship that brakes late and hard reaches orbit, unless it's too late" {
  expect flown(flown(Ship(), false, 1300), true, lamp_weeks).fate() == :orbit
  expect flown(flown(Ship(), false, 1340), true, lamp_weeks).fate() == :flyby
}

test "tapping wastes the tank on lighting the engine" {
  var ship = Ship()
  for _ in 0..301 { ship = ship.after_week(true).after_week(false) }
  expect ship.spare_fuel() == -10
}

test "the last of the fuel keeps a hot engine going, but can't light a cold one" {
  cold = Ship { ..Ship(), fuel: 10 }
  expect not cold.can_burn() and cold.after_week(true).fuel == 10

  hot = Ship { ..cold, thrust: 20 }.after_week(true)
  expect hot.thrust == 10 and hot.fuel == 0 and not hot.can_burn()
}

expect speed_text(10_000) == "10.0 km/s"
expect speed_text(10_001) == "10.1 km/s"
