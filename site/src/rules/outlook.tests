import ./ship { flown, tapped }

fn yearly(weeks_held: Int) -> Plan {
  Plan { start: 0, presses: List.filled_by(52, week => week < weeks_held) }
}

fn tapping_every(weeks: Int) -> Plan {
  Plan { start: 0, presses: List.filled_by(weeks, week => week == 0) }
}

expect outlook(Ship(), yearly(10)) == :brake_more
expect outlook(Ship(), yearly(28)) == :on_course
expect outlook(Ship(), yearly(52)) == :ease_off
expect outlook(Ship(), tapping_every(6)) == :wasteful
expect outlook(Ship(), tapping_every(each(2, 5))) == :brake_more
expect outlook(flown(Ship(), false, 1340), yearly(52)) == :too_late
expect outlook(flown(Ship(), true, 1100), yearly(0)) == :too_slow
expect outlook(flown(flown(Ship(), false, 1000), true, 1100), yearly(0)) == :coasting_in

test "too much tapping leaves the ship short of fuel" {
  expect outlook(tapped(Ship(), 301), yearly(40)) == :short_of_fuel
}

test "a cold engine with nothing left for lighting it is short of fuel too" {
  ship = tapped(Ship(), 300)
  expect ship.spare_fuel() == 0 and ship.thrust == 0
  expect outlook(ship, yearly(each(0, 40))) == :short_of_fuel
}

// Burns for 810 weeks, taps away the 299 lightings that are left, and holds on to the last.
fn on_last_lighting() -> Ship {
  rested = flown(flown(Ship(), true, 810), false, 14)
  flown(tapped(rested, 298), true, 24)
}

test "an engine that can't be lit again isn't told to rest, since a low burn would reach orbit" {
  var ship = on_last_lighting()
  expect flown(ship, false, 14).is_short_of_fuel()
  expect outlook(ship, yearly(52)).advice == "Ease off, but keep the engine lit."

  while ship.is_under_way() { ship = ship.after_week(ship.thrust < 10) }
  expect ship.fate() == :orbit
}

test "a warm engine with nothing left for lighting isn't given up on, or told to rest" {
  warm = flown(on_last_lighting(), false, each(10..=13))
  expect warm.is_warm() and warm.spare_fuel() == 0
  expect outlook(warm, yearly(52)) == :keep_lit
  expect outlook(flown(warm, false, 4), yearly(52)) == :short_of_fuel
}
