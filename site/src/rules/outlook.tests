import ./ship { flown }

fn yearly(weeks_held: Int) -> Plan {
  Plan { start: 0, presses: List.filled_by(52, week => week < weeks_held) }
}

expect outlook(Ship(), yearly(10)) == :brake_more
expect outlook(Ship(), yearly(28)) == :on_course
expect outlook(Ship(), yearly(52)) == :ease_off
expect outlook(Ship(), Plan { start: 0, presses: [true, false] }) == :wasteful
expect outlook(flown(Ship(), false, 1340), yearly(52)) == :too_late
expect outlook(flown(Ship(), true, 1100), yearly(0)) == :too_slow
expect outlook(flown(flown(Ship(), false, 1000), true, 1100), yearly(0)) == :coasting_in

test "too much tapping leaves the ship short of fuel" {
  var ship = Ship()
  for _ in 0..301 { ship = ship.after_week(true).after_week(false) }
  expect outlook(ship, yearly(40)) == :short_of_fuel
}

test "a cold engine with nothing left for lighting it is short of fuel too" {
  var ship = Ship()
  for _ in 0..300 { ship = ship.after_week(true).after_week(false) }
  expect ship.spare_fuel() == 0 and ship.thrust == 0
  expect outlook(ship, yearly(each(0, 40))) == :short_of_fuel
}

// Burns for 400 weeks, taps away the 299 lightings that are left, and holds on to the last.
fn on_last_lighting() -> Ship {
  var ship = flown(flown(Ship(), true, 400), false, 12)
  for _ in 0..298 { ship = ship.after_week(true).after_week(false) }
  flown(ship, true, 208)
}

test "an engine that can't be lit again isn't told to rest, since a low burn would reach orbit" {
  var ship = on_last_lighting()
  expect flown(ship, false, 10).is_short_of_fuel()
  expect outlook(ship, yearly(52)).advice == "Ease off, but keep the engine lit."

  while ship.is_under_way() { ship = ship.after_week(ship.thrust < 10) }
  expect ship.fate() == :orbit
}
