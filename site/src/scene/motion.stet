// The rules move in whole weeks and whole degrees. This smooths them into what a frame shows, and
// nothing here feeds back into the game.
import ../rules/ship { Ship, cruise_speed, whole_distance }

pub data Motion {
  seconds: F64 = 0.0,
  week: F64 = 0.0,
  // Both are in degrees. `sway` is for water and hanging things, which overshoot the tilt.
  tilt: F64 = 0.0,
  sway: F64 = 0.0,
  sway_speed: F64 = 0.0,
  // How much of the way has been flown, from 0 to 1.
  progress: F64 = 0.0,
  // The ship's share of its cruising speed, and how far that has carried the stars.
  pace: F64 = 1.0,
  drift: F64 = 0.0,
}

// The sway's spring would fly apart over a longer step than this.
pub const longest_step = 0.05

pub fn Motion.follow(edit self, ship: Ship, week: F64, seconds: F64) {
  @seconds += seconds
  @week = week
  @tilt = ease(@tilt, F64(ship.thrust), 14.0 * seconds)
  @sway_speed += (60.0 * (@tilt - @sway) - 4.5 * @sway_speed) * seconds
  @sway += @sway_speed * seconds
  @progress = 1.0 - F64(ship.distance) / F64(whole_distance)
  pace = if ship.fate() == :orbit { 0.03 } else { F64(ship.speed) / F64(cruise_speed) }
  @pace = ease(@pace, pace, seconds)
  @drift += @pace * seconds
}

pub fn ease(from: F64, to: F64, amount: F64) -> F64 { to + (from - to) * (-amount).exp() }

test "the tilt and the sway settle on the ship's thrust" {
  ship = Ship().after_week(true).after_week(true)
  var motion = Motion {}
  for _ in 0..80 { motion.follow(ship, 1.0, longest_step) }
  expect motion.tilt.is_near(4.0, 0.01) and motion.sway.is_near(4.0, 0.01)
}
