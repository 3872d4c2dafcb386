// The rules move in whole weeks and whole degrees. This smooths them into what a frame shows, and
// nothing here feeds back into the game.
import ../rules/calendar { Season, weeks_per_season }
import ../rules/ship { Ship, cruise_speed, whole_distance }

pub data Motion {
  seconds: F64 = 0.0,
  week: F64 = 0.0,
  // Both are in degrees. `sway` is for water and hanging things, which overshoot the tilt.
  tilt: F64 = 0.0,
  sway: F64 = 0.0,
  sway_speed: F64 = 0.0,
  // How much of the way has been flown, from 0 to 1.
  progress: F64 = 0.0,
  // The ship's share of its cruising speed, and how far that has carried the stars.
  pace: F64 = 1.0,
  drift: F64 = 0.0,
  // How far sideways something has gone, if it falls one unit a second.
  slide: F64 = 0.0,
  // At 1 the seasons are hidden behind a steady summer, since they'd flicker when the years race.
  steadiness: F64 = 0.0,
  daylight: F64 = 1.0,
  // This rises from 0 to 1 once the voyage is over.
  finale: F64 = 0.0,
}

// The sway's spring would fly apart over a longer step than this.
pub const longest_step = 0.05

// `is_calm` is for someone who has asked for reduced motion.
pub fn Motion.follow(edit self, ship: Ship, week: F64, seconds: F64, is_calm: Bool) {
  @seconds += seconds
  @week = week
  @tilt = ease(@tilt, F64(ship.tilt()), 14.0 * seconds)
  @sway_speed += (60.0 * (@tilt - @sway) - 4.5 * @sway_speed) * seconds
  @sway += @sway_speed * seconds
  @progress = 1.0 - F64(ship.distance) / F64(whole_distance)
  pace = if ship.fate() == :orbit { 0.03 } else { F64(ship.speed) / F64(cruise_speed) }
  @pace = ease(@pace, pace, seconds)
  @drift += @pace * seconds
  @slide += @tilt.to_radians().tan() * seconds
  @steadiness =
    ease(@steadiness, if ship.can_burn() and not is_calm { 0.0 } else { 1.0 }, 8.0 * seconds)
  if not ship.is_under_way() { @finale = ease(@finale, 1.0, seconds) }
  @daylight = ease(@daylight, if ship.fate() == :dark { 0.0 } else { 1.0 }, 2.0 * seconds)
}

// How strongly a season shows. The four shares add up to 1.
pub fn Motion.share_of(self, season: Season) -> F64 {
  middle = F64(Int(season)) + 0.5
  seasons_away = ((@week / F64(weeks_per_season) - middle + 2.0).floor_mod(4.0) - 2.0).abs()

  // The voyage doesn't begin with the last of a winter.
  share = if @week < 6.5 {
    if season == :spring { 1.0 } else { 0.0 }
  } else {
    max(1.0 - seasons_away, 0.0)
  }

  share * (1.0 - @steadiness) + (if season == :summer { @steadiness } else { 0.0 })
}

pub fn ease(from: F64, to: F64, amount: F64) -> F64 { to + (from - to) * (-amount).exp() }

test "the seasons' shares add up to one" (week: u8) {
  motion = Motion { week: F64(week), steadiness: each(0.0, 0.3) }
  expect Season.all.map(season => motion.share_of(season)).sum().is_near(1.0, 0.001)
}

test "the tilt and the sway settle on the ship's thrust" {
  ship = Ship().after_week(true).after_week(true)
  var motion = Motion {}
  for _ in 0..80 { motion.follow(ship, 1.0, longest_step, false) }
  expect motion.tilt.is_near(4.0, 0.01) and motion.sway.is_near(4.0, 0.01)
}
