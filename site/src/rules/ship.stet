// The ship's motion and its fuel. Everything is a whole number, and `after_week` is the only way
// that any of it changes.
import ./calendar { weeks_per_year }

// Speeds are in meters a second. One unit of distance is what 1 m/s covers in a week.
pub const cruise_speed = 40_000
pub const orbit_speed = 10_000
pub const whole_distance = 78_000_000

pub const full_tank = 33_000
pub const lighting_cost = 10
pub const max_thrust = 30

// An engine is still warm after this many weeks out in a row, and cold after one more.
const warm_weeks = 4
const cold_weeks = warm_weeks + 1

// The village has no daylight but its lamp, so the voyage can't outlast that.
pub const lamp_years = 100
pub const lamp_weeks = lamp_years * weeks_per_year

// For each unit of thrust, a week burns one unit of fuel, takes 1 m/s off the speed, and tilts the
// village by one degree.
pub type Thrust = Int where 0 <= it <= max_thrust

pub type Fate = orbit | flyby | dark

pub type Ship {
  pub readonly week: Int,
  pub readonly distance: Int,
  pub readonly speed: Int,
  pub readonly fuel: Int,
  // This is the latest week's, even after the end. The page has to ask for `tilt`.
  internal readonly thrust: Thrust,
  // How many weeks in a row the engine has been out. The count stops once it's cold.
  internal readonly weeks_out: Int,
  // Every lighting before this week is paid for. It's 0, unless the voyage set out before engines
  // stayed warm.
  pub readonly warm_from: Int,
}
  claim 0 <= @week <= lamp_weeks and 0 <= @distance <= whole_distance
  // The ship never stops or turns back, and the tank is never overdrawn.
  claim orbit_speed <= @speed <= cruise_speed and 0 <= @fuel
  // No braking comes free.
  claim cruise_speed - @speed <= full_tank - @fuel
  claim 0 <= @weeks_out <= cold_weeks and (@weeks_out == 0) == (@thrust > 0)

pub fn Ship.new(warm_from: Int = 0) -> Ship {
  claim never panics
  claim result.week == 0 and result.speed == 40_000 and result.thrust == 0
  claim result.fuel - (result.speed - 10_000) == 3_000
  claim result.is_cold() and result.warm_from == warm_from

  Ship {
    week: 0,
    distance: whole_distance,
    speed: cruise_speed,
    fuel: full_tank,
    thrust: 0,
    weeks_out: cold_weeks,
    warm_from,
  }
}

// How the voyage ended, or none while it goes on.
pub fn Ship.fate(self) -> Fate? {
  claim (result == :orbit) == (@distance == 0 and @speed == 10_000)
  claim (result == :flyby) == (@distance == 0 and @speed > 10_000)
  claim (result == :dark) == (@distance > 0 and @week == 100 * 52)

  if @distance == 0 {
    return if @is_slow_enough() { :orbit } else { :flyby }
  }

  if @week == lamp_weeks { :dark } else { none }
}

pub fn Ship.is_under_way(self) -> Bool {
  claim result == (@distance > 0 and @week < 100 * 52)

  @fate() is none
}

// Whether there's anything to lose by starting over.
pub fn Ship.is_in_mid_flight(self) -> Bool { @week > 0 and @is_under_way() }

// The week that was flown last, which is the one that the page shows.
pub fn Ship.latest_week(self) -> Int { max(@week - 1, 0) }

// How far the village leans now, in degrees, which is also how hard the engine is firing.
pub fn Ship.tilt(self) -> Thrust {
  // No engine burns on after the voyage, with nobody at the button and no fuel spent.
  claim if @fate() is not none { result == 0 }
  claim if @fate() is none { result == @thrust }

  if @is_under_way() { @thrust } else { 0 }
}

// Whether the engine is out, but can still be lit for nothing.
pub fn Ship.is_warm(self) -> Bool {
  claim result == (@fate() is none and 1 <= @weeks_out <= 4 and @week >= @warm_from)

  @thrust == 0 and @weeks_out <= warm_weeks and @week >= @warm_from and @is_under_way()
}

pub fn Ship.is_cold(self) -> Bool { @thrust == 0 and not @is_warm() }

// This is only true partway through flying a full-price voyage again, which the page never shows.
pub fn Ship.has_full_price_weeks_left(self) -> Bool { @is_under_way() and @week < @warm_from }

pub fn Ship.is_slow_enough(self) -> Bool { @speed == orbit_speed }

// Whether holding the button would do anything.
pub fn Ship.can_burn(self) -> Bool {
  // The years race by once this is false, so it mustn't be while there's braking that could be
  // done.
  claim result
    == (@is_under_way() and @speed > 10_000 and @fuel > (if @is_cold() { 10 } else { 0 }))

  @is_under_way() and @next_thrust(true) > 0
}

// The fuel that the rest of the braking won't need. It's negative once too much has been wasted.
pub fn Ship.spare_fuel(self) -> Int { @fuel - (@speed - orbit_speed) }

// Whether the tank can't pay for the rest of the braking, which a cold engine has to be lit for.
pub fn Ship.is_short_of_fuel(self) -> Bool {
  spec braking = @speed - 10_000
  claim result == (braking > 0 and @fuel < braking + (if @is_cold() { 10 } else { 0 }))

  not @is_slow_enough() and @spare_fuel() < @cost_to_light()
}

// The ship one week later, given whether the button is held for that week.
pub fn Ship.after_week(self, is_held: Bool) -> Ship {
  claim never panics
  claim terminates

  // Fuel never returns, and what's spent is the thrust, plus the cost of lighting a cold engine.
  claim result.fuel <= @fuel
  claim @fuel - result.fuel
    == if not @is_under_way() or result.thrust == 0 {
      0
    } else {
      result.thrust + (if @is_cold() { 10 } else { 0 })
    }

  // An engine that's out, warm or cold, never lights by itself. One that has fuel and work to do
  // obeys the button.
  claim if not is_held and @thrust == 0 { result.fuel == @fuel and result.speed == @speed }
  claim if is_held and @is_under_way() and @fuel > lighting_cost and @speed > orbit_speed {
    result.thrust > 0
  }

  // The first week's thrust is the same, warm or cold. A warm engine needs no fuel but that.
  claim if is_held
      and @is_under_way()
      and @thrust == 0
      and @fuel >= (if @is_warm() { 2 } else { 12 }) {
    result.thrust == min(2, @speed - 10_000)
  }

  claim result.warm_from == @warm_from

  // Letting go always lets the tilt die away.
  claim if not is_held and @is_under_way() { result.thrust <= max(@thrust - 3, 0) }

  claim if @is_under_way() {
    result.week == @week + 1
      and result.speed == @speed - result.thrust
      and result.distance == max(@distance - result.speed, 0)
  } else {
    result == self
  }

  if not @is_under_way() { return self }
  thrust = @next_thrust(is_held)
  speed = @speed - thrust
  fuel = if thrust == 0 { @fuel } else { @fuel - thrust - @cost_to_light() }
  weeks_out = if thrust > 0 { 0 } else { min(@weeks_out + 1, cold_weeks) }
  distance = max(@distance - speed, 0)
  Ship { ..self, week: @week + 1, distance, speed, fuel, thrust, weeks_out }
}

// The ship after the button has been held or left alone for one week after another.
pub spec fn after_presses(ship: Ship, presses: [Bool]) -> Ship {
  is_held = presses.last() else return ship
  after_presses(ship, presses[..presses.size - 1]).after_week(is_held)
}

// The count agrees with the weeks that were flown. An engine that's out is warm just when it fired
// in the week before one, two, three or four level ones, so it's cold until it has first been lit.
pub proof fn stays_warm_for_a_month(warm_from: Int, presses: [Bool]) {
  spec start = Ship(warm_from: warm_from)
  spec ship = after_presses(start, presses)
  claim if ship.is_under_way() and ship.week >= warm_from {
    ship.is_warm() == (ship.tilt() == 0 and any ago in 1..=4 { fired(start, presses, ago) })
  }

  counts_weeks_out(start, presses)
}

// Whether there was thrust in the week that came this many before the latest.
spec fn fired(start: Ship, presses: [Bool], ago: Size) -> Bool {
  ago < presses.size and after_presses(start, presses[..presses.size - ago]).thrust > 0
}

proof fn counts_weeks_out(start: Ship, presses: [Bool]) {
  require start.weeks_out == cold_weeks

  spec ship = after_presses(start, presses)
  claim ship.warm_from == start.warm_from
  claim if ship.is_under_way() {
    (ship.weeks_out == cold_weeks or fired(start, presses, ship.weeks_out))
      and every ago in 0..ship.weeks_out { not fired(start, presses, ago) }
  }

  if presses.size > 0 { counts_weeks_out(start, presses[..presses.size - 1]) }
}

fn Ship.cost_to_light(self) -> Int {
  if @is_cold() { lighting_cost } else { 0 }
}

// The engine gives no more than the tank holds, and cuts out once the ship is slow enough.
fn Ship.next_thrust(self, is_held: Bool) -> Thrust {
  most = min(@fuel - @cost_to_light(), @speed - orbit_speed)
  min(@thrust + thrust_change(is_held, @thrust), most).clamp(0, max_thrust)
}

// The engine catches quickly and then builds slowly, which leaves time to let go before a spill.
table thrust_change(is_held: Bool, thrust: Thrust) -> Int {
  false | _      => -3
  true  | 0..=11 => 2
  true  | _      => 1
}

// This rounds up, so that a ship which is still too fast never reads as slow enough.
pub fn speed_text(speed: Int) -> Text {
  tenths = speed.ceil_div(100)
  "{tenths / 10}.{tenths % 10} km/s"
}
