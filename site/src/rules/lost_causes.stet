// The proof that a voyage which the forecast gives up on can't be saved. No way of working the
// button keeps more speed than coasting does, or loses more than a full burn.
import ./forecast { Plan, arrival, forecast_comes_true }
import ./ship { Ship, after_presses, lamp_weeks, orbit_speed }

pub spec fn is_lost(ship: Ship) -> Bool {
  ship.is_short_of_fuel()
    or arrival(ship, Plan.coast()).fate() == :dark
    or arrival(ship, Plan.full_burn()).fate() == :flyby
}

pub proof fn never_reaches_orbit(ship: Ship, presses: [Bool]) {
  require is_lost(ship) and not ship.has_full_price_weeks_left()
  claim is_lost(after_presses(ship, presses))
  claim not after_presses(ship, presses).has_full_price_weeks_left()
  claim after_presses(ship, presses).fate() != :orbit

  if presses.last() is some(is_held) {
    earlier = presses[..presses.size - 1]
    never_reaches_orbit(ship, earlier)
    stays_lost(after_presses(ship, earlier), is_held)
  }
}

pub proof fn no_plan_reaches_orbit(ship: Ship, plan: Plan) {
  require not ship.has_full_price_weeks_left()
  claim if is_lost(ship) { arrival(ship, plan).fate() != :orbit }
  decreases lamp_weeks - ship.week

  if is_lost(ship) and ship.is_under_way() {
    stays_lost(ship, plan.holds_in(ship.week))
    no_plan_reaches_orbit(ship.after_week(plan.holds_in(ship.week)), plan)
  }
}

proof fn stays_lost(ship: Ship, is_held: Bool) {
  require is_lost(ship) and not ship.has_full_price_weeks_left()
  claim is_lost(ship.after_week(is_held))

  if ship.is_under_way() and not ship.is_short_of_fuel() {
    (held, released) = (ship.after_week(true), ship.after_week(false))
    forecast_comes_true(ship, Plan.coast())
    forecast_comes_true(ship, Plan.full_burn())
    stays_behind(held, released, Plan.coast())
    stays_behind(held, released, Plan.full_burn())
  }
}

// Whether `slow` has braked at least as hard as `fast` so far, and has the fuel to go on doing so.
spec fn is_behind(slow: Ship, fast: Ship) -> Bool {
  slow.week == fast.week
    and slow.speed <= fast.speed
    and slow.distance >= fast.distance
    and (slow.is_slow_enough() or slow.thrust >= fast.thrust)
    and slow.spare_fuel() >= 0
}

// If both ships follow one plan, the slower gets there no sooner, and no faster.
proof fn stays_behind(slow: Ship, fast: Ship, plan: Plan) {
  require is_behind(slow, fast)
  require plan == Plan.coast() or (plan == Plan.full_burn() and not slow.is_short_of_fuel())
  claim if arrival(fast, plan).fate() == :dark { arrival(slow, plan).fate() == :dark }
  claim if arrival(slow, plan).fate() == :flyby { arrival(fast, plan).fate() == :flyby }
  decreases lamp_weeks - slow.week

  if fast.is_under_way() {
    is_held = plan.holds_in(fast.week)
    stays_behind(slow.after_week(is_held), fast.after_week(is_held), plan)
  }
}
