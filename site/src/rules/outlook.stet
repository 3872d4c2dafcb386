// What the forecasts mean for the player.
import ./forecast { Plan, arrival }
import ./lost_causes { is_lost, never_reaches_orbit, no_plan_reaches_orbit }
import ./ship { Ship, after_presses, lighting_cost }

pub table Outlook | is_good: Bool | advice: Str {
  on_course       | true          | "On course. Keep this up."
  coasting_in     | true          | "Slow enough. Now we coast."
  brake_more      | false         | "Too fast. Burn more."
  ease_off        | false         | "Slowing too soon. Rest the engine."
  keep_lit        | false         | "Ease off, but keep the engine lit."
  wasteful        | false         | "Wasting fuel. Make longer burns."
  short_of_fuel   | false         | "Too little fuel is left to stop."
  too_late        | false         | "Too late, even at a full burn."
  too_slow        | false         | "We slowed too soon to get there."
}

claim every kind: Outlook { kind.is_good == (kind is :on_course | :coasting_in) }

pub fn outlook(ship: Ship, pace: Plan) -> Outlook {
  // A ship that's lost at the full price of lighting might be saved once its engine stays warm.
  require not ship.has_full_price_weeks_left()

  // The player is never reassured falsely.
  claim if result == :on_course { arrival(ship, pace).fate() == :orbit }
  claim if result == :coasting_in {
    ship.speed == 10_000 and arrival(ship, Plan.coast()).fate() == :orbit
  }

  // The player is only told to give up when no way of working the button could reach orbit.
  spec gives_up = result is :short_of_fuel | :too_slow | :too_late
  claim every presses: List<Bool> {
    if gives_up { after_presses(ship, presses).fate() != :orbit }
  } by {
    never_reaches_orbit(ship, presses)
  }

  // Those warnings aren't held back, and each gives a true reason.
  claim gives_up == is_lost(ship)
  claim (result == :short_of_fuel) == ship.is_short_of_fuel()
  claim if result == :too_slow { arrival(ship, Plan.coast()).fate() == :dark }
  claim if result == :too_late { arrival(ship, Plan.full_burn()).fate() == :flyby }

  // The rest of the advice fits what the present pace would lead to.
  claim if arrival(ship, pace).fate() == :orbit { result.is_good }
  claim if result == :brake_more { arrival(ship, pace).fate() == :flyby }
  claim if result is :ease_off | :keep_lit { arrival(ship, pace).fate() == :dark }
  claim if result == :keep_lit { not ship.is_cold() and ship.spare_fuel() < 10 }
  claim if result == :wasteful { arrival(ship, pace).spare_fuel() < 0 }

  // A player who is told to rest the engine can do so for any time, and still afford to stop.
  claim every presses: List<Bool> {
    if result == :ease_off and not presses.has(true) {
      not after_presses(ship, presses).is_short_of_fuel()
    }
  } by {
    resting_wastes_nothing(ship, presses)
  }

  // A lost voyage is never taken for one that's on course.
  proof no_plan_reaches_orbit(ship, pace)
  coasting = arrival(ship, Plan.coast()).fate()
  if ship.is_slow_enough() and coasting == :orbit { return :coasting_in }

  end = arrival(ship, pace)
  if end.fate() == :orbit { return :on_course }
  if ship.is_short_of_fuel() { return :short_of_fuel }
  if coasting == :dark { return :too_slow }
  if arrival(ship, Plan.full_burn()).fate() == :flyby { return :too_late }
  if end.spare_fuel() < 0 { return :wasteful }
  if end.fate() == :flyby { return :brake_more }
  if ship.spare_fuel() < lighting_cost { :keep_lit } else { :ease_off }
}

proof fn resting_wastes_nothing(ship: Ship, presses: [Bool]) {
  claim if not presses.has(true) {
    after_presses(ship, presses).spare_fuel() == ship.spare_fuel()
  }

  if presses.size > 0 { resting_wastes_nothing(ship, presses[..presses.size - 1]) }
}
