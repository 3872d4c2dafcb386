// What the forecasts mean for the player.
import ./forecast { Plan, arrival }
import ./ship { Ship }

pub table Outlook | is_good: Bool | advice: Str {
  on_course       | true          | "On course. Keep this up."
  coasting_in     | true          | "Slow enough. Now we coast."
  brake_more      | false         | "Too fast. Burn more."
  ease_off        | false         | "Slowing too soon. Rest the engine."
  wasteful        | false         | "Wasting fuel. Make longer burns."
  short_of_fuel   | false         | "Too little fuel is left to stop."
  too_late        | false         | "Too late, even at a full burn."
  too_slow        | false         | "We slowed too soon to get there."
}

pub fn outlook(ship: Ship, pace: Plan) -> Outlook {
  // The player is never reassured falsely.
  claim if result == :on_course { arrival(ship, pace).fate() == :orbit }
  claim if result == :coasting_in { arrival(ship, Plan.coast()).fate() == :orbit }

  coasting = arrival(ship, Plan.coast()).fate()
  if ship.is_slow_enough() and coasting == :orbit { return :coasting_in }

  end = arrival(ship, pace)
  if end.fate() == :orbit { return :on_course }
  if ship.is_short_of_fuel() { return :short_of_fuel }
  if coasting == :dark { return :too_slow }
  if arrival(ship, Plan.full_burn()).fate() == :flyby { return :too_late }
  if end.spare_fuel() < 0 { return :wasteful }
  if end.fate() == :flyby { :brake_more } else { :ease_off }
}
