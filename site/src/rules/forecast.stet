// The arrival forecast. It has no formula of its own: it flies a copy of the ship to the end.
import ./calendar { weeks_per_year }
import ./ship { Ship, lamp_weeks }

// A player's pace is judged from this many of the latest weeks.
const pace_weeks = 4 * weeks_per_year

// What the button will do: `presses` begins in week `start`, and repeats for ever.
pub data Plan { start: Size, presses: List<Bool> }

pub fn Plan.holds_in(self, week: Int) -> Bool {
  not @presses.is_empty() and @presses[(week - @start).floor_mod(@presses.size)]
}

pub fn Plan.coast() -> Plan { Plan { start: 0, presses: [false] } }

pub fn Plan.full_burn() -> Plan { Plan { start: 0, presses: [true] } }

// Goes on as the player has lately, given what the button did in every week so far.
pub fn Plan.same_pace(history: [Bool]) -> Plan {
  start = max(history.size - pace_weeks, 0)
  Plan { start, presses: history[start..] }
}

// The ship as it will be when its voyage ends, if the plan is followed.
pub fn arrival(ship: Ship, plan: Plan) -> Ship {
  claim terminates
  claim not result.is_under_way()
  claim result == flown_to_the_end(ship, plan)

  var ahead = ship
  while ahead.is_under_way() {
    invariant flown_to_the_end(ahead, plan) == flown_to_the_end(ship, plan)
    decreases lamp_weeks - ahead.week

    ahead = ahead.after_week(plan.holds_in(ahead.week))
  }

  ahead
}

spec fn flown_to_the_end(ship: Ship, plan: Plan) -> Ship {
  decreases lamp_weeks - ship.week

  if not ship.is_under_way() { return ship }
  flown_to_the_end(ship.after_week(plan.holds_in(ship.week)), plan)
}

// A forecast never changes while its plan is followed, and in the end it's the ship itself.
pub proof fn forecast_comes_true(ship: Ship, plan: Plan) {
  claim arrival(ship.after_week(plan.holds_in(ship.week)), plan) == arrival(ship, plan)
  claim if not ship.is_under_way() { arrival(ship, plan) == ship }

  next = ship.after_week(plan.holds_in(ship.week))
  prove flown_to_the_end(ship, plan) == flown_to_the_end(next, plan)
}

// The ship now, at each new year, and on arrival, for drawing its course.
pub fn course(ship: Ship, plan: Plan) -> List<Ship> {
  claim result.first() == ship and result.last() == arrival(ship, plan)

  var ahead = ship, marks: List<Ship> = [ship]
  while ahead.is_under_way() {
    invariant flown_to_the_end(ahead, plan) == flown_to_the_end(ship, plan)

    ahead = ahead.after_week(plan.holds_in(ahead.week))
    if ahead.is_under_way() and ahead.week % weeks_per_year == 0 { marks.push(ahead) }
  }

  marks.push(ahead)
  marks
}
