// The arrival forecast. It has no formula of its own: it flies a copy of the ship to the end.
import ./calendar { weeks_per_year }
import ./ship { Ship, after_presses, lamp_weeks }
import ./voyage { Voyage }

// A player's pace is judged from this many of the latest weeks.
const pace_weeks = 4 * weeks_per_year

// What the button will do: `presses` begins in week `start`, and repeats for ever.
pub data Plan { start: Size, presses: List<Bool> }

pub fn Plan.holds_in(self, week: Size) -> Bool {
  not @presses.is_empty() and @presses[(week - @start).floor_mod(@presses.size)]
}

pub fn Plan.coast() -> Plan {
  claim every week: Size { not result.holds_in(week) }

  Plan { start: 0, presses: [false] }
}

pub fn Plan.full_burn() -> Plan {
  claim every week: Size { result.holds_in(week) }

  Plan { start: 0, presses: [true] }
}

// Goes on as the player has lately, given what the button did in every week so far.
pub fn Plan.same_pace(history: [Bool]) -> Plan {
  // It does what the player did in the last four years, or as many weeks as there have been, and
  // then repeats that.
  spec weeks = min(history.size, 4 * 52)
  claim every week in history.size - weeks..history.size { result.holds_in(week) == history[week] }
  claim every week in 0..lamp_weeks { result.holds_in(week + weeks) == result.holds_in(week) }
  claim if history.is_empty() {
    every week: Size { not result.holds_in(week) }
  }

  start = max(history.size - pace_weeks, 0)
  Plan { start, presses: history[start..] }
}

// The page works out the pace afresh each week. Once there are four years to go by, a player who
// keeps to it is given the same one again.
pub proof fn kept_pace_stays(history: [Bool], week: Size) {
  require history.size > 4 * 52
  require history.last() == Plan.same_pace(history[..history.size - 1]).holds_in(history.size - 1)
  claim Plan.same_pace(history).holds_in(week)
    == Plan.same_pace(history[..history.size - 1]).holds_in(week)
}

// The ship as it will be when its voyage ends, if the plan is followed.
pub fn arrival(ship: Ship, plan: Plan) -> Ship {
  claim never panics
  claim terminates
  claim not result.is_under_way() and result.speed <= ship.speed
  claim result == flown_to_the_end(ship, plan)

  var ahead = ship
  while ahead.is_under_way() {
    // A week of the plan doesn't change where the plan leads.
    invariant flown_to_the_end(ahead, plan) == flown_to_the_end(ship, plan)
    decreases lamp_weeks - ahead.week

    ahead = ahead.after_week(plan.holds_in(ahead.week))
  }

  ahead
}

spec fn flown_to_the_end(ship: Ship, plan: Plan) -> Ship {
  decreases lamp_weeks - ship.week

  if not ship.is_under_way() { return ship }
  flown_to_the_end(ship.after_week(plan.holds_in(ship.week)), plan)
}

// A forecast never changes while its plan is followed, and in the end it's the ship itself.
pub proof fn forecast_comes_true(ship: Ship, plan: Plan) {
  claim arrival(ship.after_week(plan.holds_in(ship.week)), plan) == arrival(ship, plan)
  claim if not ship.is_under_way() { arrival(ship, plan) == ship }
}

// The ship now, at each new year, and on arrival, for drawing its course.
pub fn course(ship: Ship, plan: Plan) -> List<Ship> {
  claim result.first() == ship and result.last() == arrival(ship, plan)
  claim every mark in result { mark == flown_until(ship, plan, mark.week) }

  var ahead = ship, marks: List<Ship> = [ship]
  while ahead.is_under_way() {
    invariant flown_to_the_end(ahead, plan) == flown_to_the_end(ship, plan)

    ahead = ahead.after_week(plan.holds_in(ahead.week))
    if ahead.is_under_way() and ahead.week % weeks_per_year == 0 { marks.push(ahead) }
  }

  marks.push(ahead)
  marks
}

spec fn flown_until(ship: Ship, plan: Plan, week: Size) -> Ship {
  if week <= ship.week { return ship }
  flown_until(ship, plan, week - 1).after_week(plan.holds_in(week - 1))
}

// The chart's dotted line, which ends where "If you let go" says.
pub fn course_if_let_go(ship: Ship) -> List<Ship> {
  claim result.first() == ship and result.last() is some(end) and not end.is_under_way()
  claim every mark in result { mark == left_alone_until(ship, mark.week) }

  // An engine that's out stays out.
  claim if ship.thrust == 0 {
    every mark in result { mark.fuel == ship.fuel and mark.speed == ship.speed }
  }

  course(ship, Plan.coast())
}

spec fn left_alone_until(ship: Ship, week: Size) -> Ship {
  if week <= ship.week { return ship }
  left_alone_until(ship, week - 1).after_week(false)
}

// The chart's solid line: the ship as it was at each new year, and as it is now.
pub fn course_flown(voyage: Voyage) -> List<Ship> {
  claim result.size == (voyage.ship.week + 51) / 52 + 1 and result.last() == voyage.ship
  claim every year in 0..result.size - 1 {
    result[year]
      == after_presses(Ship(warm_from: voyage.ship.warm_from), voyage.presses[..52 * year])
  }

  var replay = Ship(warm_from: voyage.ship.warm_from), marks = List<Ship>()
  for week, is_held in voyage.presses {
    invariant replay
      == after_presses(Ship(warm_from: voyage.ship.warm_from), voyage.presses[..week])
    invariant marks.size == (week + 51) / 52

    if week % weeks_per_year == 0 { marks.push(replay) }
    replay = replay.after_week(is_held)
  }

  marks.push(replay)
  marks
}
