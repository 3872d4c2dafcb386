test "coasting from the start is forecast to fly past at full speed" {
  end = arrival(Ship(), Plan.coast())
  expect end.fate() == :flyby and end.week == 1950 and end.speed == 40_000
}

test "with no history, the same pace is coasting" {
  expect arrival(Ship(), Plan.same_pace([])) == arrival(Ship(), Plan.coast())
}

test "the same pace repeats the last four years, season for season" {
  // After a year of nothing but burning, the button is held for the first ten weeks of each year.
  plan = Plan.same_pace(List.filled_by(5 * 52 + 7, week => week < 52 or week % 52 < 10))
  for week in 5 * 52 + 7..20 * 52 { expect plan.holds_in(week) == (week % 52 < 10) }
}

test "a ship that follows a plan ends as it was forecast to" (presses: List<Bool>) {
  var ship = Ship()
  for week in 0..lamp_weeks {
    ship = ship.after_week(presses.size > 0 and presses[week % presses.size])
  }

  expect arrival(Ship(), Plan { start: 0, presses }) == ship
}

test "a course has a mark for each new year" {
  weeks = course(Ship(), Plan.coast()).map(ship => ship.week)
  expect weeks == List.filled_by(38, year => year * 52) + [1950]
}
