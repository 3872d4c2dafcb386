import ./pilots { careful_pilot, outcome, played }

test "a voyage with no spills earns the best name" {
  expect verdict(played(1, 5200, careful_pilot), :orbit).ends_with("the Steady Hand.")
}

test "a pilot who tapped the tank dry is told why" {
  voyage = played(1, 5200, it => it.ship.week % 6 == 0)
  expect voyage.ship.fate() == :flyby and verdict(voyage, :flyby).starts_with("Lighting the engine")
}

test "so is one who left too little to light the engine again" {
  voyage = played(1, 5200, it => it.ship.week < 1800 and it.ship.week % 6 == 0)
  expect voyage.ship.spare_fuel() == 0
    and verdict(voyage, :flyby).starts_with("Lighting the engine")
}

test "a voyage that slowed too soon ends with the lamp, and names its steepest house" {
  voyage = played(1, 5200, _ => true)
  expect headline(voyage.ship, :dark) == "The lamp went out in Year 100"

  steepest = voyage.village.houses.sorted_by(house => -house.lean)[0]
  lean = (F64(steepest.lean) / 10.0).to_fixed(1)
  expect skyline_summary(voyage)
    == "Of 55 houses, {steepest.couple.builder.name}'s leans most, at {lean}°."
}

test "a postcard's small print counts the houses and the spills" {
  expect small_print(played(1, 5200, _ => false))
    .ends_with("houses stand straight. We had 0 spills.")
  expect small_print(played(1, 11, _ => true)) == "All 5 houses stand straight. We had 1 spill."
  expect small_print(played(1, 52, _ => true)) == "All 5 houses stand straight. We had 4 spills."
}

// `plan` gives weeks held and weeks off in turn, and repeats every year.
fn flown_by(plan: [Int]) -> Voyage {
  var year = List<Bool>()
  for index, weeks in plan { year.grow_by(weeks, index % 2 == 0) }
  played(4021, 5200, it => year[it.ship.week % 52])
}

test "45 spills earn one name, and 47 the next" {
  wobbly = flown_by([10, 1, 3, 1, 3, 1, 3, 1, 3, 12, 10, 4])
  expect outcome(wobbly) is ("Home at last, in Year 72", 2_470, 45, _)
  expect verdict(wobbly, :orbit) == "The village will remember you as Old Wobble."

  rough = flown_by([10, 2, 6, 2, 6, 12, 10, 4])
  expect outcome(rough) is ("Home at last, in Year 68", 2_440, 47, _)
  expect verdict(rough, :orbit) == "The village will remember you as the Terror of Teapots."
}
