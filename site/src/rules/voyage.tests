// Plays until `last_week` or the voyage's end, with `pilot` working the button.
pub fn played(seed: Int, last_week: Int, pilot: fn(Voyage) -> Bool) -> Voyage {
  var voyage = Voyage(seed)
  while voyage.ship.is_under_way() and voyage.ship.week < last_week {
    voyage.pass_week(pilot(voyage))
  }

  voyage
}

test "the founders' houses stand straight" (seed: Int) {
  expect Voyage(seed).village.houses.map(house => house.lean) == [0, 0, 0, 0, 0]
}

test "each wedding ends with one new house" {
  voyage = played(each(1, 2, 3), 5200, _ => true)
  expect voyage.village.houses.map(house => house.couple) == voyage.couples
  for house in voyage.village.houses[5..] { expect house.built == house.couple.wedding.end }
}

test "under an unbroken burn, a house leans by the share of its builder's life spent in it" {
  houses = played(each(1, 2, 3), 990, _ => true).village.houses[5..]
  expect houses.size == 9
  for house in houses {
    // The first 24 weeks add up to 429 degrees, and each later one to 30.
    average = F64(429 + 30 * (house.built - 24)) / F64(house.built - house.couple.builder.born)
    expect F64(house.lean) == (average * 10.0).round()
  }
}
