import ./calendar { Span }
import ./people { Person }

pub fn couple_born(born: Int) -> Couple {
  Couple {
    builder: Person { name: "Ada", born, dies: 4000 },
    partner: Person { name: "Bram", born: -999, dies: 4000 },
    wedding: Span { start: 100, end: 105 },
  }
}

expect average_since([30, 10, 20, 0], 1) == 100
expect average_since([10, 10, 0], 0) == 67
expect average_since([], -500) == 0
expect degrees_text(67) == "6.7°"

test "the level years before the voyage count toward a builder's average" {
  expect average_since([30, 30], -4) == 100
}

test "builders of different ages build differently, and their houses keep their angles" {
  var village = Village()
  for week in 0..40 {
    village.live_through(if week < 30 { 0 } else { 20 })
  }

  village.build_for(couple_born(0))
  village.build_for(couple_born(20))
  expect village.houses.map(house => house.lean) == [50, 100]

  for _ in 0..40 { village.live_through(30) }
  village.build_for(couple_born(40))
  expect village.houses.map(house => house.lean) == [50, 100, 300]
}
