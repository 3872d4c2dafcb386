import ./pilots { careful_pilot, flown_steadily, is_held_with_taps, outcome, played }
import ./spills { kitchen_range }

test "the founders' houses stand straight" (number: VillageNumber) {
  expect Voyage(number).village.houses.map(house => house.lean) == [0, 0, 0, 0, 0]
}

test "each wedding ends with one new house" {
  voyage = played(each(1, 2, 3), 5200, _ => true)
  expect voyage.village.houses.map(house => house.couple) == voyage.couples
  for house in voyage.village.houses[5..] { expect house.built == house.couple.wedding.end }
}

test "under an unbroken burn, a house leans by the share of its builder's life spent in it" {
  houses = played(each(1, 2, 3), 990, _ => true).village.houses[5..]
  expect houses.size == 9
  for house in houses {
    // The first 24 weeks add up to 429 degrees, and each later one to 30.
    average = F64(429 + 30 * (house.built - 24)) / F64(house.built - house.couple.builder.born)
    expect F64(house.lean) == (average * 10.0).round()
  }
}

fn spills(voyage: Voyage) -> List<(Int, Hazard)> {
  voyage.entries.filter_map(entry => some((entry.week, try entry.hazard())))
}

test "a village that's never tilted saves every harvest and spills nothing" {
  voyage = played(1, 5200, _ => false)
  expect voyage.spill_count() == 0
  expect voyage.entries.count(entry => entry.event == :harvest_saved) == 37
}

// The tilt is 17° in week 10 and 25° in week 18, and the harvest starts in week 30.
test "an unbroken burn spills each thing as it passes its limit, and again once it's mopped up" {
  voyage = played(1, 52, _ => true)
  expect spills(voyage) == [(10, :kitchen), (18, :pond), (30, :apples), (50, :kitchen)]
  expect voyage.entries.size == 4
}

test "a harvest survives 6°, but not 8°" {
  expect played(1, 52, it => 30 <= it.ship.week < 33).entries
    == [Entry { week: 37, event: :harvest_saved }]
  expect spills(played(1, 52, it => 30 <= it.ship.week < 34)) == [(33, :apples)]
}

test "a cake survives 4°, but not 6°, and the house is built either way" {
  wedding = Voyage(1).couples[5].wedding
  gentle = played(1, wedding.end, it => wedding.start <= it.ship.week < wedding.start + 2)
  rough = played(1, wedding.end, it => wedding.start <= it.ship.week)
  expect spills(gentle) == [] and spills(rough) == [(wedding.start + 2, :cake)]
  expect gentle.village.houses.size == 6 and rough.village.houses.size == 6
}

test "a village that grew up under thrust spills when the engine stops" {
  var voyage = Voyage(1), village = Village()
  for _ in 0..3000 { village.live_through(30) }
  village.build_for(voyage.couples[30])
  expect kitchen_range(village.top_houses()) == (14, 46)
  expect upsets_kitchen(village.houses[0], 13) and not upsets_kitchen(village.houses[0], 14)
}

test "only the top house of each stack counts" {
  village = played(1, 520, _ => false).village
  expect village.houses.size == 10
  expect village.top_houses() == [0, 2, 3, 6, 7, 8, 9].map(index => village.houses[index])
}

test "a careful pilot can reach orbit without a single spill" {
  voyage = played(each(1, 2, 3), 5200, careful_pilot)
  expect voyage.ship.fate() == :orbit and voyage.spill_count() == 0
}

// Kept voyages and links rely on this, so a change to how people are drawn has to keep it.
test "a number always gives the same people and weddings" {
  voyage = flown_steadily(4021)
  expect voyage.couples[founding_couples].names() == "Milo and Suki"
  expect (voyage.ship.fuel, voyage.spill_count(), voyage.village.houses.size) == (2_510, 120, 43)
  expect flown_steadily(7).spill_count() == 120 and Voyage(7).couples != voyage.couples
}

test "a pilot who taps through every autumn gets home, having lit a cold engine just once" {
  expect outcome(played(4021, 5200, it => is_held_with_taps(it.ship.week)))
    == ("Home at last, in Year 74", 2_990, 176, 41)
}

test "a warm engine saves fuel, and changes nothing else about a steady plan or an unbroken burn" {
  expect outcome(flown_steadily(4021)) == ("Home at last, in Year 78", 2_510, 120, 43)
  expect outcome(played(4021, 5200, _ => true)) == ("The lamp went out in Year 100", 2_990, 119, 55)
}
