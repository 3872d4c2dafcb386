import ./calendar { harvest_in, year_of }

test "weddings come in order, between living adults, and never at harvest" (seed: Int) {
  couples = couples_from(seed)
  expect couples.count(couple => couple.wedding.end <= 0) == founding_couples
  expect Set.of(couples.map(couple => couple.names())).size == couples.size
  for index, couple in couples {
    wedding = couple.wedding
    harvest = harvest_in(year_of(wedding.start))
    expect wedding.end <= harvest.start or harvest.end <= wedding.start
    expect index == 0 or couples[index - 1].wedding.end + weeks_per_year <= wedding.start
    expect couple.builder.name != couple.partner.name
    for person in [couple.builder, couple.partner] {
      expect person.age(wedding.start) >= 19 and person.is_alive(wedding.end)
    }
  }
}
