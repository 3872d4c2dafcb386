import ./pilots { played }
import ./village { couple_born }

test "a house's line gives its builder, their age and its lean" {
  house = House { couple: couple_born(-1000), built: 105, lean: 84 }
  [line] = lines_of([Entry { week: 104, event: :house_built(0) }], [house]) else panic("no line")
  expect line.heading == "Spring, Year 3"
  expect line.story == "Ada, 21, married Bram and built at 8.4°. They swear it's straight."
}

test "every spill and every new house is told once" {
  voyage = played(1, 5200, _ => true)
  lines = lines_of(voyage.entries, voyage.village.houses)
  expect lines.count(line => line.hazard is none) == 50
  for hazard in Hazard.all {
    expect lines.count(line => line.hazard == hazard) == voyage.spills_of(hazard)
  }
}
