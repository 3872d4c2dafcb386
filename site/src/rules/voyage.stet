// One whole game: the ship, and the village inside it, a week at a time.
import ./calendar { harvest_in, year_of }
import ./people { Couple, couples_from, founding_couples, is_well_planned }
import ./ship { Ship }
import ./spills { Entry, Hazard, is_mopping, strain, upsets_kitchen }
import ./village { Village }

pub type Voyage {
  pub readonly ship: Ship,
  pub readonly village: Village,
  pub readonly couples: List<Couple>,
  // Whether the button was held, for each week that has passed.
  pub readonly presses: List<Bool>,
  pub readonly entries: List<Entry>,
}
  // The village misses no week of the voyage.
  claim @village.tilts.size == @ship.week and @presses.size == @ship.week
  // Every wedding that's over has brought one house, as it ended, and there are no other houses.
  claim is_well_planned(@couples) and founding_couples <= @village.houses.size <= @couples.size
  claim every index, couple in @couples {
    (couple.wedding.end <= @ship.week) == (index < @village.houses.size)
  }
  claim every index, house in @village.houses {
    house.couple == @couples[index] and house.built == max(house.couple.wedding.end, 0)
  }
  // No method moves a wedding, or straightens, moves or pulls down a house.
  claim every method {
    @couples == old @couples
      and every index, house in old @village.houses { @village.houses.get(index) == house }
  }

pub fn Voyage.new(seed: Int) -> Voyage {
  claim result.ship == Ship()

  couples = couples_from(seed)
  var village = Village()
  for index, couple in couples {
    invariant village.tilts.is_empty() and village.houses.size == min(index, founding_couples)
    invariant every at, house in village.houses { house.couple == couples[at] and house.built == 0 }

    if couple.wedding.end <= 0 { village.build_for(couple) }
  }

  Voyage { ship: Ship(), village, couples, presses: [], entries: [] }
}

pub fn Voyage.pass_week(edit self, is_held: Bool) {
  require @ship.is_under_way()

  // The real ship moves just as the forecast's does, and the village feels its thrust.
  claim @ship == (old @ship).after_week(is_held)
  claim @village.tilts == old @village.tilts + [@ship.thrust]
  claim @presses == old @presses + [is_held]

  week = @ship.week
  ship = @ship.after_week(is_held)
  @entries.append(@spills_in(week, ship.thrust))
  @ship = ship
  @presses.push(is_held)
  @village.live_through(@ship.thrust)
  if week + 1 == harvest_in(year_of(week)).end and not is_mopping(@entries, :apples, week) {
    @entries.push(Entry { week, event: :harvest_saved })
  }

  if @couples.first_where(couple => couple.wedding.end == week + 1) is some(newlyweds) {
    @entries.push(Entry { week, event: :house_built(@village.houses.size) })
    @village.build_for(newlyweds)
  }
}

pub fn Voyage.marrying_in(self, week: Int) -> read Couple? {
  @couples.first_where(couple => couple.wedding.has(week))
}

pub fn Voyage.spill_count(self) -> Int { @entries.count(entry => entry.hazard() is not none) }

pub fn Voyage.spills_of(self, hazard: Hazard) -> Int {
  @entries.count(entry => entry.hazard() == hazard)
}

fn Voyage.spills_in(self, week: Int, tilt: Int) -> List<Entry> {
  Hazard.all.filter_map(hazard => {
    names = try @upset_by(hazard, week, tilt)
    if is_mopping(@entries, hazard, week) { return none }
    some(Entry { week, event: :spill(hazard, tilt, names) })
  })
}

// The couple who suffer this kind of spill at this tilt, or none if the tilt is safe.
fn Voyage.upset_by(self, hazard: Hazard, week: Int, tilt: Int) -> Text? {
  if hazard != :kitchen and tilt <= hazard.limit { return none }

  tops = @village.top_houses()
  match hazard {
    :cake => @marrying_in(week)?.names()
    :apples if not harvest_in(year_of(week)).has(week) => none
    // The younger households take turns to look after the orchard and the pond.
    :apples | :pond => tops[(year_of(week) + Int(hazard)) % tops.size].couple.names()
    :kitchen => {
      worst = try tops.max_by(house => strain(house, tilt))
      if upsets_kitchen(worst, tilt) { worst.couple.names() } else { none }
    }
  }
}
