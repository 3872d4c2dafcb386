// One whole game: the ship, and the village inside it, a week at a time.
import ./people { Couple, couples_from }
import ./ship { Ship }
import ./village { Village }

pub type Voyage {
  pub readonly ship: Ship,
  pub readonly village: Village,
  pub readonly couples: List<Couple>,
  // Whether the button was held, for each week that has passed.
  pub readonly presses: List<Bool>,
}
  // The village misses no week of the voyage.
  claim @village.tilts.size == @ship.week and @presses.size == @ship.week

pub fn Voyage.new(seed: Int) -> Voyage {
  claim result.ship == Ship()

  couples = couples_from(seed)
  var village = Village()
  for couple in couples {
    if couple.wedding.end <= 0 { village.build_for(couple) }
  }

  Voyage { ship: Ship(), village, couples, presses: [] }
}

pub fn Voyage.pass_week(edit self, is_held: Bool) {
  require @ship.is_under_way()

  // The real ship moves just as the forecast's does, and the village feels its thrust.
  claim @ship == (old @ship).after_week(is_held)
  claim @village.tilts == old @village.tilts + [@ship.thrust]
  claim @presses == old @presses + [is_held]

  // No house is ever straightened, moved or pulled down.
  claim every index, house in old @village.houses { @village.houses.get(index) == house }

  @ship = @ship.after_week(is_held)
  @presses.push(is_held)
  @village.live_through(@ship.thrust)

  week = @ship.week
  if @couples.first_where(couple => couple.wedding.end == week) is some(newlyweds) {
    @village.build_for(newlyweds)
  }
}

// The couple whose wedding is going on now.
pub fn Voyage.marrying(self) -> read Couple? {
  @couples.first_where(couple => couple.wedding.has(@ship.week))
}
