// One whole game: the ship, and the village inside it, a week at a time.
import ./calendar { harvest_in, year_of }
import ./people { Couple, couples_from, founding_couples, is_well_planned }
import ./ship { Ship, Thrust, after_presses }
import ./spill_rules {
  are_spaced, are_true, is_harvest_saved, is_spill_of, is_too_steep, is_victim, miss_none,
  spilled_lately, was_on_top,
}
import ./spills { Entry, Hazard, is_mopping, strain, upsets_kitchen }
import ./village { Village, gentle_tilts_build_gently }
import ./village_number { VillageNumber }

pub type Voyage {
  pub readonly number: VillageNumber,
  pub readonly ship: Ship,
  pub readonly village: Village,
  pub readonly couples: List<Couple>,
  // Whether the button was held, for each week that has passed.
  pub readonly presses: List<Bool>,
  pub readonly entries: List<Entry>,
}
  // The village misses no week of the voyage.
  claim @village.tilts.size == @ship.week and @presses.size == @ship.week
  // The ship, with its fuel, is just what the player's presses have made it.
  claim @ship == after_presses(Ship(warm_from: @ship.warm_from), @presses)
  // Every wedding that's over has brought one house, as it ended, and there are no other houses.
  claim is_well_planned(@couples) and founding_couples <= @village.houses.size <= @couples.size
  claim every index, couple in @couples {
    (couple.wedding.end <= @ship.week) == (index < @village.houses.size)
  }
  claim every index, house in @village.houses {
    house.couple == @couples[index] and house.built == max(house.couple.wedding.end, 0)
  }
  // Between them, these three leave just one possible record of spills.
  claim are_true(@entries, @village.tilts, @couples, @village.houses)
  claim miss_none(@entries, @village.tilts, @couples, @village.houses)
  claim are_spaced(@entries)
  // No method takes back a press or gives back fuel.
  claim every method {
    @presses.starts_with(old @presses) and @ship.fuel <= old @ship.fuel
  }
  // No method undoes a spill.
  claim every method { @entries.starts_with(old @entries) }
  // No method moves a wedding, or straightens, moves or pulls down a house.
  claim every method {
    @number == old @number
      and @couples == old @couples
      and every index, house in old @village.houses { @village.houses.get(index) == house }
  }

pub fn Voyage.new(number: VillageNumber, warm_from: Int = 0) -> Voyage {
  claim result.ship == Ship(warm_from: warm_from) and result.entries.is_empty()
  claim result.number == number and result.couples == couples_from(number)

  couples = couples_from(number)
  var village = Village()
  for index, couple in couples {
    invariant village.tilts.is_empty() and village.houses.size == min(index, founding_couples)

    if couple.wedding.end <= 0 { village.build_for(couple) }
  }

  Voyage { number, ship: Ship(warm_from: warm_from), village, couples, presses: [], entries: [] }
}

pub fn Voyage.pass_week(edit self, is_held: Bool) {
  require @ship.is_under_way()
  claim never panics
  claim terminates

  // The real ship moves just as the forecast's does, and the village feels its thrust.
  claim @ship == (old @ship).after_week(is_held)
  claim @village.tilts == old @village.tilts + [@ship.thrust]
  claim @presses == old @presses + [is_held]

  week = @ship.week

  // Only the first couple without a house can be the ones whose wedding ends this week.
  prove every index, couple in @couples {
    if couple.wedding.end == week + 1 { index == @village.houses.size }
  }

  ship = @ship.after_week(is_held)
  @entries.append(@spills_in(week, ship.thrust))
  @ship = ship
  @presses.push(is_held)
  prove @ship == after_presses(Ship(warm_from: @ship.warm_from), @presses)
  @village.live_through(@ship.thrust)
  if @couples.first_where(couple => couple.wedding.end == week + 1) is some(newlyweds) {
    @entries.push(Entry { week, event: :house_built(@village.houses.size) })
    @village.build_for(newlyweds)
  }

  if @has_just_saved_harvest() { @entries.push(Entry { week, event: :harvest_saved }) }
}

// Flies these weeks, or as many of them as come before the end.
pub fn Voyage.fly_on(edit self, presses: [Bool]) {
  claim self == after_weeks(old self, presses)
  claim @ship.warm_from == old @ship.warm_from

  for week, is_held in presses {
    invariant self == after_weeks(old self, presses[..week])
    invariant @ship.warm_from == old @ship.warm_from

    if @ship.is_under_way() { @pass_week(is_held) }
  }
}

// The voyage after the clock has passed these weeks, one after another.
pub spec fn after_weeks(voyage: Voyage, presses: [Bool]) -> Voyage? {
  is_held = presses.last() else return voyage
  week_later(try after_weeks(voyage, presses[..presses.size - 1]), is_held)
}

// This is only for proofs, where a spec function can't call a method that edits. To a proof, it's
// none if memory runs out.
pub fn week_later(voyage: Voyage, is_held: Bool) -> Voyage? {
  var later = voyage
  if later.ship.is_under_way() { later.pass_week(is_held) }
  later
}

pub fn Voyage.undoes_nothing_of(self, earlier: Voyage) -> Bool {
  @presses.starts_with(earlier.presses)
    and @ship.fuel <= earlier.ship.fuel
    and @entries.starts_with(earlier.entries)
    and @village.houses.starts_with(earlier.village.houses)
}

fn Voyage.has_just_saved_harvest(self) -> Bool {
  claim result == is_harvest_saved(@ship.week - 1, @village.tilts)

  week = @ship.latest_week()
  week + 1 == harvest_in(year_of(week)).end and not is_mopping(@entries, :apples, week)
}

pub fn Voyage.marrying_in(self, week: Int) -> read Couple? {
  @couples.first_where(couple => couple.wedding.has(week))
}

// A pilot who never tilts the village by over 4° is blamed for nothing.
pub proof fn gentle_voyage_spills_nothing(voyage: Voyage) {
  require every tilt in voyage.village.tilts { tilt <= 4 }
  claim voyage.spill_count() == 0

  gentle_tilts_build_gently(voyage.village)
}

// Mopping up last year's apples never lets a pilot get away with spoiling this year's.
pub proof fn spoiled_harvest_is_counted(voyage: Voyage, week: Size) {
  require 30 <= week % 52 < 38
  require week < voyage.ship.week and voyage.village.tilts[week] > 6
  claim any entry in voyage.entries { is_spill_of(entry, :apples) and entry.week / 52 == week / 52 }
}

// The player's score.
pub fn Voyage.spill_count(self) -> Int {
  claim result == @entries.count(entry => entry.event is :spill(_, _, _))
  claim result == @spills_of(:cake) + @spills_of(:apples) + @spills_of(:kitchen) + @spills_of(:pond)

  @entries.count(entry => entry.hazard() is not none)
}

pub fn Voyage.spills_of(self, hazard: Hazard) -> Int {
  claim result == @entries.count(entry => is_spill_of(entry, hazard))

  @entries.count(entry => entry.hazard() == hazard)
}

fn Voyage.spills_in(self, week: Size, tilt: Thrust) -> List<Entry> {
  proved require week == @ship.week
  claim every entry in result {
    entry.week == week
      and entry.event is :spill(hazard, steepness, names)
      and is_victim(names, hazard, week, tilt, @couples, @village.houses)
      and steepness == tilt
      and is_too_steep(hazard, week, tilt, @couples, @village.houses)
      and not spilled_lately(@entries, hazard, week)
  }

  claim every hazard: Hazard {
    if is_too_steep(hazard, week, tilt, @couples, @village.houses) {
      spilled_lately(@entries, hazard, week) or spilled_lately(result, hazard, week)
    }
  }

  claim are_spaced(result)

  Hazard.all.filter_map(hazard => {
    names = try @upset_by(hazard, week, tilt)
    if is_mopping(@entries, hazard, week) { return none }
    some(Entry { week, event: :spill(hazard, tilt, names) })
  })
}

// The couple who suffer this kind of spill at this tilt, or none if the tilt is safe.
fn Voyage.upset_by(self, hazard: Hazard, week: Size, tilt: Thrust) -> Text? {
  proved require week == @ship.week
  claim (result is not none) == is_too_steep(hazard, week, tilt, @couples, @village.houses)
  claim if result is some(names) {
    is_victim(names, hazard, week, tilt, @couples, @village.houses)
  }

  if hazard != :kitchen and tilt <= hazard.limit { return none }

  tops = @village.top_houses()
  prove every index in 0..@village.houses.size {
    was_on_top(@village.houses, index, week) == @village.is_on_top(index)
  }

  match hazard {
    :cake => @marrying_in(week)?.names()
    :apples if not harvest_in(year_of(week)).has(week) => none
    // The younger households take turns to look after the orchard and the pond.
    :apples | :pond => tops[(year_of(week) + Int(hazard)) % tops.size].couple.names()
    :kitchen => {
      worst = try tops.max_by(house => strain(house, tilt))
      if upsets_kitchen(worst, tilt) { worst.couple.names() } else { none }
    }
  }
}
