// The tilt that the village has lived through, and the houses that it has built to suit.
import ./people { Couple }
import ./ship { Thrust, max_thrust }

// The street has seven plots, so new houses go on top of old ones. They take plots in this order,
// which keeps the stacks uneven.
const plot_order = [2, 4, 0, 6, 3, 1, 5, 3, 1, 4, 6, 2, 0, 3, 5, 1, 4, 6]
pub const plot_count = 7

// A lean is in tenths of a degree, and can be no more than the engine can tilt the village.
pub type Lean = Int where 0 <= it <= 10 * max_thrust

// `built` is a week.
pub data House { couple: Couple, built: Size, lean: Lean }

// `tilts` has the tilt of each week that has passed, in degrees.
pub type Village { pub readonly tilts: List<Thrust>, pub readonly houses: List<House> }
  // Every house stands at the average tilt of its builder's life, up to the week it was built.
  claim every house in @houses {
    house.couple.builder.born < house.built <= @tilts.size
      and is_average(house.lean, @tilts[..house.built], house.couple.builder.born)
  }

// Whether `lean` is the average tilt since `born`, to the nearest tenth of a degree. The ship was
// level before the voyage, so any weeks from then count toward the life and add nothing.
spec fn is_average(lean: Int, tilts: [Thrust], born: Int) -> Bool {
  weeks = tilts.size - born
  error = lean * weeks - 10 * tilts[max(born, 0)..].sum()
  -weeks <= 2 * error <= weeks
}

pub proof fn gentle_tilts_build_gently(village: Village) {
  require every tilt in village.tilts { tilt <= 4 }
  claim every house in village.houses { house.lean <= 40 }
}

pub fn Village.new() -> Village { Village { tilts: [], houses: [] } }

pub fn Village.live_through(edit self, tilt: Thrust) {
  claim @tilts == old @tilts + [tilt] and @houses == old @houses

  @tilts.push(tilt)
}

pub fn Village.build_for(edit self, couple: Couple) {
  require couple.builder.born < @tilts.size
  claim @tilts == old @tilts and @houses.size == old @houses.size + 1
  claim @houses[..old @houses.size] == old @houses
  claim @houses[@houses.size - 1].couple == couple
    and @houses[@houses.size - 1].built == @tilts.size

  @houses.push(House {
    couple,
    built: @tilts.size,
    lean: average_since(@tilts, couple.builder.born),
  })
}

pub fn plot_of(index: Size) -> Int { plot_order[index % plot_order.size] }

pub fn Village.is_on_top(self, index: Size) -> Bool {
  claim result == every later in index + 1..@houses.size { plot_of(later) != plot_of(index) }

  for later in index + 1..@houses.size {
    if plot_of(later) == plot_of(index) { return false }
  }

  true
}

// Only these sway enough to spill, since the others are held steady by the weight above them.
pub fn Village.top_houses(self) -> List<House> {
  claim result.is_empty() == @houses.is_empty()
  claim every index, house in @houses {
    if @is_on_top(index) { result.has(house) }
  }

  claim every top in result {
    any index, house in @houses { house == top and @is_on_top(index) }
  }

  var found = List<House>()
  for index, house in @houses {
    if @is_on_top(index) { found.push(house) }
  }

  found
}

// The average tilt of a life that began in week `born`, in tenths of a degree.
pub fn average_since(tilts: [Thrust], born: Int) -> Int {
  require born < tilts.size
  claim is_average(result, tilts, born)

  // No house leans backward, or further than the engine can tilt it.
  claim 0 <= result <= 10 * max_thrust

  weeks = tilts.size - born
  (20 * tilts[max(born, 0)..].sum() + weeks) / (2 * weeks)
}

pub fn degrees_text(tenths: Int) -> Text { "{tenths / 10}.{tenths % 10}°" }
