// What spills, at what tilt, and the record that the village keeps of it.
import ./ship { max_thrust }
import ./village { House }

// Once something has spilled, it takes this long to put right, and can't spill again until then.
pub const mopping_weeks = 40

// `limit` is the most tilt that's safe, in degrees. A kitchen's is counted from its house's lean.
pub table Hazard | label: Str | limit: Int {
  cake           | "Cake"     | 4
  apples         | "Apples"   | 6
  kitchen        | "Kitchen"  | 16
  pond           | "Pond"     | 24
}

// `names` are the couple whom it happened to, and `index` is a place in the village's houses.
pub type Event =
  | spill(hazard: Hazard, tilt: Int, names: Text)
  | harvest_saved
  | house_built(index: Int)

pub data Entry { week: Int, event: Event }

pub fn Entry.hazard(self) -> Hazard? {
  if @event is :spill(hazard, _, _) { hazard } else { none }
}

// Whether a spill of this kind is still being put right in `week`.
pub fn is_mopping(entries: [Entry], hazard: Hazard, week: Int) -> Bool {
  entries.any(entry => entry.week > week - mopping_weeks and entry.hazard() == hazard)
}

// How far from upright a house feels, in tenths of a degree. A house that was built for a steep
// tilt feels crooked when the engine is off.
pub fn strain(house: House, tilt: Int) -> Int { (10 * tilt - house.lean).abs() }

pub fn upsets_kitchen(house: House, tilt: Int) -> Bool {
  claim result == not (-160 <= 10 * tilt - house.lean <= 160)

  strain(house, tilt) > 10 * Hazard.kitchen.limit
}

// The least and the most tilt, in whole degrees, that upset none of these kitchens.
pub fn kitchen_range(houses: [House]) -> (Int, Int) {
  claim every house in houses {
    every tilt in result.0..=result.1 { not upsets_kitchen(house, tilt) }
  }

  // It's the whole safe range: any other tilt that the engine can give upsets one of them.
  claim every tilt in 0..=max_thrust {
    result.0 <= tilt <= result.1 or any house in houses { upsets_kitchen(house, tilt) }
  }

  // However the village was built, there's always a tilt that suits every kitchen.
  claim result.0 <= 15 <= result.1

  leans = houses.map(house => house.lean)
  limit = Hazard.kitchen.limit
  (steepest, straightest) = (leans.max() else 0, leans.min() else (10 * max_thrust))
  (max(steepest.ceil_div(10) - limit, 0), straightest.floor_div(10) + limit)
}

expect kitchen_range([]) == (0, 46)
