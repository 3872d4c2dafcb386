// What the record of spills has to be, as README.md tells the player. Only claims use this file. It
// has its own figures, so that a slip in the game's can't change both.
import ./people { Couple }
import ./ship { Thrust }
import ./spills { Entry, Hazard }
import ./village { House, plot_of }

pub spec fn is_spill_of(entry: Entry, hazard: Hazard) -> Bool {
  entry.event is :spill(kind, _, _) and kind == hazard
}

// Whether a house had been built by `week`, and had nothing on top of it yet.
pub spec fn was_on_top(houses: [House], index: Int, week: Int) -> Bool {
  require 0 <= index < houses.size

  houses[index].built <= week and every later in index + 1..houses.size {
    houses[later].built > week or plot_of(later) != plot_of(index)
  }
}

pub spec fn is_too_steep(
  hazard: Hazard,
  week: Int,
  tilt: Int,
  couples: [Couple],
  houses: [House],
) -> Bool {
  match hazard {
    :cake => tilt > 4
      and any couple in couples { couple.wedding.start <= week < couple.wedding.end }
    :apples => tilt > 6 and 30 <= week % 52 < 38
    :kitchen => any index, house in houses {
      was_on_top(houses, index, week) and not (-160 <= 10 * tilt - house.lean <= 160)
    }
    :pond => tilt > 24
  }
}

// Whether these are the couple whose cake or kitchen it was. The orchard and the pond are anyone's.
pub spec fn is_victim(
  names: Str,
  hazard: Hazard,
  week: Int,
  tilt: Int,
  couples: [Couple],
  houses: [House],
) -> Bool {
  match hazard {
    :cake => any couple in couples {
      couple.names() == names and couple.wedding.start <= week < couple.wedding.end
    }
    :kitchen => any index, house in houses {
      house.couple.names() == names
        and was_on_top(houses, index, week)
        and not (-160 <= 10 * tilt - house.lean <= 160)
    }
    :apples | :pond => any house in houses { house.couple.names() == names }
  }
}

// Whether `week` was the last of a harvest that was never tilted by over 6°.
pub spec fn is_harvest_saved(week: Int, tilts: [Thrust]) -> Bool {
  0 <= week < tilts.size
    and week % 52 == 37
    and every picking in week - 7..=week { tilts[picking] <= 6 }
}

// Each entry really happened. A spill has its week's tilt, and that tilt was too steep for it.
pub spec fn are_true(
  entries: [Entry],
  tilts: [Thrust],
  couples: [Couple],
  houses: [House],
) -> Bool {
  every entry in entries {
    0 <= entry.week < tilts.size and is_true(entry, tilts, couples, houses)
  }
}

spec fn is_true(entry: Entry, tilts: [Thrust], couples: [Couple], houses: [House]) -> Bool {
  match entry.event {
    :spill(hazard, tilt, _) =>
      tilts.get(entry.week) == tilt and is_too_steep(hazard, entry.week, tilt, couples, houses)
    :harvest_saved => is_harvest_saved(entry.week, tilts)
    :house_built(index) => 0 <= index < houses.size and houses[index].built == entry.week + 1
  }
}

// Whether there was a spill of this kind in `week`, or in the 39 weeks before it.
pub spec fn spilled_lately(entries: [Entry], hazard: Hazard, week: Int) -> Bool {
  any entry in entries {
    is_spill_of(entry, hazard) and week - 40 < entry.week <= week
  }
}

// Every week that was too steep for something spilled it, unless it was still being put right.
pub spec fn miss_none(
  entries: [Entry],
  tilts: [Thrust],
  couples: [Couple],
  houses: [House],
) -> Bool {
  every week, tilt in tilts {
    every hazard: Hazard {
      if is_too_steep(hazard, week, tilt, couples, houses) { spilled_lately(entries, hazard, week) }
    }
  }
}

// No kind of spill is counted twice in 40 weeks.
pub spec fn are_spaced(entries: [Entry]) -> Bool {
  every later, entry in entries {
    every earlier in 0..later {
      if entry.event is :spill(hazard, _, _) and is_spill_of(entries[earlier], hazard) {
        entries[earlier].week + 40 <= entry.week
      }
    }
  }
}
