// The voyage that's being flown. Only this file can change it, and package.stet lets the page use
// nothing here but these three names. So a voyage goes forward or starts afresh, and never back.
import ./rules/ship { Ship }
import ./rules/village_number { VillageNumber, village_count }
import ./rules/voyage { Voyage }

pub var voyage = Voyage(Random.below(village_count))

pub fn pass_week(is_held: Bool) {
  claim @voyage.presses == old @voyage.presses + [is_held]
  claim @voyage.ship == (old @voyage.ship).after_week(is_held)
  claim every index, house in old @voyage.village.houses {
    @voyage.village.houses.get(index) == house
  }

  @voyage.pass_week(is_held)
}

// With no number, the village is drawn at random.
pub fn begin_anew(village: VillageNumber?) {
  claim @voyage.ship == Ship() and @voyage.entries.is_empty()
  claim village is none or @voyage.number == village

  @voyage = Voyage(village else Random.below(village_count))
}
