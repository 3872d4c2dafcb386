// A village's number is the seed that its people and weddings are drawn from.

pub const village_count = 1_000_000

pub type VillageNumber = Int where 0 <= it < village_count

pub fn village_name(number: VillageNumber) -> Text { "Village {number}" }
