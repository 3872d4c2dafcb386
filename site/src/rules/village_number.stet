// A village's number is the seed that its people and weddings are drawn from.

pub const village_count = 1_000_000

pub type VillageNumber = Int where 0 <= it < village_count

pub fn village_name(number: VillageNumber) -> Text { "Village {number}" }

// The village that a link names, by one to six digits and nothing else.
pub fn village_in(text: Str) -> VillageNumber? {
  claim (result is not none)
    == (1 <= text.size <= 6 and every byte in text.bytes { byte.is_digit() })

  if text.size > 6 { return none }
  VillageNumber.of(try text.parse_digits(10))
}

test "a village's link names it" (number: VillageNumber) { expect village_in("{number}") == number }

expect village_in("000007") == 7

expect village_in(each("", "abc", "-1", "+7", " 7", "7.0", "1_0", "1e3", "٧", "0000007", "1000000"))
  is none
