// What earlier pages wrote. The full-price page is the one from before engines stayed warm, and its
// saves are all of Village 4021.
import ../rules/flight { Flight }
import ../rules/pilots { is_held_steadily, is_held_with_taps }
import ../rules/sealed { sealed }
import ../rules/voyage { Voyage }

fn full_price_json(id: Str, weeks: Int, is_held: fn(Int) -> Bool) -> Text {
  marks = List.filled_by(weeks, week => if is_held(week) { "x" } else { "-" }).join("")
  `{"id":"` + id + `","village":4021,"weeks":"` + marks.pad_end(5200, fill: '.') + `"}`
}

pub fn full_price_save(id: Str, weeks: Int, is_held: fn(Int) -> Bool) -> Text {
  sealed(full_price_json(id, weeks, is_held))
}

pub fn full_price_entry(id: Str, weeks: Int, is_held: fn(Int) -> Bool, spills: Int) -> Text {
  sealed(`{"place":1,"flight":` + full_price_json(id, weeks, is_held) + `,"spills":` + "{spills}}")
}

// The pages that came after it had warm engines, and saved a voyage just as this one does.
pub fn warm_save(id: Str, voyage: Voyage) -> Text { Flight.of(id, voyage).write() }

test "these have the checksums that the full-price page really wrote" {
  expect full_price_save("tapped", 3618, is_held_with_taps).starts_with("af997d1a")
  expect full_price_entry("tapped", 3618, is_held_with_taps, 164).starts_with("2f3859db")
  expect full_price_entry("steady", 4041, is_held_steadily, 120).starts_with("c443f53e")
}
