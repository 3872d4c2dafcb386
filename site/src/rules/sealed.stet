// Text that's kept with a checksum in front, so that damage can't pass for another voyage.
import crc

const seal_size = 8

fn seal_of(text: Str) -> Text { Int(crc.crc32(0, text)).hex(seal_size) }

pub fn sealed(text: Str) -> Text {
  claim unsealed(result) == text

  seal_of(text) + text
}

// The text that was sealed, or none if it has been damaged since.
pub fn unsealed(kept: Str) -> Str? {
  seal = kept.first_bytes(seal_size)
  text = try kept.strip_prefix(seal)
  if seal == seal_of(text) { text } else { none }
}

test "sealed text reads back" (text: Text) { expect unsealed(sealed(text)) == text }

expect unsealed(each("", "abc", "ééééé", "1234567é")) is none
