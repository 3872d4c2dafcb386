// Reads the pixels of a PNG that a page has saved. It knows just the kinds that a canvas writes.
import cursor
import test_tabs { TestColor }
import cursor/low_bits { Reader }

pub type Png { pub readonly width: Int, pub readonly height: Int, depth: Int, bytes: List<u8> }

pub fn Png.color(self, x: Int, y: Int) -> TestColor {
  pixel = @bytes[(y * @width + x) * @depth..]
  TestColor { r: pixel[0], g: pixel[1], b: pixel[2], a: if @depth == 4 { pixel[3] } else { 255 } }
}

pub fn read_png(file: [u8]) -> Png {
  var chunks = cursor.new(file[8..]), packed = List<u8>()
  while not chunks.is_at_end() {
    size = Int(chunks.be32())
    is_pixels = chunks.bytes(4) == "IDAT".bytes
    body = chunks.bytes(size)
    if is_pixels { packed.extend(body) }
    _ = chunks.be32()
  }

  var header = cursor.new(file[16..])
  (width, height) = (Int(header.be32()), Int(header.be32()))
  depth = match header.be16() {
    0x0802 => 3
    0x0806 => 4
    else => panic("the picture isn't RGB or RGBA, with a byte for each")
  }

  Png { width, height, depth, bytes: unfiltered(inflated(packed[2..]), width * depth, depth) }
}

// Each row starts with a byte that says how its bytes were guessed from their neighbors.
fn unfiltered(rows: [u8], stride: Int, depth: Int) -> List<u8> {
  var out = List<u8>()
  for row in rows.chunks(stride + 1) {
    for x, error in row[1..] {
      (has_left, has_above) = (x >= depth, out.size >= stride)
      left = if has_left { Int(out[out.size - depth]) } else { 0 }
      above = if has_above { Int(out[out.size - stride]) } else { 0 }
      corner = if has_left and has_above { Int(out[out.size - stride - depth]) } else { 0 }
      guess = match row[0] {
        0 => 0
        1 => left
        2 => above
        3 => (left + above) / 2
        else => nearest(left + above - corner, left, above, corner)
      }

      out.push(u8.wrap(guess + error))
    }
  }

  out
}

fn nearest(goal: Int, a: Int, b: Int, c: Int) -> Int {
  better = if (a - goal).abs() <= (b - goal).abs() { a } else { b }
  if (better - goal).abs() <= (c - goal).abs() { better } else { c }
}

// DEFLATE, as RFC 1951 has it.
fn inflated(packed: [u8]) -> List<u8> {
  var bits = low_bits.reader(packed), out = List<u8>()
  loop {
    is_last = bits.unsigned(1) == 1
    match bits.unsigned(2) {
      0 => {
        _ = bits.align()
        for _ in 0..(bits.unsigned(32) & 0xffff) { out.push(u8(bits.unsigned(8))) }
      }
      1 => {
        lengths =
          List.filled_by(288, n => if 144 <= n < 256 { 9 } else if 256 <= n < 280 { 7 } else { 8 })
        read_block(edit bits, edit out, Code(lengths), Code(List.filled(30, 5)))
      }
      else => {
        (symbols, distances) = read_codes(edit bits)
        read_block(edit bits, edit out, symbols, distances)
      }
    }

    if is_last { return out }
  }
}

fn read_codes(edit bits: Reader) -> (Code, Code) {
  symbol_count = bits.unsigned(5) + 257
  total = symbol_count + bits.unsigned(5) + 1
  order = [16, 17, 18, 0, 8, 7, 9, 6, 10, 5, 11, 4, 12, 3, 13, 2, 14, 1, 15]
  var first_lengths = List.filled(19, 0), lengths = List<Int>()
  for symbol in order[..bits.unsigned(4) + 4] { first_lengths[symbol] = bits.unsigned(3) }
  first = Code(first_lengths)
  while lengths.size < total {
    match first.next(edit bits) {
      16 => lengths.grow_by(3 + bits.unsigned(2), lengths[lengths.size - 1])
      17 => lengths.grow_by(3 + bits.unsigned(3), 0)
      18 => lengths.grow_by(11 + bits.unsigned(7), 0)
      length => lengths.push(length)
    }
  }

  (Code(lengths[..symbol_count]), Code(lengths[symbol_count..]))
}

fn read_block(edit bits: Reader, edit out: List<u8>, symbols: Code, distances: Code) {
  loop {
    symbol = symbols.next(edit bits)
    if symbol == 256 { return }
    if symbol < 256 {
      out.push(u8(symbol))
      continue
    }

    length = if symbol == 285 { 258 } else { 3 + widened(edit bits, symbol - 257, 4) }
    distance = 1 + widened(edit bits, distances.next(edit bits), 2)
    for _ in 0..length { out.push(out[out.size - distance]) }
  }
}

// Each `group` of symbols for a length or a distance takes one more extra bit than the last did.
fn widened(edit bits: Reader, symbol: Int, group: Int) -> Int {
  if symbol < group { return symbol }
  extra = symbol / group - 1
  ((group + symbol % group) << extra) + bits.unsigned(extra)
}

// A Huffman code, as the symbols whose codes have 1 bit, then 2 bits, and so on.
type Code { by_length: List<List<Int>> }

fn Code.new(lengths: [Int]) -> Code {
  var by_length = List.filled(15, List<Int>())
  for symbol, length in lengths {
    if length > 0 { by_length[length - 1].push(symbol) }
  }

  Code { by_length }
}

fn Code.next(self, edit bits: Reader) -> Int {
  var rank = 0
  for symbols in @by_length {
    rank = 2 * rank + bits.unsigned(1)
    if rank < symbols.size { return symbols[rank] }
    rank -= symbols.size
  }

  panic("no symbol has that code")
}
