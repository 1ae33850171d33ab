// Reads the pixels of a PNG that a canvas has saved, so that tests can look at the file itself.
import cursor/low_bits { Reader }

pub data Color { red: Int, green: Int, blue: Int }

// Each row of `bytes` has its filter's number, and then its pixels.
pub type Bitmap { pixel_size: Int, row_size: Int, bytes: List<u8> }

pub fn Bitmap.new(file: [u8]) -> Bitmap {
  (width, depth, color_type, interlacing) = (number_at(file, 16), file[24], file[25], file[28])
  expect depth == 8 and color_type is 2 | 6 and interlacing == 0
  pixel_size = if color_type == 6 { 4 } else { 3 }

  var compressed = List<u8>(), at = 8
  while at < file.size {
    size = number_at(file, at)
    if file[at + 4..at + 8] == "IDAT".bytes { compressed.extend(file[at + 8..at + 8 + size]) }
    at += size + 12
  }

  var bitmap = Bitmap {
    pixel_size,
    row_size: 1 + width * pixel_size,
    bytes: inflate(compressed[2..]),
  }

  for row in 0..bitmap.bytes.size / bitmap.row_size { bitmap.unfilter(row) }
  bitmap
}

pub fn Bitmap.at(self, x: Int, y: Int) -> Color {
  at = y * @row_size + 1 + x * @pixel_size
  Color { red: @bytes[at], green: @bytes[at + 1], blue: @bytes[at + 2] }
}

fn number_at(file: [u8], at: Int) -> Int { file.be32(at) else panic("the file is cut short") }

fn Bitmap.unfilter(edit self, row: Int) {
  start = row * @row_size + 1
  filter = @bytes[start - 1]
  for at in start..start + @row_size - 1 {
    has_left = at - @pixel_size >= start
    left: Int = if has_left { @bytes[at - @pixel_size] } else { 0 }
    above: Int = if row > 0 { @bytes[at - @row_size] } else { 0 }
    corner: Int = if has_left and row > 0 { @bytes[at - @row_size - @pixel_size] } else { 0 }
    guess = match filter {
      0 => 0
      1 => left
      2 => above
      3 => (left + above) / 2
      else => paeth(left, above, corner)
    }

    @bytes[at] = u8.wrap(@bytes[at] + guess)
  }
}

fn paeth(left: Int, above: Int, corner: Int) -> Int {
  aim = left + above - corner
  nearer = if (aim - left).abs() <= (aim - above).abs() { left } else { above }
  if (aim - nearer).abs() <= (aim - corner).abs() { nearer } else { corner }
}

// The rest is DEFLATE, from RFC 1951.
fn inflate(compressed: [u8]) -> List<u8> {
  var bits = low_bits.reader(compressed), out = List<u8>()
  loop {
    is_last = bits.unsigned(1) == 1
    match bits.unsigned(2) {
      0 => copy_block(edit bits, edit out)
      1 => read_block(
        edit bits,
        Code(List.filled_by(288, it => fixed_length(it))),
        Code([5; 30]),
        edit out,
      )
      else => {
        (symbols, distances) = read_codes(edit bits)
        read_block(edit bits, symbols, distances, edit out)
      }
    }

    if is_last { return out }
  }
}

fn copy_block(edit bits: Reader, edit out: List<u8>) {
  _ = bits.align()
  size = bits.unsigned(16)
  complement = bits.unsigned(16)
  expect size + complement == 0xffff
  for _ in 0..size { out.push(u8(bits.unsigned(8))) }
}

table fixed_length(symbol: Int) -> Int {
  144..=255 => 9
  256..=279 => 7
  else      => 8
}

const length_order = [16, 17, 18, 0, 8, 7, 9, 6, 10, 5, 11, 4, 12, 3, 13, 2, 14, 1, 15]

fn read_codes(edit bits: Reader) -> (Code, Code) {
  symbol_count = 257 + bits.unsigned(5)
  distance_count = 1 + bits.unsigned(5)
  var first_lengths = [0; 19]
  for i in 0..4 + bits.unsigned(4) { first_lengths[length_order[i]] = bits.unsigned(3) }

  code = Code(first_lengths)
  var lengths = List<Int>()
  while lengths.size < symbol_count + distance_count {
    (length, times) = match code.next(edit bits) {
      16 => (lengths[lengths.size - 1], 3 + bits.unsigned(2))
      17 => (0, 3 + bits.unsigned(3))
      18 => (0, 11 + bits.unsigned(7))
      other => (other, 1)
    }

    lengths.grow_by(times, length)
  }

  (Code(lengths[..symbol_count]), Code(lengths[symbol_count..]))
}

fn read_block(edit bits: Reader, symbols: Code, distances: Code, edit out: List<u8>) {
  loop {
    symbol = symbols.next(edit bits)
    if symbol == 256 { return }
    if symbol < 256 {
      out.push(u8(symbol))
      continue
    }

    length = if symbol == 285 { 258 } else { 3 + read_extra(edit bits, symbol - 257, 4) }
    distance_symbol = distances.next(edit bits)
    distance = 1 + read_extra(edit bits, distance_symbol, 2)
    for _ in 0..length { out.push(out[out.size - distance]) }
  }
}

// After the first two groups of symbols, each group takes one more bit than the last.
fn read_extra(edit bits: Reader, symbol: Int, group: Int) -> Int {
  if symbol < 2 * group { return symbol }
  extra = symbol / group - 1
  ((group + symbol % group) << extra) + bits.unsigned(extra)
}

// A Huffman code, as the symbols that have each length.
type Code { by_length: List<List<Int>> }

fn Code.new(lengths: [Int]) -> Code {
  var by_length = List.filled(16, List<Int>())
  for symbol, length in lengths { by_length[length].push(symbol) }
  Code { by_length }
}

fn Code.next(self, edit bits: Reader) -> Int {
  var rank = 0
  for symbols in @by_length[1..] {
    rank = 2 * rank + bits.unsigned(1)
    if rank < symbols.size { return symbols[rank] }
    rank -= symbols.size
  }

  panic("those bits aren't in the code")
}
