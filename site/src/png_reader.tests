// Decodes a PNG that a browser has written, since a test can't call the browser's own decoder. It
// fails the test if the file is cut short or damaged.
import crc
import test_tabs { TestColor }
import cursor/low_bits { Reader }

// Each row has `depth` bytes for a pixel, which begin with red, green and blue.
pub data Png { width: Int, depth: Int, rows: List<List<u8>> }

pub fn Png.color_at(self, x: Int, y: Int) -> TestColor {
  pixel = @rows[y][x * @depth..]
  TestColor { r: pixel[0], g: pixel[1], b: pixel[2], a: if @depth == 4 { pixel[3] } else { 255 } }
}

pub fn decode_png(file: [u8]) -> Png {
  expect file.starts_with([0x89, 'P', 'N', 'G', '\r', '\n', 0x1a, '\n'])
  var packed = List<u8>(), at = 8, has_ended = false
  while not has_ended {
    end = at + 8 + number_at(file, at)
    expect number_at(file, end) == crc.crc32(0, file[at + 4..end])
    if file[at + 4..].starts_with("IDAT") { packed.extend(file[at + 8..end]) }
    has_ended = file[at + 4..].starts_with("IEND")
    at = end + 4
  }

  // A canvas gives eight bits to a color, with or without alpha, and isn't interlaced.
  expect at == file.size and file[24] == 8 and file[25] is 2 | 6 and file[28] == 0
  (width, height, depth) =
    (number_at(file, 16), number_at(file, 20), if file[25] == 6 { 4 } else { 3 })
  filtered = inflate(packed[2..])
  expect filtered.size == height * (1 + width * depth)
  var rows = List<List<u8>>()
  for line in filtered.chunks(1 + width * depth) {
    row = unfilter(line[0], line[1..], rows.last() else List.filled(width * depth, u8(0)), depth)
    rows.push(row)
  }

  Png { width, depth, rows }
}

fn number_at(file: [u8], at: Int) -> Int { file.be32(at) else panic("the PNG is cut short") }

// Each byte was written as its difference from a guess, which is made from its neighbors.
fn unfilter(filter: u8, line: [u8], above: [u8], depth: Int) -> List<u8> {
  var row = List<u8>()
  for at, byte in line {
    up = Int(above[at])
    (left, corner) = if at < depth {
      (0, 0)
    } else {
      (Int(row[at - depth]), Int(above[at - depth]))
    }

    guess = match filter {
      0 => 0
      1 => left
      2 => up
      3 => (left + up) / 2
      4 => [left, up, corner].min_by(near => (left + up - corner - near).abs()) else left
      else => panic("there are five filters")
    }

    row.push(u8.wrap(guess + byte))
  }

  row
}

// The rest is DEFLATE, as in RFC 1951. A Code gives the symbol for each run of bits, which is kept
// as a number with a 1 before it.
type Code = Map<Int, Int>

fn code_of(lengths: [Int]) -> Code {
  var code = Code(), next = 1
  for length in 1..=15 {
    next *= 2
    for symbol, own in lengths {
      if own != length { continue }
      code[next] = symbol
      next += 1
    }
  }

  code
}

fn read_symbol(edit bits: Reader, code: Code) -> Int {
  var run = 1
  loop {
    run = 2 * run + bits.unsigned(1)
    if code.get(run) is some(symbol) { return symbol }
  }
}

fn inflate(packed: [u8]) -> List<u8> {
  var bits = low_bits.reader(packed), bytes = List<u8>(), is_last = false
  while not is_last {
    is_last = bits.unsigned(1) == 1
    match bits.unsigned(2) {
      0 => {
        _ = bits.align()
        size = bits.unsigned(32) & 0xffff
        for _ in 0..size { bytes.push(u8(bits.unsigned(8))) }
      }
      1 => {
        lengths = [(144, 8), (112, 9), (24, 7), (8, 8)].flat_map(
          ((count, length)) => List.filled(count, length)
        )
        read_block(edit bits, code_of(lengths), code_of(List.filled(30, 5)), edit bytes)
      }
      2 => {
        (literals, distances) = read_codes(edit bits)
        read_block(edit bits, literals, distances, edit bytes)
      }
      else => panic("there are three kinds of block")
    }
  }

  bytes
}

fn read_codes(edit bits: Reader) -> (Code, Code) {
  literals = 257 + bits.unsigned(5)
  distances = 1 + bits.unsigned(5)
  order = [16, 17, 18, 0, 8, 7, 9, 6, 10, 5, 11, 4, 12, 3, 13, 2, 14, 1, 15]
  var first_lengths = List.filled(order.size, 0)
  for at in 0..4 + bits.unsigned(4) { first_lengths[order[at]] = bits.unsigned(3) }
  code = code_of(first_lengths)
  var lengths = List<Int>()
  while lengths.size < literals + distances {
    symbol = read_symbol(edit bits, code)
    (count, length) = match symbol {
      16 => (3 + bits.unsigned(2), lengths[lengths.size - 1])
      17 => (3 + bits.unsigned(3), 0)
      18 => (11 + bits.unsigned(7), 0)
      else => (1, symbol)
    }

    lengths.grow_by(count, length)
  }

  (code_of(lengths[..literals]), code_of(lengths[literals..]))
}

fn read_block(edit bits: Reader, literals: Code, distances: Code, edit bytes: List<u8>) {
  loop {
    symbol = read_symbol(edit bits, literals)
    if symbol == 256 { return }
    if symbol < 256 {
      bytes.push(u8(symbol))
      continue
    }

    count = if symbol == 285 { 258 } else { 3 + read_amount(edit bits, symbol - 257, 4) }
    distance_symbol = read_symbol(edit bits, distances)
    distance = 1 + read_amount(edit bits, distance_symbol, 2)
    for _ in 0..count { bytes.push(bytes[bytes.size - distance]) }
  }
}

// After the first two groups of symbols, each group has one more extra bit than the last.
fn read_amount(edit bits: Reader, symbol: Int, group: Int) -> Int {
  extra = symbol / group - 1
  if extra <= 0 { symbol } else { ((group + symbol % group) << extra) + bits.unsigned(extra) }
}
