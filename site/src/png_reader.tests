// Reads the PNGs that a browser makes from a canvas, so that a test can look at a saved picture.
// They have four bytes to a pixel, and are compressed as RFC 1951 says. It panics at anything else.
import ./picture { Picture }

pub fn read_png(png: [u8]) -> Picture {
  if png[1..4] != "PNG".bytes or png[24..29] != [8, 6, 0, 0, 0] {
    panic("it's not a plain RGBA PNG")
  }

  (width, height) = (number_at(png, 16), number_at(png, 20))
  var compressed = List<u8>(), at = 8
  while at < png.size {
    end = at + 8 + number_at(png, at)
    if png[at + 4..at + 8] == "IDAT".bytes { compressed.extend(png[at + 8..end]) }
    at = end + 4
  }

  Picture { width, height, pixels: unfiltered(inflated(compressed[2..]), width * 4) }
}

fn number_at(png: [u8], at: Int) -> Int { png.be32(at) else panic("the PNG is cut short") }

// Each row starts with a byte that says how the rest were guessed from the pixels before them.
fn unfiltered(rows: [u8], stride: Int) -> List<u8> {
  var pixels = List<u8>()
  for row in rows.chunks(stride + 1) {
    for x in 0..stride {
      at = pixels.size
      left = if x >= 4 { Int(pixels[at - 4]) } else { 0 }
      up = if at >= stride { Int(pixels[at - stride]) } else { 0 }
      corner = if x >= 4 and at >= stride { Int(pixels[at - stride - 4]) } else { 0 }
      pixels.push(u8.wrap(row[x + 1] + guess(row[0], left, up, corner)))
    }
  }

  pixels
}

fn guess(filter: u8, left: Int, up: Int, corner: Int) -> Int {
  if filter != 4 { return [0, left, up, (left + up) / 2][filter] }
  var nearest = left
  aim = left + up - corner
  for other in [up, corner] {
    if (aim - other).abs() < (aim - nearest).abs() { nearest = other }
  }

  nearest
}

type Bits { bytes: [u8], at: Int = 0 }

fn Bits.next(edit self, count: Int) -> Int {
  var number = 0
  for place in 0..count {
    number += ((Int(@bytes[@at / 8]) >> (@at % 8)) & 1) << place
    @at += 1
  }

  number
}

// A Huffman code, as the symbols that have each length.
type Code = List<List<Int>>

fn code_of(lengths: [Int]) -> Code {
  var code = List.filled(16, List<Int>())
  for symbol, length in lengths { code[length].push(symbol) }
  code
}

fn Bits.symbol(edit self, code: Code) -> Int {
  var rank = 0
  for symbols in code[1..] {
    rank = rank * 2 + @next(1)
    if rank < symbols.size { return symbols[rank] }
    rank -= symbols.size
  }

  panic("those bits are no symbol")
}

// A block's code for bytes and lengths, and its code for distances.
fn Bits.codes(edit self) -> (Code, Code) {
  literals = @next(5) + 257
  distances = @next(5) + 1
  order = [16, 17, 18, 0, 8, 7, 9, 6, 10, 5, 11, 4, 12, 3, 13, 2, 14, 1, 15]
  var first_lengths = [0; 19], lengths = List<Int>()
  for i in 0..@next(4) + 4 { first_lengths[order[i]] = @next(3) }
  first_code = code_of(first_lengths)
  while lengths.size < literals + distances {
    match @symbol(first_code) {
      16 => lengths.grow_by(3 + @next(2), lengths[lengths.size - 1])
      17 => lengths.grow_by(3 + @next(3), 0)
      18 => lengths.grow_by(11 + @next(7), 0)
      length => lengths.push(length)
    }
  }

  (code_of(lengths[..literals]), code_of(lengths[literals..]))
}

fn fixed_codes() -> (Code, Code) {
  lengths =
    [(144, 8), (112, 9), (24, 7), (8, 8)].flat_map(((count, bits)) => List.filled(count, bits))
  (code_of(lengths), code_of([5; 30]))
}

// Lengths and distances come in groups of symbols, and each group has one more extra bit.
fn Bits.ranged(edit self, symbol: Int, group: Int) -> Int {
  if symbol < group { return symbol }
  extra = symbol / group - 1
  ((group + symbol % group) << extra) + @next(extra)
}

fn inflated(bytes: [u8]) -> List<u8> {
  var bits = Bits { bytes }, out = List<u8>(), is_last = false
  while not is_last {
    is_last = bits.next(1) == 1
    kind = bits.next(2)
    if kind == 0 {
      // This block isn't compressed. Its size comes twice, from the next whole byte.
      bits.at = bits.at.round_up(8)
      for _ in 0..bits.next(32) % 65_536 { out.push(u8(bits.next(8))) }
      continue
    }

    (literals, distances) = if kind == 1 { fixed_codes() } else { bits.codes() }
    loop {
      match bits.symbol(literals) {
        256 => break
        byte if byte < 256 => out.push(u8(byte))
        symbol => {
          length = if symbol == 285 { 258 } else { 3 + bits.ranged(symbol - 257, 4) }
          far = bits.symbol(distances)
          distance = 1 + bits.ranged(far, 2)
          for _ in 0..length { out.push(out[out.size - distance]) }
        }
      }
    }
  }

  out
}
