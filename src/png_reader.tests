// A plain reader of the PNGs that this program writes, from the formats' own tables.
import crc

pub data Image { width: Int, pixels_per_meter: Int, palette: List<u8>, rows: List<List<u8>> }

pub fn read_png(file: [u8]) -> Image {
  expect file.starts_with([137, 80, 78, 71, 13, 10, 26, 10])
  var chunks = Map<Text, List<u8>>(), at = 8
  while at < file.size {
    end = at + 8 + file.load_be32(at)
    expect file.load_be32(end) == crc.crc32(0, file[at + 4..end])
    chunks.get_or_insert(file[at + 4..at + 8].utf8_lossy(), []).extend(file[at + 8..end])
    at = end + 4
  }

  expect chunks.keys() == ["IHDR", "pHYs", "PLTE", "IDAT", "IEND"]
  [head, density, palette, stream, _] = chunks.values() else panic("there are five")
  raw = inflate(stream[2..stream.size - 4])
  expect stream.load_be32(stream.size - 4) == plain_adler32(raw)

  width = Int(head.load_be32(0))
  expect raw.size == (width + 1) * head.load_be32(4)
  expect raw.chunks(width + 1).all(row => row[0] == 0)
  rows = raw.chunks(width + 1).map(row => row[1..].list())
  Image { width, pixels_per_meter: density.load_be32(0), palette, rows }
}

fn plain_adler32(bytes: [u8]) -> u32 {
  var a = 1, b = 0
  for byte in bytes {
    a = (a + byte) % 65_521
    b = (b + a) % 65_521
  }

  u32(b * 65_536 + a)
}

type Bits { bytes: [u8], at: Int = 0 }

fn Bits.number(edit self, size: Int) -> Int {
  var number = 0
  for bit in 0..size {
    number += ((Int(@bytes[@at / 8]) >> (@at % 8)) & 1) << bit
    @at += 1
  }

  number
}

fn Bits.symbol(edit self) -> Int {
  var code = 0
  for _ in 0..7 { code = 2 * code + @number(1) }
  if code <= 0b0010111 { return 256 + code }
  code = 2 * code + @number(1)
  if code <= 0b10111111 { return code - 0b00110000 }
  if code <= 0b11000111 { return 280 + code - 0b11000000 }
  144 + 2 * code + @number(1) - 0b110010000
}

const first_lengths = [
  3, 4, 5, 6, 7, 8, 9, 10, 11, 13, 15, 17, 19, 23, 27, 31, 35, 43, 51, 59, 67, 83, 99, 115, 131,
  163, 195, 227, 258,
]

const extra_bits = [
  0, 0, 0, 0, 0, 0, 0, 0, 1, 1, 1, 1, 2, 2, 2, 2, 3, 3, 3, 3, 4, 4, 4, 4, 5, 5, 5, 5, 0,
]

fn inflate(stream: [u8]) -> List<u8> {
  var bits = Bits { bytes: stream }, out = List<u8>()
  loop {
    is_last = bits.number(1) == 1
    kind = bits.number(2)
    if kind == 0 {
      bits.at = bits.at.round_up(8)
      expect bits.number(32) == 0xffff_0000
    } else {
      expect kind == 1
      inflate_block(edit bits, edit out)
    }

    if is_last { break }
  }

  expect bits.at.ceil_div(8) == stream.size
  out
}

fn inflate_block(edit bits: Bits, edit out: List<u8>) {
  loop {
    symbol = bits.symbol()
    if symbol == 256 { return }
    if symbol < 256 {
      out.push(u8(symbol))
    } else {
      length = first_lengths[symbol - 257] + bits.number(extra_bits[symbol - 257])
      expect bits.number(5) == 0
      out.grow_by(length, out[out.size - 1])
    }
  }
}
