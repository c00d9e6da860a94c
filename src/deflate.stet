// Compresses runs of equal bytes as DEFLATE (RFC 1951), without ever spelling them out. A drawing
// is mostly long runs, so the work goes by its edges and not by its area.

const shortest_match = 3
const longest_match = 258
const end_of_block = 256

// The bits to write, lowest first.
data Code { bits: u32, size: Int }

// The code for a symbol in the format's fixed table.
fn fixed_code(symbol: Int) -> Code {
  (number, size) = match symbol {
    0..=143 => (0x30 + symbol, 8)
    144..=255 => (0x190 + symbol - 144, 9)
    256..=279 => (symbol - 256, 7)
    else => (0xc0 + symbol - 280, 8)
  }

  var bits = u32(0)
  for bit in 0..size { bits = (bits << 1) | u32((number >> bit) & 1) }
  Code { bits, size }
}

// The code for "repeat the last byte this many times". A distance of 1 is five zero bits.
fn repeat_code(length: Int) -> Code {
  excess = length - shortest_match
  extra_size = if length == longest_match { 0 } else { max(u64(excess).bit_width() - 3, 0) }
  symbol = if length == longest_match { 285 } else { 257 + 4 * extra_size + (excess >> extra_size) }
  code = fixed_code(symbol)
  extra = u32(excess % (1 << extra_size))
  Code { bits: code.bits | (extra << code.size), size: code.size + extra_size + 5 }
}

const literal_codes = List.filled_by(256, fixed_code)

const repeat_codes =
  List.filled_by(longest_match - shortest_match + 1, excess => repeat_code(shortest_match + excess))

const adler_modulus = 65_521

// The Adler-32 checksum of some bytes, in a form that can be joined to the next bytes'.
pub type Checksum { sum: Int = 0, sum_of_sums: Int = 0, size: Int = 0 }

pub fn Checksum.new() -> Checksum { Checksum {} }

fn Checksum.of_run(byte: u8, count: Int) -> Checksum {
  size = count % adler_modulus
  Checksum { sum: size * byte, sum_of_sums: size * (size + 1) / 2 * byte, size }
}

pub fn Checksum.extend(edit self, next: Checksum) {
  @sum_of_sums = (@sum_of_sums + next.size * @sum + next.sum_of_sums) % adler_modulus
  @sum = (@sum + next.sum) % adler_modulus
  @size = (@size + next.size) % adler_modulus
}

pub fn Checksum.adler32(self) -> u32 {
  u32(((@sum_of_sums + @size) % adler_modulus) << 16) | u32((@sum + 1) % adler_modulus)
}

// A part of a stream. Parts refer to nothing before them, so they can be made on separate cores.
pub data Part { bytes: List<u8>, checksum: Checksum }

// An empty final block, which follows the last part.
pub const end_of_stream: [u8; 2] = [0x03, 0x00]

pub type Packer {
  bytes: List<u8> = [],
  pending_bits: u64 = 0,
  pending_size: Int = 0,
  run_byte: u8 = 0,
  run_size: Int = 0,
  checksum: Checksum = Checksum {},
}

pub fn Packer.new() -> Packer {
  var packer = Packer {}
  packer.write(Code { bits: 0b010, size: 3 })  // A block with fixed codes, which isn't the last.
  packer
}

pub fn Packer.add_run(edit self, byte: u8, count: Int) {
  require count > 0

  if byte != @run_byte { @end_run() }
  @run_byte = byte
  @run_size += count
}

pub fn Packer.finish(take self) -> Part {
  @end_run()
  @write(fixed_code(end_of_block))

  // An empty stored block brings the stream to a whole byte.
  @write(Code { bits: 0, size: 3 })
  @bytes.extend(@pending_bits.le_bytes()[..@pending_size.ceil_div(8)])
  @bytes.extend([0x00, 0x00, 0xff, 0xff])
  Part { bytes: take @bytes, checksum: @checksum }
}

fn Packer.end_run(edit self) {
  if @run_size == 0 { return }
  @checksum.extend(Checksum.of_run(@run_byte, @run_size))
  literal = literal_codes[@run_byte]
  @write(literal)

  var left = @run_size - 1
  while left >= shortest_match {
    length = min(left, longest_match)
    @write(repeat_codes[length - shortest_match])
    left -= length
  }

  for _ in 0..left { @write(literal) }
  @run_size = 0
}

inline fn Packer.write(edit self, code: Code) {
  @pending_bits |= u64(code.bits) << @pending_size
  @pending_size += code.size
  if @pending_size >= 32 {
    @bytes.put_le32(u32.wrap(@pending_bits))
    @pending_bits >>= 32
    @pending_size -= 32
  }
}
