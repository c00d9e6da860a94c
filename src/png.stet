// Writes a PNG with a palette: a header, any number of bands of rows, and a trailer.
import crc
import ./deflate { Checksum, Packer, Part }

// The format's limit on a picture's width and height.
pub const max_side = 0x7fff_ffff

const chunk_size = 1 << 20

pub type Color = [u8; 3]

pub fn header(width: Int, height: Int, pixels_per_meter: Int, palette: [Color]) -> List<u8> {
  require 1 <= width <= max_side, 1 <= height <= max_side, 1 <= palette.size <= 256

  var out: List<u8> = [0x89, 'P', 'N', 'G', '\r', '\n', 0x1a, '\n']
  eight_bit_palette: [u8; 5] = [8, 3, 0, 0, 0]
  add_chunk(edit out, "IHDR", concat([
    u32(width).be_bytes(),
    u32(height).be_bytes(),
    eight_bit_palette,
  ]))

  // This is what makes it print at full size.
  density = u32(pixels_per_meter).be_bytes()
  add_chunk(edit out, "pHYs", concat([density, density, [1]]))
  add_chunk(edit out, "PLTE", palette.flat_map(color => color.list()))
  add_chunk(edit out, "IDAT", [0x78, 0x01])  // The zlib stream's own header.
  out
}

// Call this before each row's pixels. It says that the row isn't filtered.
pub fn start_row(edit packer: Packer) { packer.add_run(0, 1) }

// Returns the rows as chunks, ready for the file.
pub fn band(take packer: Packer) -> Part {
  part = packer.finish()
  var bytes = List<u8>()
  for piece in part.bytes.chunks(chunk_size) { add_chunk(edit bytes, "IDAT", piece) }
  Part { bytes, checksum: part.checksum }
}

// `checksum` is that of all the bands, in order.
pub fn trailer(checksum: Checksum) -> List<u8> {
  var out = List<u8>()
  add_chunk(edit out, "IDAT", concat([deflate.end_of_stream, checksum.adler32().be_bytes()]))
  add_chunk(edit out, "IEND", [])
  out
}

fn add_chunk(edit out: List<u8>, kind: Str, contents: [u8]) {
  out.put_be32(u32(contents.size))
  out.extend(kind)
  out.extend(contents)
  out.put_be32(crc.crc32(crc.crc32(0, kind), contents))
}
