import ./png_reader { read_png }

type RunSize = Int where 1 <= it <= 600

// Writes the same row several times, with a band for each, and reads the file back.
fn check_round_trip(runs: [(u8, Int)], height: Int) {
  row = runs.flat_map(((byte, size)) => List.filled(size, byte))
  var file = header(row.size, height, 11_811, [[1, 2, 3], [4, 5, 6]]), checksum = Checksum.new()
  for _ in 0..height {
    var packer = Packer.new()
    start_row(edit packer)
    for (byte, size) in runs { packer.add_run(byte, size) }
    part = band(packer)
    file.extend(part.bytes)
    checksum.extend(part.checksum)
  }

  image = read_png(file + trailer(checksum))
  expect image.rows == List.filled(height, row)
  expect image.pixels_per_meter == 11_811 and image.palette == [1, 2, 3, 4, 5, 6]
}

test "any runs read back the same" (first: (u8, RunSize), rest: List<(u8, RunSize)>) {
  var runs: List<(u8, Int)> = [(first.0, first.1)]
  for (byte, size) in rest.first_items(8) { runs.push((byte, size)) }
  check_round_trip(runs, 2)
}

test "every byte, and every size of match, reads back the same" {
  check_round_trip(List.filled_by(520, n => (u8(n % 256), n + 1)), 1)
}

test "the checksum is right for runs around its modulus" {
  check_round_trip([(255, each(65_520, 65_521, 65_522, 200_000)), (7, 3)], 2)
}
