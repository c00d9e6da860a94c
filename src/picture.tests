import ./frame { Dpi }
import ./png_reader { Image, read_png }
import ./samples { Scribble, pentagram, plain_look, scene_of }

fn picture_of(lines: Str, dpi: Dpi) -> Picture {
  scene = scene_of(lines)
  Picture.of(scene, Frame.around(scene.bands, dpi))
}

fn Picture.image(self, first: Int, end: Int) -> Image {
  var file = List<u8>()
  @write(first, end, bytes => file.extend(bytes))
  read_png(file)
}

test "each pixel is the mix of its own samples" {
  lines = each(
    "width 16\n{pentagram}\nline -9,-50 9,-30\nline -9,-30 9,-55",
    "width 70\nborder 12\nline -60,0 60,0\nline -50,-20 50,30\nline 50,-20 -50,30",
    "width 16\n{pentagram}\nover 22,31 toward 90,31\nloss 0,0 200,9 30,200\nloss 0,0 30,200 -50,0",
  )
  picture = picture_of(lines, 3)
  for y, row in picture.image(0, picture.frame.height).rows {
    for x, pixel in row {
      tones = List.filled_by(32, sample => {
        place = picture.frame.sample_place(8 * x + sample % 8, 4 * y + sample / 8)
        plain_look(picture.scene, place).tone
      })

      counts = light_tones.list().map(light => tones.count(tone => tone == light))
      expect pixel % 33 == tones.count(tone => tone is :border)
      expect counts[pixel / 33] == counts.max()
    }
  }
}

test "the palette runs from each tone to the border's" {
  for index, tone in light_tones {
    expect palette[33 * index] == color(tone) and palette[33 * index + 32] == color(:border)
  }

  expect Set.of(Tone.all.list().map(color)).size == 7
}

test "a band is as many pixels wide as its millimeters call for" {
  image = picture_of("line 0,0 0,20", 254).image(150, 151)
  (ground, border, plaster) =
    (List.filled(100, u8(0)), List.filled(10, u8(32)), List.filled(80, u8(33)))
  expect image.rows[0] == ground + border + plaster + border + ground
  expect image.pixels_per_meter == 10_000
}

test "a picture with no loss has no colors for one" {
  expect picture_of("line 0,0 0,20", 10).image(0, 1).palette.size == 3 * 4 * 33
}

test "losses that touch leave no seam, and don't change the picture's size" {
  halves = "loss -500000,-500000 500000,-500000 500000,500000\n"
    + "loss -500000,-500000 0,0 500000,500000 -500000,500000"
  (bare, lost) = (picture_of(pentagram, 20), picture_of("{pentagram}\n{halves}", 20))
  expect lost.frame == bare.frame
  for row in lost.image(0, lost.frame.height).rows {
    expect row.all(pixel => pixel % 33 == 32 or light_tones[pixel / 33] is not :ground | :plaster)
  }
}

type Coarse = Int where 10 <= it <= 100

// The sum of a line of pixels' shares of border, in millimeters at the density that the file
// states.
fn dark_mm(pixels: [u8], image: Image) -> F64 {
  F64(pixels.sum(pixel => Int(pixel) % 33)) / 32.0 * 1000.0 / F64(image.pixels_per_meter)
}

// The borders take up all of the band but a hairline, so its size can be measured within a pixel.
test "at any density, a band prints at its surveyed length and width" (dpi: Coarse) {
  picture = picture_of("width 40\nborder 19.999\nline 0,0 150,0", dpi)
  image = picture.image(0, picture.frame.height)
  quarter_pixel = 25.4 / F64(dpi) / 4.0
  expect (dark_mm(image.rows[image.rows.size / 4], image) - 150.0).abs() <= quarter_pixel
  expect (dark_mm(image.rows.map(row => row[image.width / 2]), image) - 40.0).abs() <= quarter_pixel
}

test "rows are the same wherever the picture is cut" (scribble: Scribble) {
  picture = picture_of(scribble.text(), 10) catch _ { return }
  height = picture.frame.height
  cut = 1 + scribble.seed % (height - 1)
  expect picture.image(0, cut).rows + picture.image(cut, height).rows
    == picture.image(0, height).rows
}
