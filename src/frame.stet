// Where the picture's pixels lie on the panel.
import ./bands { Band }
import ./bounds { Bounds }
import ./geometry { Vector, microns_per_mm }

// At the most, a pixel is a micrometer, which is as fine as a survey is read.
pub type Dpi = Int where 1 <= it <= 25_400

// Each pixel is sampled at this many places across, on this many lines.
pub const samples_across = 8
pub const lines_per_row = 4

const margin_mm = 10.0
const microns_per_meter = 1_000_000.0

pub data Frame {
  corner: Vector,  // the top left
  width: Int,
  height: Int,
  pixels_per_meter: Int,
}

// Returns a frame with a margin around the bands, whose corner is on whole millimeters.
pub fn Frame.around(bands: [Band], dpi: Dpi) -> Frame {
  // The density is the one that was asked for, to the nearest pixel per meter.
  claim (254 * result.pixels_per_meter - 10_000 * dpi).abs() <= 127

  var bounds = Bounds.empty()
  for band in bands { bounds = bounds.joined_with(band.bounds()) }

  // A PNG gives its density in whole pixels per meter, so the drawing is scaled by that, exactly.
  pixels_per_meter = (dpi * 10_000 + 127) / 254
  corner = Vector { x: -with_margin(-bounds.low.x), y: with_margin(bounds.high.y) }
  Frame {
    corner,
    width: pixels_to_cover(with_margin(bounds.high.x) - corner.x, pixels_per_meter),
    height: pixels_to_cover(corner.y + with_margin(-bounds.low.y), pixels_per_meter),
    pixels_per_meter,
  }
}

fn with_margin(edge: F64) -> F64 {
  ((edge / microns_per_mm).round() + margin_mm) * microns_per_mm
}

fn pixels_to_cover(microns: F64, pixels_per_meter: Int) -> Int {
  pixels = microns * F64(pixels_per_meter) / microns_per_meter
  pixels.ceil().to_int() else panic("a survey has a band, and its size is limited")
}

// Returns the size of this many pixels, in micrometers.
pub fn Frame.length_of(self, pixels: F64) -> F64 {
  pixels * microns_per_meter / F64(@pixels_per_meter)
}

// Returns the place of a sample, which is counted from the top left.
pub fn Frame.sample_place(self, column: Int, line: Int) -> Vector {
  Vector {
    x: @corner.x + @length_of((F64(column) + 0.5) / F64(samples_across)),
    y: @corner.y - @length_of((F64(line) + 0.5) / F64(lines_per_row)),
  }
}

// The inverse of `sample_place`: returns a column and a line, with their fractions.
pub fn Frame.in_samples(self, place: Vector) -> Vector {
  pixel = @length_of(1.0)
  Vector {
    x: (place.x - @corner.x) / pixel * F64(samples_across) - 0.5,
    y: (@corner.y - place.y) / pixel * F64(lines_per_row) - 0.5,
  }
}
