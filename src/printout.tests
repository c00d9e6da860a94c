// Reads a saved picture as its user would: by the panel's millimeters, and the names of its colors.
import ./geometry { Vector }
import ./plain_report { place_named }
import ./png_reader { Image }

// A pixel on an edge is mixed.
pub type Ink = white | dark | plain | blue | red | gray | green | mixed

table ink_of(red: u8, green: u8, blue: u8) -> Ink {
  255 | 255 | 255 => :white
  46  | 36  | 30  => :dark
  238 | 222 | 190 => :plain
  126 | 182 | 214 => :blue
  232 | 150 | 130 => :red
  220 | 220 | 220 => :gray
  150 | 204 | 140 => :green
  _   | _   | _   => :mixed
}

pub data Printout { image: Image, corner: Vector }

// The report's last line says where the picture's top left corner goes.
pub fn Printout.of(take image: Image, report: Str) -> Printout {
  corner = report.words().last() else panic("there's a report")
  Printout { image, corner: place_named(corner) }
}

pub fn Printout.ink_at(self, x: F64, y: F64) -> Ink {
  (row, column) = (@pixels_in(@corner.y / 1000.0 - y), @pixels_in(x - @corner.x / 1000.0))
  at = 3 * Int(@image.rows[row][column])
  ink_of(@image.palette[at], @image.palette[at + 1], @image.palette[at + 2])
}

pub fn Printout.inks_at(self, places: [(F64, F64)]) -> List<Ink> {
  places.map(((x, y)) => @ink_at(x, y))
}

fn Printout.pixels_in(self, mm: F64) -> Int {
  (mm * (F64(@image.pixels_per_meter) / 1000.0)).to_int() else panic("it's in the picture")
}
