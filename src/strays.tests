import random
import ./samples { heading_of, woven }

fn strays_of(lines: Str) -> List<Stray> {
  (pattern, weave) = woven(lines)
  sort_out(pattern, Band.all_of(pattern), weave).1
}

test "a strap that stops short of another's center line is a stray" {
  strays = strays_of("line -50,0 50,0\nline 0,2 0,50")
  expect strays.map(stray => (stray.at.label(), stray.upper, stray.lower)) == [("0,4", 0, 1)]

  // Bands that lie side by side only share their borders.
  expect strays_of("line -50,0 50,0\nline -50,9.5 50,9.5").is_empty()
}

// The miter's tip goes `depth` into the bar, at a slant, so it's the first to reach the other's
// face.
test "a point is a stray just if it goes more than a border into a band, in either order" (
  seed: u32,
) {
  var rng = random.new(seed)
  (border, width, bar_width) = (rng.between(1, 2), rng.between(8, 16), rng.between(8, 16))
  (degrees, half_angle, slant) = (rng.below(360), rng.between(10, 40), rng.between(-20, 20))
  depth = 1000.0 * F64(border) * (0.3 + 0.4 * F64(rng.between(0, 5)))
  axis = degrees + 90 + slant
  tip = heading_of(degrees + 90).times(500.0 * F64(bar_width) - depth)
  corner = tip.plus(heading_of(axis).times(500.0 * F64(width) / heading_of(half_angle).y))
  ends = [-half_angle, half_angle].map(turn => corner.plus(heading_of(axis + turn).times(90_000.0)))
  along = heading_of(degrees).times(90_000.0)
  bar = "width {bar_width}\nline {along.label()} {along.times(-1.0).label()}"
  point = "width {width}\nline {ends[0].label()} {corner.label()} {ends[1].label()}"
  for lines in ["{bar}\n{point}", "{point}\n{bar}"] {
    expect strays_of("border {border}\n{lines}").size
      == if depth > 1000.0 * F64(border) { 1 } else { 0 }
  }
}
