import random
import ./geometry { mm_text }
import ./samples { heading_of, mm, pattern_of }

// Lists the points of each strap as it's traced.
fn traced(lines: Str) -> Text {
  pattern = pattern_of(lines) catch e { return e.message }
  pattern.straps
    .map(strap => {
      legs = pattern.legs[strap.first_leg..=strap.last_leg]
      ([legs[0].from] + legs.map(leg => leg.to)).map(point => point.vector().label()).join(" ")
    })
    .join("; ")
}

// The tip is within `snap` of the point before it, so it moves unless the corner is spared.
const square = "line -50,0 -0.3,0 0,0 0,50"

fn keeps_tip(lines: Str) -> Bool { traced(lines).contains(" 0,0 ") }

test "a corner is spared if it's of 12 degrees or more" {
  for degrees in [11, 12, 90, 177] {
    far = heading_of(180 - degrees).times(50_000.0).label()
    expect (traced("line -50,0 -0.3,0 0,0 {far}") == "-50,0 0,0 {far}") == (degrees >= 12)
  }
}

test "a spared corner's sides have to be within a hundredth of a millimeter of straight" {
  expect traced("line -50,0 -3,0.01 -2,-0.01 -0.3,0 0,0 0,50") == "-50,0 0,0 0,50"
  expect not keeps_tip("line -50,0 -3,0.011 -2,-0.011 -0.3,0 0,0 0,50")
  expect not keeps_tip("line -50,0 -1,0 -1.3,0 -0.3,0 0,0 0,50")
}

test "a spared corner's sides have to be straight for ten times snap, with no change of width" {
  expect traced("line -5,30 -5,0 -0.3,0 0,0 0,5") == "-5,30 -5,0 0,0 0,5"
  expect not keeps_tip("line -4.9,30 -4.9,0 -0.3,0 0,0 0,5")
  expect not keeps_tip("line -50,0 -0.3,0 0,0 0,4.9")
  expect not keeps_tip("snap 0.6\nline -50,0 -0.3,0 0,0 0,5")
  expect not keeps_tip("line -50,0 -0.3,0 0,0 0,3\nwidth 6\nline 0,3 0,50")
  expect keeps_tip("line -50,0 -0.3,0 0,0\nwidth 6\nline 0,0 0,3 0,50")
}

test "a bend that's just inside a corner's straight stretch stays" {
  expect traced("line -50,9 -4.99,0 -0.3,0 0,0 0,50") == "-50,9 -4.99,0 0,0 0,50"
}

test "lines that meet at the end of a corner's straight stretch stay joined" {
  expect traced("line -50,9 -4.99,0\nline -4.99,0 -0.3,0 0,0 0,50") == "-50,9 -4.99,0 0,0 0,50"
  expect traced("line -50,0 -0.3,0 0,0 0,4.9\nline 0,5.2 0,50") == "-50,0 0,0 0,4.9 0,50"
}

test "however a zigzag is cut into lines, it's one strap with all of its tips" (seed: u32) {
  var rng = random.new(seed), tips: List<Vector> = [mm(0.0, 0.0)], lines = "line 0,0"
  for side in 0..4 {
    heading = heading_of(rng.between(20, 70) * if side % 2 == 0 { 1 } else { -1 })
    length = 5100.0 + 7000.0 * rng.float()
    var along = 600.0 + 2000.0 * rng.float()
    while along < length - 1000.0 {
      lines.add(" {tips[side].plus(heading.times(along)).label()}")
      if rng.chance(0.4) {
        along += 400.0 * rng.float()
        lines.add("\nline {tips[side].plus(heading.times(along)).label()}")
      }

      along += 600.0 + 2000.0 * rng.float()
    }

    tips.push(tips[side].plus(heading.times(length)))
    lines.add(" {tips[side + 1].label()}")
  }

  found = traced(lines)
  expect not found.contains(";") and tips.all(tip => found.words().has(tip.label()))
}

test "nothing else may come within snap of a spared corner, not even its own strap" {
  expect keeps_tip("{square}\nline -3,-0.501 -3,-50")
  expect not keeps_tip("{square}\nline -3,-0.5 -3,-50")
  expect keeps_tip("{square}\nline -5.6,-50 -5.6,50")
  expect not keeps_tip("{square}\nline -4,-50 -4,50")
  expect not keeps_tip("{square} -4,-50")
}

test "ends that nearly meet at a spared corner go to the first of them" {
  expect traced("line -10,-50 -0.2,-1 0,0\nline 0.3,0 0.5,-1 10.3,-50") == "-10,-50 0,0 10.3,-50"
}

test "two corners may share a side, and a tip may be given twice" {
  expect traced("line -50,0 -0.3,0 0,0 0,0 0,0.3 0,3 0,5.7 0,6 0.3,6 50,6") == "-50,0 0,0 0,6 50,6"
}

test "the points beyond a spared corner's straight stretch snap as usual" {
  points = List.filled_by(21, step => "0,{mm_text(300.0 * F64(step))}").join(" ")
  expect traced("line -50,0 -0.3,0 {points} 0,50") == "-50,0 0,0 0,4.8 0,5.4 0,6 0,50"
}

test "a line that's no longer than snap is refused, even along a spared corner" {
  expect traced("line -50,0 0,0\nline 0,0 0,0.4\nline 0,0.4 0,50").contains("too short")
}

test "a smooth curve has no corners, so its points stay" (seed: u32) {
  var rng = random.new(seed)
  (radius, step) = (20_000.0 * F64(100).pow(rng.float()), 600.0 + 5000.0 * rng.float())
  points = List.filled_by(30, count => {
    angle = F64(count) * min(step / radius, 0.2)
    Vector { x: angle.cos(), y: angle.sin() }.times(radius).label()
  })

  expect traced("line {points.join(" ")}") == points.join(" ")
}
