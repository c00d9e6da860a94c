// The bands that are over a place, which change as a line crosses the sides of their polygons.

// A leg whose band covers a place. `shapes` has a bit for each of its polygons that does.
pub data Cover { leg: Int, shapes: u8 }

pub fn outline_bit(index: Int) -> u8 { 1 << index }
pub fn face_bit(index: Int) -> u8 { 4 << index }
pub fn Cover.is_face(self) -> Bool { @shapes >= face_bit(0) }

// A line crosses each polygon twice, so it doesn't matter which of the two sides comes first.
pub inline fn toggle_cover(edit covers: List<Cover>, change: Cover) {
  index = covers.find_where(cover => cover.leg == change.leg) else return covers.push(change)
  covers[index].shapes ^= change.shapes
  if covers[index].shapes == 0 { covers.swap_remove(index) }
}
