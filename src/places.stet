// Places on the ground, and measuring between them.
import vectors { Vec2, Vec3 }

// Meters east, meters north and, for a Point, the height in meters.
pub type Place = Vec2<F64>
pub type Point = Vec3<F64>

// The corners of a polygon, in order. The last one is joined to the first. It may touch itself, but
// only at points.
pub type Outline = List<Place>

pub fn distance_to_side(place: Place, from: Place, to: Place) -> F64 {
  along = (to - from).normalize_or_zero()
  (from + along * along.dot(place - from).clamp(0.0, (to - from).length()) - place).length()
}

// Returns how far along the way from one place to another it crosses the line through two more, or
// none if it doesn't. A place that's on the line counts as being on its right.
pub fn fraction_to_line(from: Place, to: Place, start: Place, end: Place) -> F64? {
  (before, after) = ((end - start).cross(from - start), (end - start).cross(to - start))
  if (before > 0.0) == (after > 0.0) { none } else { before / (before - after) }
}
