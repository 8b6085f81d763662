// Measures walls from a straight line on the ground.
import vectors { vec2 }
import ./places { Place }
import ./walls { Wall }

pub type Baseline {
  pub readonly from: Place,
  pub readonly to: Place,
  pub readonly length: F64,
  direction: Place,
}

pub fn Baseline.new(from: Place, to: Place) -> Baseline {
  length = (to - from).length()
  Baseline { from, to, length, direction: (to - from) / length }
}

// Returns how many meters along it a place is, and how many to its right.
pub fn Baseline.locate(self, place: Place) -> Place {
  vec2(@direction.dot(place - @from), (place - @from).cross(@direction))
}

// Returns the ends of the stretch of a wall that's in a box, if there is one. The box's corners are
// measured as `locate` does.
pub fn Baseline.clip(self, wall: Wall, low: Place, high: Place) -> List<Place> {
  (from, to) = (@locate(wall.from), @locate(wall.to))
  var first = 0.0, last = 1.0
  for (start, end) in [
    (from.x - low.x, to.x - low.x),
    (from.y - low.y, to.y - low.y),
    (high.x - from.x, high.x - to.x),
    (high.y - from.y, high.y - to.y),
  ] {
    if start < 0.0 and end < 0.0 { return [] }
    if start < 0.0 { first = first.max_ignoring_nan(start / (start - end)) }
    if end < 0.0 { last = last.min_ignoring_nan(start / (start - end)) }
  }

  if first > last { return [] }
  [wall.from.mix(wall.to, first), wall.from.mix(wall.to, last)]
}
