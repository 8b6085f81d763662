// Boxes on the ground, for finding out what's near something else.
import vectors { vec2 }
import ./exact { Millimeters }
import ./places { Place }

// In millimeters. The west and south borders are inside it, and the east and north ones aren't.
pub type Bounds { west: Int, south: Int, east: Int, north: Int }

// Returns the smallest box that holds a corner.
pub fn Bounds.at(corner: Millimeters) -> Bounds {
  Bounds { west: corner.x, south: corner.y, east: corner.x + 1, north: corner.y + 1 }
}

// Returns the smallest box of whole meters that holds both places.
pub fn Bounds.around(one: Place, other: Place) -> Bounds {
  (low, high) = (one.min(other), one.max(other))
  Bounds {
    west: whole_meters(low.x) * 1000,
    south: whole_meters(low.y) * 1000,
    east: (whole_meters(high.x) + 1) * 1000,
    north: (whole_meters(high.y) + 1) * 1000,
  }
}

fn whole_meters(meters: F64) -> Int {
  meters.floor().to_int() else panic("a place on the ground is in range")
}

pub fn Bounds.grown_by_meters(self, meters: Int) -> Bounds {
  margin = meters * 1000
  Bounds {
    west: @west - margin,
    south: @south - margin,
    east: @east + margin,
    north: @north + margin,
  }
}

// Returns the smallest box that holds both.
pub fn Bounds.joined(self, other: Bounds) -> Bounds {
  Bounds {
    west: min(@west, other.west),
    south: min(@south, other.south),
    east: max(@east, other.east),
    north: max(@north, other.north),
  }
}

pub fn Bounds.overlaps(self, other: Bounds) -> Bool {
  max(@west, other.west) < min(@east, other.east)
    and max(@south, other.south) < min(@north, other.north)
}

// Takes a place that's inside the box.
pub fn Bounds.nearest_on_border(self, place: Place) -> Place {
  ends = [
    vec2(F64(@west) / 1000.0, place.y),
    vec2(F64(@east) / 1000.0, place.y),
    vec2(place.x, F64(@south) / 1000.0),
    vec2(place.x, F64(@north) / 1000.0),
  ]
  ends.min_by(end => (end - place).length_squared()) else panic("there are four")
}

test "a box around two places reaches out to whole meters" {
  box = Bounds.around(vec2(2.0, -0.5), vec2(0.3, 4.2))
  expect box == Bounds { west: 0, south: -1000, east: 3000, north: 5000 }
  expect box.grown_by_meters(1) == Bounds.around(vec2(-1.0, -2.0), vec2(3.0, 5.0))
  expect box.overlaps(Bounds.at(Millimeters { x: 2999, y: -1000 }))
  expect not box.overlaps(Bounds.at(Millimeters { x: 3000, y: -1000 }))
  expect box.nearest_on_border(vec2(1.0, 4.5)) == vec2(1.0, 5.0)
}
