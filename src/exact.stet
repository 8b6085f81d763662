// Plane geometry in whole millimeters, which is what a survey is rounded to. Floats can't tell
// whether three places are in line.
import ./places { Point }

// A place in plan, or the way from one place to another.
pub data Millimeters { x: Int, y: Int }

pub fn Millimeters.of(point: Point) -> Millimeters {
  Millimeters { x: from_meters(point.x), y: from_meters(point.y) }
}

fn from_meters(meters: F64) -> Int {
  (meters * 1000.0).round().to_int() else panic("a survey's coordinates are in range")
}

pub fn Millimeters.to(self, other: Millimeters) -> Millimeters {
  Millimeters { x: other.x - @x, y: other.y - @y }
}

pub fn Millimeters.dot(self, other: Millimeters) -> i128 { i128(@x) * other.x + i128(@y) * other.y }

// This is positive if the other points to the left of this one.
pub fn Millimeters.cross(self, other: Millimeters) -> i128 {
  i128(@x) * other.y - i128(@y) * other.x
}

// Returns 1 for a turn to the left, -1 for one to the right, and 0 if the two are in line.
pub fn Millimeters.turn_to(self, other: Millimeters) -> Int { Int(@cross(other).sign()) }

// Returns twice a polygon's area. It's negative if the corners go clockwise.
pub fn double_area(corners: [Point]) -> i128 {
  var total: i128 = 0, previous = Millimeters.of(corners[corners.size - 1])
  for corner in corners {
    next = Millimeters.of(corner)
    total += previous.cross(next)
    previous = next
  }

  total
}
