// The geometry that tests judge by. It shares nothing with the program's, so that one slip can't be
// in both.
import vectors { vec2, vec3 }
import ./paper { Paper, Pixels }
import ./places { Place, Point }

pub fn pixels_in_a_meter(paper: Paper) -> F64 {
  F64(paper.dpi) * 1000.0 / (25.4 * F64(paper.scale))
}

pub fn on_ground(position: Pixels, paper: Paper) -> Place {
  vec2(position.x, -position.y) / pixels_in_a_meter(paper)
}

expect on_ground(vec2(5.0, 10.0), Paper { scale: 1000, dpi: 127 }) == vec2(1.0, -2.0)

pub fn is_inside(place: Place, closed_line: [Point]) -> Bool {
  var crossings = 0
  for at in 1..closed_line.size {
    (a, b) = (closed_line[at - 1], closed_line[at])
    if (a.y < place.y) != (b.y < place.y)
        and place.x < a.x + (b.x - a.x) * (place.y - a.y) / (b.y - a.y) {
      crossings += 1
    }
  }

  crossings % 2 == 1
}

pub fn at_height(line: [Place], height: F64) -> List<Point> {
  line.map(place => vec3(place.x, place.y, height))
}

pub fn closed(outline: [Place]) -> List<Point> { at_height(outline + outline[..1], 0.0) }

pub fn distance_to_line(place: Place, line: [Point]) -> F64 {
  var least = F64.infinity()
  for at in 1..line.size {
    least = least.min_ignoring_nan(distance_to_side(place, line[at - 1].xy(), line[at].xy()))
  }

  least
}

// Returns the heights that the line has at a place, which may be several or none.
pub fn heights_at(place: Place, line: [Point]) -> List<F64> {
  var heights = List<F64>()
  for at in 1..line.size {
    (from, to) = (line[at - 1], line[at])
    if distance_to_side(place, from.xy(), to.xy()) > 1e-6 { continue }
    length = (to - from).xy().length()
    if length == 0.0 {
      heights.extend([from.z, to.z])
    } else {
      heights.push(from.mix(to, (place - from.xy()).length() / length).z)
    }
  }

  heights
}

pub fn distance_to_side(place: Place, start: Place, end: Place) -> F64 {
  side = end - start
  along = if side == vec2(0.0, 0.0) { 0.0 } else { side.dot(place - start) / side.dot(side) }
  (start + side * along.clamp(0.0, 1.0) - place).length()
}
