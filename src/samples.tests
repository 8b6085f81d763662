// Slopes and measurements that several modules' tests share.
import math { tau }
import random
import vectors { vec2, vec3 }
import ./survey { Place, Point, Slope, Survey, parse }

// Takes each edge as in "0 0 4, 40 0 4".
pub fn slope_of(crest: Str, toe: Str) -> Slope {
  parse("slope\ncrest\n{crest}\ntoe\n{toe}".replace(", ", "\n")).slopes[0]
}

// Points anywhere in a square of 30 m, so the edges may cross, double back, repeat a point or
// close.
pub fn tangled_slope(edit rng: random.Rng) -> Slope {
  is_ring = rng.below(4) == 0
  crest = tangled_edge(edit rng, is_ring)
  Slope { name: "tangled", crest, toe: tangled_edge(edit rng, is_ring) }
}

fn tangled_edge(edit rng: random.Rng, is_ring: Bool) -> List<Point> {
  var points = List<Point>()
  while points.size < 2 or points.all(point => point.xy() == points[0].xy()) or rng.below(3) > 0 {
    points.push(vec3(F64(rng.below(6) * 6), F64(rng.below(6) * 6), F64(rng.below(5))))
  }

  if is_ring { points + [points[0]] } else { points }
}

// Returns the slope as it would be read from a survey, with its crest 3 m above its toe.
pub fn surveyed(crest: [Place], toe: [Place]) -> Slope {
  slope_of(
    crest.map(place => "{place.x} {place.y} 3").join(", "),
    toe.map(place => "{place.x} {place.y} 0").join(", "),
  )
}

fn between(edit rng: random.Rng, low: F64, high: F64) -> F64 { low + (high - low) * rng.float() }

fn heading(angle: F64) -> Place { vec2(angle.cos(), angle.sin()) }

// Returns two closed lines that go counterclockwise, and start anywhere. The first is somewhere
// inside the second, and may come within half a meter of it.
pub fn nested_rings(edit rng: random.Rng) -> (List<Place>, List<Place>) {
  outer_radius = between(edit rng, 8.0, 25.0)
  room = 0.6 * outer_radius - 0.5
  radius = 1.5 + (0.8 * room - 1.5) * rng.float().powi(2)  // Small ones are the hardest.
  offset = (room - radius) * rng.float().sqrt()
  center = heading(tau * rng.float()) * offset
  inner = oval(edit rng, radius, 3).map(place => place + center)
  (inner, oval(edit rng, outer_radius, 6))
}

fn oval(edit rng: random.Rng, radius: F64, fewest_corners: Int) -> List<Place> {
  (count, squeeze) = (fewest_corners + rng.below(12), between(edit rng, 0.7, 1.0))
  (start, turn) = (tau * rng.float(), heading(tau * rng.float()))
  List.filled_by(count + 1, at => {
    heading(start + tau * F64(at % count) / F64(count)).times(vec2(1.0, squeeze)).rotate(turn)
      * radius
  })
}

// Both edges go the same way around the head. The last field is the part of the crest that has the
// toe beside it.
pub data Groyne { crest: List<Place>, toe: List<Place>, flanked: List<Place> }

// Each flank has its own width, and each end of each edge is its own distance from the head.
// A stub is little more than a narrow head, in a toe that may be far from it on any side.
pub fn any_groyne(edit rng: random.Rng, is_stub: Bool) -> Groyne {
  (widest_crown, widest_flank, longest) = if is_stub { (1.5, 30.0, 6.0) } else { (4.0, 14.0, 60.0) }
  crown = between(edit rng, 0.8, widest_crown)
  [left, right, front] = List.filled_by(3, _ => crown + between(edit rng, 2.0, widest_flank))
    else panic("there are three")
  ends = List.filled_by(4, _ => between(edit rng, 2.0, longest))
  (mirror, turn) = (vec2(1.0, if rng.below(2) == 0 { 1.0 } else { -1.0 }), tau * rng.float())
  lines = [
    around_head(ends[0], ends[1], crown, crown, crown),
    around_head(ends[2], ends[3], left, right, front),
    around_head(
      ends[0].min_ignoring_nan(ends[2]),
      ends[1].min_ignoring_nan(ends[3]),
      crown,
      crown,
      crown,
    ),
  ].map(line => line.map(place => place.times(mirror).rotate(heading(turn))))
  Groyne { crest: lines[0], toe: lines[1], flanked: lines[2] }
}

fn around_head(start: F64, end: F64, left: F64, right: F64, front: F64) -> List<Place> {
  head = List.filled_by(5, at => {
    heading(tau * F64(2 - at) / 8.0).times(vec2(front, if at < 2 { left } else { right }))
  })

  [vec2(-start, left)] + head + [vec2(-end, -right)]
}

pub fn reversed_if(is_reversed: Bool, line: [Place]) -> List<Place> {
  if is_reversed { line.reversed() } else { line }
}

pub fn distance_to_line(place: Place, line: [Point]) -> F64 {
  var least = F64.infinity()
  for at in 1..line.size {
    (start, side) = (line[at - 1].xy(), (line[at] - line[at - 1]).xy())
    along = if side == vec2(0.0, 0.0) { 0.0 } else { side.dot(place - start) / side.dot(side) }
    least = least.min_ignoring_nan((start + side * along.clamp(0.0, 1.0) - place).length())
  }

  least
}

// Two tangled slopes, a ramp and a label, all on top of each other.
pub fn tangled_survey(seed: u32) -> Survey {
  var rng = random.new(seed)
  first = tangled_slope(edit rng)
  second = tangled_slope(edit rng)
  ramp = small_outline(edit rng)
  Survey { slopes: [first, second], ramps: [ramp], labels: [small_outline(edit rng)] }
}

fn small_outline(edit rng: random.Rng) -> List<Place> {
  corner = vec2(rng.float(), rng.float()) * 22.0
  List.filled_by(4, _ => corner + vec2(rng.float(), rng.float()) * 8.0)
}
