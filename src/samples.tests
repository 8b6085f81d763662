// Slopes and measurements that several modules' tests share.
import random
import vectors { vec2, vec3 }
import ./survey { Place, Point, Slope, Survey, parse }

// Takes each edge as in "0 0 4, 40 0 4".
pub fn slope_of(crest: Str, toe: Str) -> Slope {
  parse("slope\ncrest\n{crest}\ntoe\n{toe}".replace(", ", "\n")).slopes[0]
}

// Points anywhere in a square of 30 m, so the edges may cross, double back, repeat a point or
// close.
pub fn tangled_slope(edit rng: random.Rng) -> Slope {
  is_ring = rng.below(4) == 0
  crest = tangled_edge(edit rng, is_ring)
  Slope { name: "tangled", crest, toe: tangled_edge(edit rng, is_ring) }
}

fn tangled_edge(edit rng: random.Rng, is_ring: Bool) -> List<Point> {
  var points = List<Point>()
  while points.size < 2 or points.all(point => point.xy() == points[0].xy()) or rng.below(3) > 0 {
    points.push(vec3(F64(rng.below(6) * 6), F64(rng.below(6) * 6), F64(rng.below(5))))
  }

  if is_ring { points + [points[0]] } else { points }
}

pub fn distance_to_line(place: Place, line: [Point]) -> F64 {
  var least = F64.infinity()
  for at in 1..line.size {
    (start, side) = (line[at - 1].xy(), (line[at] - line[at - 1]).xy())
    along = if side == vec2(0.0, 0.0) { 0.0 } else { side.dot(place - start) / side.dot(side) }
    least = least.min_ignoring_nan((start + side * along.clamp(0.0, 1.0) - place).length())
  }

  least
}

// Two tangled slopes, a ramp and a label, all on top of each other.
pub fn tangled_survey(seed: u32) -> Survey {
  var rng = random.new(seed)
  first = tangled_slope(edit rng)
  second = tangled_slope(edit rng)
  ramp = small_outline(edit rng)
  Survey { slopes: [first, second], ramps: [ramp], labels: [small_outline(edit rng)] }
}

fn small_outline(edit rng: random.Rng) -> List<Place> {
  corner = vec2(rng.float(), rng.float()) * 22.0
  List.filled_by(4, _ => corner + vec2(rng.float(), rng.float()) * 8.0)
}
