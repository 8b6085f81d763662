// What README.md says a slope's outline is, worked out slowly and without the pairing.
import vectors { Vec3 }
import ./crossing { Tangle, tangle_of }
import ./edge { Edge }
import ./places { Place, Point }
import ./plain_geometry { distance_to_line }
import ./survey { Slope }

// Returns the closed lines around the slope's ground. If the rules come to a tie, there's a list of
// them for each way of joining its ends.
pub fn allowed_for(slope: Slope) -> List<List<List<Point>>> {
  if [slope.crest, slope.toe].all(edge => edge[0].xy() == edge[edge.size - 1].xy()) {
    return [[slope.crest, slope.toe]]
  }

  toes = [slope.toe, slope.toe.reversed()]
  joins = toes.map(toe => slope.crest + toe.reversed() + [slope.crest[0]])
  tangles = joins.map(join => Int(plain_tangle(join)))
  if tangles[0] != tangles[1] { return [[joins[Int(tangles[1] < tangles[0])]]] }

  distances = toes.map(toe => distance_between(slope.crest, toe))
  [0, 1].filter(way => distances[way] < distances[1 - way] + 1e-6).map(way => [joins[way]])
}

// Takes what `allowed_for` returns. Whether the way between two places may leave the slope.
pub fn is_left_by(from: Place, to: Place, grounds: [List<List<Point>>]) -> Bool {
  grounds.any(borders => {
    borders.count(border => Edge.new(border).covers(from.mix(to, 0.5))) != 1
      or borders.any(border => crosses(from.mix(to, 1e-7), to.mix(from, 1e-7), border))
  })
}

pub fn crosses(from: Place, to: Place, line: [Point]) -> Bool {
  way = [Vec3.of(from, 0.0), Vec3.of(to, 0.0)]
  (line.size - 1).any_below(at => {
    is_across(way, [line[at], line[at + 1]]) and is_across([line[at], line[at + 1]], way)
  })
}

// If it only touches itself, this asks the real code, whose own tests cover that.
fn plain_tangle(closed_line: [Point]) -> Tangle {
  sides = List.filled_by(closed_line.size - 1, at => [closed_line[at], closed_line[at + 1]])
  if sides.any(one => sides.any(other => is_across(one, other) and is_across(other, one))) {
    return :crossed
  }

  is_touching = closed_line.any(corner => {
    sides.count(side => distance_to_line(corner.xy(), side) < 1e-9) > 2
  })

  if is_touching { tangle_of(closed_line) } else { :clear }
}

// Whether a side has an end to the left of a line, and one to the right of it.
pub fn is_across(side: [Point; 2], line: [Point; 2]) -> Bool {
  along = (line[1] - line[0]).xy()
  along.cross((side[0] - line[0]).xy()) * along.cross((side[1] - line[0]).xy()) < 0.0
}

// Adds up the distances at equal fractions of their lengths.
fn distance_between(crest: [Point], toe: [Point]) -> F64 {
  var total = 0.0
  for part in 0..=64 {
    total += (place_on(crest, F64(part) / 64.0) - place_on(toe, F64(part) / 64.0)).length()
  }

  total
}

fn place_on(line: [Point], fraction: F64) -> Place {
  sides = List.filled_by(line.size - 1, at => (line[at + 1] - line[at]).xy())
  var left = 0.0
  for side in sides { left += side.length() * fraction }
  for at, side in sides {
    if left < side.length() { return line[at].xy() + side * (left / side.length()) }
    left -= side.length()
  }

  line[line.size - 1].xy()
}
