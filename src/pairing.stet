// Pairs positions along a slope's two edges, like the rungs of a ladder. It works on the ground, so
// the pairs are the same at every scale.
import math { pi }
import ./align
import ./crossing { is_line_blocked, tangle_of }
import ./edge { Edge, Side }
import ./exact
import ./nesting { Nest }
import ./places { Outline, Place, Point }
import ./survey { Direction, Slope }

// The edges are sampled this many times in the slope's average width. For square rungs, even a
// short edge needs enough samples to show which way it faces. The other two limits keep a slope
// with hardly any width, or a huge one with few points, from needing millions of samples.
const samples_per_width = 4.0
const samples_per_edge = 32.0
const finest_step = 0.1
const max_samples_per_point = 1000.0

// Positions between samples are whole numbers of these parts, so that averaging them is exact.
const sample_parts = 1024

// An open slope only gives up its shortest rungs if both edges turn by this many radians, and
// square rungs keep this much more of them from going astray.
const least_head_turn = 0.75 * pi
const least_gain = 0.05

pub data Rung { crest: Point, toe: Point }

// Both edges of a ring are closed. If one lies inside the other, it's a mound or a pit.
pub type Form = open | mound | pit | unnested_ring

pub data Ladder {
  // These never go back along either edge. There's one at every surveyed point, so both edges are
  // straight from each rung to the next.
  rungs: List<Rung>,
  form: Form,
  is_toe_backward: Bool,  // The toe was surveyed in the opposite direction to the crest.

  // Where the outline may take in ground behind an edge, such as a crown, this is the side of the
  // crest that the slope is really on.
  toe_side: Side? = none,
}

pub fn Rung.mix(self, next: Rung, fraction: F64) -> Rung {
  Rung { crest: @crest.mix(next.crest, fraction), toe: @toe.mix(next.toe, fraction) }
}

// Returns the way from the crest to the toe, in plan.
pub fn Rung.span(self) -> Place { (@toe - @crest).xy() }

// Returns the place that's a fraction of the way from the crest to the toe.
pub fn Rung.place_at(self, depth: F64) -> Place { @crest.mix(@toe, depth).xy() }

// This is negative if the toe is higher.
pub fn Rung.fall(self) -> F64 { @crest.z - @toe.z }

pub fn Ladder.is_ring(self) -> Bool { @form is not :open }

// Returns the same ring, starting with the rung at one of its crest's points.
pub fn Ladder.started_at(self, point: Point) -> Ladder {
  start = @rungs.find_where(rung => rung.crest == point) else panic("there's a rung at every point")
  Ladder { ..self, rungs: @rungs[start..] + @rungs[1..start + 1] }
}

pub fn pair(slope: Slope) -> Ladder {
  // A stated direction is never overruled on an open slope.
  claim if slope.stated_direction is some(stated) and not result.is_ring() {
    result.is_toe_backward == (stated is :backward)
  }

  crest = Edge.new(slope.crest)
  toe = Edge.new(slope.toe)
  if not (crest.is_closed() and toe.is_closed()) { return pair_open(slope, crest, toe) }
  match nesting.find(crest, toe) {
    some(nest) => pair_around(crest, toe, nest)
    none => pair_unnested(crest, toe)
  }
}

fn pair_open(slope: Slope, crest: Edge, toe: Edge) -> Ladder {
  is_toe_backward = (slope.stated_direction else guess_direction(slope, crest, toe)) is :backward
  rungs = open_rungs(
    crest,
    if is_toe_backward { toe.reversed() } else { toe },
    outline_of(slope, is_toe_backward),
  )
  Ladder { rungs, form: :open, is_toe_backward, toe_side: side_if_overrun(slope, rungs) }
}

fn guess_direction(slope: Slope, crest: Edge, toe: Edge) -> Direction {
  by_distance = seems_backward(crest, toe)
  if by_distance != is_misjoined(slope, by_distance) { :backward } else { :forward }
}

// If one edge goes on around a bend after the other has ended, the line that joins their ends cuts
// through an edge. Or it cuts the other such line, which a guess avoids but a stated direction may
// not. The ground behind it may be far larger than the slope, so this only counts the parts where
// both edges move on.
fn side_if_overrun(slope: Slope, rungs: [Rung]) -> Side? {
  (first, last) = (rungs[0], rungs[rungs.size - 1])
  cuts_an_edge = [first, last].any(end => {
    is_line_blocked(end.crest, end.toe, slope.crest)
      or is_line_blocked(end.crest, end.toe, slope.toe)
  })

  cuts_other_end = slope.stated_direction is not none
    and is_line_blocked(first.crest, first.toe, [last.crest, last.toe])
  if not (cuts_an_edge or cuts_other_end) { return none }
  var leftward = 0.0
  for at in 1..rungs.size {
    (on_crest, on_toe) = sweep(rungs[at - 1], rungs[at], :left)
    if on_crest * on_toe > 0.0 {
      leftward += if on_crest.abs() < on_toe.abs() { on_crest } else { on_toe }
    }
  }

  if leftward == 0.0 { return none }
  if leftward > 0.0 { Side.left } else { Side.right }
}

// The shortest rungs suit nearly every open slope, but around a short head they may cross the
// crown. Then they're kept square to the edges, as on a mound.
fn open_rungs(crest: Edge, toe: Edge, outline: [Point]) -> List<Rung> {
  shortest = rungs_between(crest, toe, :shortest)
  if not go_around_a_head(crest, toe) { return shortest }

  toe_side: Side = if exact.double_area(outline) > 0 { :left } else { :right }
  to_beat = share_astray(shortest, toe_side) - least_gain
  if to_beat <= 0.0 or tangle_of(outline) is not :clear { return shortest }
  square = rungs_between(crest, toe, :square(toe_side))
  if share_astray(square, toe_side) < to_beat { square } else { shortest }
}

fn go_around_a_head(crest: Edge, toe: Edge) -> Bool {
  turn = crest.total_turn()
  turn.abs() > least_head_turn and toe.total_turn() * turn / turn.abs() > least_head_turn
}

// Returns the share of the rungs that meet an edge from outside the slope, going by the ground
// that they sweep out sideways.
fn share_astray(rungs: [Rung], toe_side: Side) -> F64 {
  var astray = 0.0, total = 0.0
  for at in 1..rungs.size {
    (on_crest, on_toe) = sweep(rungs[at - 1], rungs[at], toe_side)
    swept = on_crest.abs() + on_toe.abs()
    total += swept
    if on_crest < 0.0 or on_toe < 0.0 { astray += swept }
  }

  if astray == 0.0 { 0.0 } else { astray / total }
}

// Returns how far a rung has moved sideways from an earlier one, on the crest and on the toe. It's
// negative on an edge that the rung meets from outside the slope.
pub fn sweep(from: Rung, to: Rung, toe_side: Side) -> (F64, F64) {
  direction = (to.toe - to.crest).xy().normalize_or_zero()
  (
    toe_side.across((to.crest - from.crest).xy()).dot(direction),
    toe_side.across((to.toe - from.toe).xy()).dot(direction),
  )
}

fn pair_unnested(crest: Edge, toe: Edge) -> Ladder {
  // The first rung is fixed, so it's put where no fan needs to move it.
  first = crest.started_on_a_straight()
  second = toe.started_near(first.points[0].xy())
  is_toe_backward = seems_backward(first, second)
  rungs = rungs_between(first, if is_toe_backward { second.reversed() } else { second }, :shortest)
  Ladder { rungs, form: :unnested_ring, is_toe_backward }
}

fn pair_around(crest: Edge, toe: Edge, nest: Nest) -> Ladder {
  from_straight = crest.started_on_a_straight()
  (first, second) = nesting.started_at_a_narrows(
    from_straight,
    if nest.is_toe_backward { toe.reversed() } else { toe },
    nest.toe_side,
  )
  ladder = Ladder {
    rungs: rungs_between(first, second, :square(nest.toe_side)),
    form: if nest.is_pit { :pit } else { :mound },
    is_toe_backward: nest.is_toe_backward,
    toe_side: nest.toe_side,
  }

  // The list knows any ring by its first rung, which shouldn't depend on where the toe is.
  ladder.started_at(from_straight.points[0])
}

// Whether joining an open slope's ends the other way would give it a less tangled outline.
fn is_misjoined(slope: Slope, is_toe_backward: Bool) -> Bool {
  other = tangle_of(outline_of(slope, not is_toe_backward))
  other is not :crossed and other.is_better_than(tangle_of(outline_of(slope, is_toe_backward)))
}

// Returns the corners of an open slope's ground: along the crest, and back along the toe.
fn outline_of(slope: Slope, is_toe_backward: Bool) -> List<Point> {
  slope.crest + if is_toe_backward { slope.toe } else { slope.toe.reversed() }
}

// Returns the outlines that the slope lies between, or just the one that it lies in.
pub fn borders_of(slope: Slope, ladder: Ladder) -> List<Outline> {
  borders: List<List<Point>> = if ladder.is_ring() {
    [slope.crest, slope.toe]
  } else {
    [outline_of(slope, ladder.is_toe_backward)]
  }

  borders.map(border => border.map(point => point.xy()))
}

fn seems_backward(crest: Edge, toe: Edge) -> Bool {
  separation(crest, toe.reversed()) < separation(crest, toe)
}

// Measures how far apart two edges are, at equal fractions of their lengths.
fn separation(crest: Edge, toe: Edge) -> F64 {
  toe_places = toe.divided(64)
  var total = 0.0
  for at, place in crest.divided(64) { total += (place - toe_places[at]).length() }
  total
}

// What rungs should be. To keep them square to the edges takes the side that the toe is on.
type Aim = shortest | square(Side)

fn rungs_between(crest: Edge, toe: Edge, aim: Aim) -> List<Rung> {
  rungs_at(crest, toe, paired_stations(crest, toe, aim))
}

// Returns pairs of stations, on the crest and on the toe, from their starts to their ends.
fn paired_stations(crest: Edge, toe: Edge, aim: Aim) -> List<(F64, F64)> {
  step = sampling_step(crest, toe, aim)
  (crest_parts, toe_parts) = (count_of(crest.length() / step), count_of(toe.length() / step))
  (first, second) = (crest.divided(crest_parts), toe.divided(toe_parts))
  walk = match aim {
    :shortest => align.best_walk(first, second)
    :square(toe_side) => align.best_square_walk(first, second, toe_side)
  }

  // The shortest rungs all meet in a bend's inner corner. Averaging over about the slope's width
  // spreads them into a fan, and doing it twice eases into that.
  widths = List.filled_by(walk.size, at => (first[walk[at]] - second[at - walk[at]]).length())
  radii = gentle_radii(widths.map(width => count_of(width / step)))
  positions = averaged(averaged(refined(walk, first, second), radii), radii)
  List.filled_by(
    positions.size,
    at => (
      crest.length() * (F64(positions[at]) / F64(crest_parts * sample_parts)),
      toe.length() * (F64(at * sample_parts - positions[at]) / F64(toe_parts * sample_parts)),
    ),
  )
}

fn sampling_step(crest: Edge, toe: Edge, aim: Aim) -> F64 {
  outline = (crest.points + toe.points.reversed()).map(point => (point - crest.points[0]).xy())
  var double_area = 0.0
  for at in 1..outline.size { double_area += outline[at - 1].cross(outline[at]) }
  both_lengths = crest.length() + toe.length()
  width = double_area.abs() / both_lengths
  coarsest = match aim {
    :shortest => F64.infinity()
    :square(_) => crest.length().min_ignoring_nan(toe.length()) / samples_per_edge
  }

  (width / samples_per_width).min_ignoring_nan(coarsest)
    .max_ignoring_nan(both_lengths / F64(outline.size) / max_samples_per_point)
    .max_ignoring_nan(finest_step)
}

fn count_of(amount: F64) -> Int {
  amount.ceil().to_int() else panic("a survey's distances are finite")
}

// A walk only knows whole samples, which would tilt the rungs by several degrees. This slides each
// rung's ends in opposite directions, by up to a sample, to where it's shortest.
fn refined(walk: [Int], first: [Place], second: [Place]) -> List<Int> {
  var positions = List<Int>()
  for step, at in walk {
    span = first[at] - second[step - at]
    var position = at * sample_parts, shortest = span.length_squared()
    for direction in [-1, 1] {
      neighbor = at + direction
      if not (0 <= neighbor < first.size and 0 <= step - neighbor < second.size) { continue }
      change = first[neighbor] - second[step - neighbor] - span
      if change.dot(span) >= 0.0 { continue }
      fraction = (-change.dot(span) / change.length_squared()).clamp(0.0, 1.0)
      slid = (span + change * fraction).length_squared()
      if slid < shortest {
        shortest = slid
        position = at * sample_parts + direction * count_of(fraction * F64(sample_parts))
      }
    }

    // Neither edge may go backward.
    previous = positions.last() else 0
    positions.push(position.clamp(previous, previous + sample_parts))
  }

  positions
}

// Lowers the radii until they're 0 at both ends, and neighbors differ by at most 1. Then no window
// starts or ends before the last one did, so averaging keeps the positions in order.
fn gentle_radii(take radii: List<Int>) -> List<Int> {
  radii[0] = 0
  radii[radii.size - 1] = 0
  for at in 1..radii.size { radii[at] = min(radii[at], radii[at - 1] + 1) }
  for at in reverse 1..radii.size { radii[at - 1] = min(radii[at - 1], radii[at] + 1) }
  radii
}

fn averaged(positions: [Int], radii: [Int]) -> List<Int> {
  var sums: List<Int> = [0]
  for at, position in positions { sums.push(sums[at] + position) }
  List.filled_by(positions.size, at => {
    (sums[at + radii[at] + 1] - sums[at - radii[at]]) / (2 * radii[at] + 1)
  })
}

// Returns a rung at each pair of stations, and at each surveyed point between them.
fn rungs_at(crest: Edge, toe: Edge, stations: [(F64, F64)]) -> List<Rung> {
  var rungs: List<Rung> = [Rung { crest: crest.points[0], toe: toe.points[0] }]
  var crest_segment = 0, toe_segment = 0
  for at in 1..stations.size {
    ((crest_from, toe_from), (crest_to, toe_to)) = (stations[at - 1], stations[at])
    loop {
      crest_turn = fraction_to_turn(crest, crest_segment, crest_from, crest_to)
      toe_turn = fraction_to_turn(toe, toe_segment, toe_from, toe_to)
      if crest_turn is some(fraction) and fraction <= (toe_turn else 1.0) {
        crest_segment += 1
        opposite = toe.point_on(toe_segment, toe_from + (toe_to - toe_from) * fraction)
        rungs.push(Rung { crest: crest.points[crest_segment], toe: opposite })
      } else {
        fraction = toe_turn else break
        toe_segment += 1
        opposite = crest.point_on(crest_segment, crest_from + (crest_to - crest_from) * fraction)
        rungs.push(Rung { crest: opposite, toe: toe.points[toe_segment] })
      }
    }

    rungs.push(Rung {
      crest: crest.point_on(crest_segment, crest_to),
      toe: toe.point_on(toe_segment, toe_to),
    })
  }

  rungs
}

// Returns how far between two stations the next segment starts, or none if it isn't between them.
fn fraction_to_turn(edge: Edge, segment: Int, from: F64, to: F64) -> F64? {
  station = edge.stations[segment + 1]
  if segment + 1 == edge.segment_count() or station > to { return none }
  if station > from { (station - from) / (to - from) } else { 0.0 }
}
