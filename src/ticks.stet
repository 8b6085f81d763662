// Decides where a slope's ticks would go if nothing were in their way.
import ./pairing { Rung }
import ./paper { Paper, floor }
import ./places { Place, Point }
import ./row { Ends, Row }
import ./stroke { Nib, root_search }
import ./tick { Tick }
import ./tolerances { level_tolerance }

// These are in millimeters of paper.
const steepest_spacing = 1.0
const flattest_spacing = 4.0
const closest_heads = 0.9    // A fan is no tighter than this where its ticks start.
const tip_gap = 0.3          // A long tick stops this far short of the lower edge.
const widest_slope = 1000.0  // One mistyped point can make a slope look kilometers wide.

// Returns the ticks in order along the row. Those at even indexes are the long ones.
pub fn along(row: Row, paper: Paper) -> List<Tick> {
  claim every tick in result { runs_downhill(tick, row.rungs, paper) }

  rungs = row.rungs
  var totals: List<F64> = [0.0]
  for at in 1..rungs.size {
    totals.push(totals[at - 1] + spacings_between(rungs[at - 1], rungs[at], paper))
  }

  // The spacing is stretched a little to fit. A ring needs an even count to keep alternating.
  total = totals[rungs.size - 1]
  if total == 0.0 { return [] }
  count = max(1, if row.is_ring { 2 * floor(total / 2.0 + 0.5) } else { floor(total + 0.5) })
  positions = List.filled_by(count, number => (F64(number) + 0.5) / F64(count) * total)

  // A gap may leave a ring with an odd count after all, so that's where its ticks begin and end.
  first = if row.is_ring {
    positions.find_where(position => tick_at(row, totals, position, true, paper) is none) else 0
  } else {
    0
  }

  var ticks = List<Tick>()
  for position in positions[first..] + positions[..first] {
    tick = tick_at(row, totals, position, ticks.size % 2 == 0, paper) else continue
    ticks.push(tick)
  }

  ticks
}

// The position is in spacings from the row's start, and the totals give those of its rungs.
fn tick_at(row: Row, totals: [F64], position: F64, is_long: Bool, paper: Paper) -> Tick? {
  claim if result is some(tick) { runs_downhill(tick, row.rungs, paper) }

  at = totals.partition_point(total => total < position)
  fraction = (position - totals[at - 1]) / (totals[at] - totals[at - 1])
  rung = row.rungs[at - 1].mix(row.rungs[at], fraction)
  if heads_behind_its_edge(rung, row, at, paper) { return none }
  if row.reach is :parts(ends) and is_left_blank(rung, ends[at], paper) { return none }
  tick_on(rung, is_long, paper)
}

// A part also gets no tick if it has a ramp at its lower end, and is too narrow for the shortest
// one. That would usually be dropped for touching the ramp, but could begin beyond a thin one.
fn is_left_blank(part: Rung, ends: Ends, paper: Paper) -> Bool {
  (high, low) = if part.fall() > 0.0 { (ends.crest, ends.toe) } else { (ends.toe, ends.crest) }
  is_narrow = paper.to_pixels(part.span()).length() < F64(Nib.new(paper).shortest)
  high is :bare_side(_) or low is not :edge and is_narrow
}

// Whether a tick would leave the higher edge on the side where there's no slope, or cross to that
// side at a corner before its ink has begun. Its rung comes just before the one at `at`.
fn heads_behind_its_edge(rung: Rung, row: Row, at: Int, paper: Paper) -> Bool {
  toe_side = row.toe_side else return false
  (high, low) = high_and_low(rung) else return false
  (rungs, is_crest_higher) = (row.rungs, rung.fall() > 0.0)
  downhill_side = if is_crest_higher { toe_side } else { toe_side.opposite() }
  direction = (low - high).xy().normalize_or_zero()
  reach = F64(root_search) / 2.0 / paper.pixels_per_meter()

  first = rungs[..at].find_last_where(
    other => offset(other, is_crest_higher, high).length() > reach
  ) else 0
  for next in first + 1..rungs.size {
    (from, to) =
      (offset(rungs[next - 1], is_crest_higher, high), offset(rungs[next], is_crest_higher, high))
    if next > at and from.length() > reach { break }
    downhill = downhill_side.across(to - from)
    if downhill.dot(direction) >= 0.0 { continue }

    // The other face of a ridge that has no width is at a distance of 0, give or take rounding.
    distance = downhill.dot(from) / downhill.dot(direction)
    is_in_the_way = direction.cross(from) * direction.cross(to) <= 0.0 and 1e-6 < distance <= reach
    if next == at or is_in_the_way { return true }
  }

  false
}

// Returns the way from a point to one end of a rung, in plan.
fn offset(rung: Rung, is_on_crest: Bool, point: Point) -> Place {
  ((if is_on_crest { rung.crest } else { rung.toe }) - point).xy()
}

// Returns none where the slope is level, or has no width.
fn tick_on(rung: Rung, is_long: Bool, paper: Paper) -> Tick? {
  claim if result is some(tick) { starts_at_top(tick, rung, paper) }

  (high, low) = try high_and_low(rung)
  start = paper.to_pixels(high.xy())
  span = paper.to_pixels((low - high).xy())
  width = span.length().min_ignoring_nan(paper.pen(widest_slope))
  long = width - paper.pen(tip_gap).min_ignoring_nan(width / 10.0)
  Tick { start, direction: try span.normalize(), length: if is_long { long } else { width / 2.0 } }
}

// Whether the tick starts at the rung's higher end, and points at its lower one.
spec fn starts_at_top(tick: Tick, rung: Rung, paper: Paper) -> Bool {
  any (high, low) in [(rung.crest, rung.toe), (rung.toe, rung.crest)] {
    high.z > low.z
      and identical(tick.start, paper.to_pixels(high.xy()))
      and identical(some(tick.direction), paper.to_pixels((low - high).xy()).normalize())
  }
}

// Whether it does so on a rung that's mixed from two neighbors in the row.
spec fn runs_downhill(tick: Tick, rungs: [Rung], paper: Paper) -> Bool {
  any at in 1..rungs.size, fraction: F64 {
    starts_at_top(tick, rungs[at - 1].mix(rungs[at], fraction), paper)
  }
}

fn high_and_low(rung: Rung) -> (Point, Point)? {
  claim if result is some((high, low)) { high.z > low.z }
  claim if result is some(ends) {
    identical(ends, (rung.crest, rung.toe)) or identical(ends, (rung.toe, rung.crest))
  }

  if rung.fall() > level_tolerance { return (rung.crest, rung.toe) }
  if rung.fall() < -level_tolerance { return (rung.toe, rung.crest) }
  none
}

// Returns how many ticks belong between two rungs, as a fraction. Distances are measured square to
// the ticks, on the higher edge, or halfway down where a fan opens out.
fn spacings_between(from: Rung, to: Rung, paper: Paper) -> F64 {
  middle = from.mix(to, 0.5)
  span = (middle.toe - middle.crest).xy()
  across = span.normalize_or_zero().perpendicular() * paper.pixels_per_meter()
  on_crest = across.dot((to.crest - from.crest).xy()).abs()
  on_toe = across.dot((to.toe - from.toe).xy()).abs()
  on_top = if middle.fall() >= 0.0 { on_crest } else { on_toe }
  widest = on_top.max_ignoring_nan((on_crest + on_toe) / 2.0)
  (widest / paper.pen(spacing(middle.fall().abs(), span.length()))).min_ignoring_nan(
    on_top / paper.pen(closest_heads)
  )
}

// A slope of 1 in n has ticks (n + 1) / 2 millimeters apart, within the limits.
fn spacing(rise: F64, run: F64) -> F64 {
  if rise == 0.0 { return flattest_spacing }
  ((run / rise + 1.0) / 2.0).clamp(steepest_spacing, flattest_spacing)
}
