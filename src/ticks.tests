import random
import vectors { vec2 }
import ./pairing
import ./plain_geometry { distance_to_line, on_ground }
import ./reversals
import ./samples { slope_of, tangled_slope }

// A meter of ground is a millimeter of paper, and ten pixels.
const tenths = Paper { scale: 1000, dpi: 254 }

fn ticks_of(crest: Str, toe: Str) -> List<Tick> {
  along(Row.whole(pairing.pair(slope_of(crest, toe))), tenths)
}

test "long and short ticks alternate, evenly spaced, straight downhill" {
  ticks = ticks_of("0 0 4, 40 0 4", "0 -12 0, 40 -12 0")
  expect ticks.size == 20
  for at, tick in ticks {
    expect (tick.start - vec2(10.0 + 20.0 * F64(at), 0.0)).length() < 0.01
    expect (tick.direction - vec2(0.0, 1.0)).length() < 0.001
    expect tick.length.is_near(if at % 2 == 0 { 117.0 } else { 60.0 }, 0.01)
  }
}

fn count_with_fall(meters: F64) -> Int {
  ticks_of("0 0 {meters}, 60 0 {meters}", "0 6 0, 60 6 0").size
}

test count_with_fall {
  30.0  => 60
  6.0   => 60
  3.0   => 40
  2.0   => 30
  -2.0  => 30
  0.01  => 15
  0.004 => 0
  0.0   => 0
}

// Both are in millimeters.
type Height = Int where -99_000_000_000 <= it <= 99_000_000_000
type Fall = Int where -6 <= it <= 6

test "edges within 5 mm have no ticks and aren't listed, at any height, and others do" (
  height: Height,
  fall: Fall,
) {
  (top, foot) = (F64(height + fall) / 1000.0, F64(height) / 1000.0)
  slope = slope_of("0 0 {top}, 60 0 {top}", "0 6 {foot}, 60 6 {foot}")
  ladder = pairing.pair(slope)
  expect along(Row.whole(ladder), tenths).size == if fall.abs() > 5 { 15 } else { 0 }
  expect reversals.report(slope, ladder).size == Int(fall < -5)
}

test "ticks change edges where the heights cross" {
  ticks = ticks_of("0 0 4, 80 0 -4", "0 -8 0, 80 -8 0")
  expect ticks.size > 20
  for tick in ticks {
    (start, direction) = if tick.start.x < 400.0 { (0.0, 1.0) } else { (80.0, -1.0) }
    expect tick.start.y.is_near(start, 0.01) and tick.direction.y.is_near(direction, 0.01)
  }
}

test "a ring has as many short ticks as long ones" {
  side = each(20..30)
  crest = "0 0 3, {side} 0 3, {side} 20 3, 0 20 3, 0 0 3"
  expect ticks_of(crest, "-5 -5 0, 35 -5 0, 35 25 0, -5 25 0, -5 -5 0").size % 2 == 0
}

// Takes a ring's ticks, which are given as long or short by their indexes. Each whose neighbor is
// beside it, and not beyond a gap, has to differ from that neighbor.
fn expect_alternation_around(ticks: [Tick]) {
  for at, tick in ticks {
    next = (at + 1) % ticks.size
    expect at % 2 != next % 2 or (ticks[next].start - tick.start).length() > 45.0
  }
}

test "a ring that's level for a stretch has no two long ticks side by side" {
  crest = "-10 -10 3, 11 -10 3, 10 10 3, 6 10 0, -6 10 0, -10 10 3, -10 -10 3"
  expect_alternation_around(ticks_of(crest, "-15 -15 0, 15 -15 0, 15 15 0, -15 15 0, -15 -15 0"))
}

type Extra = Int where 0 <= it <= 20

test "no ring has two long ticks side by side, wherever it's level" (
  before: Extra,
  level: Extra,
  after: Extra,
  is_pit: Bool,
) {
  (from, to) = (before + 2, before + level + 12)
  (east, z) = (to + after + 2, if is_pit { -3 } else { 3 })
  inner = "0 0 {z}, {from} 0 0, {to} 0 0, {east} 0 {z}, {east} 30 {z}, 0 30 {z}, 0 0 {z}"
  outer = "-5 -5 0, {east + 5} -5 0, {east + 5} 35 0, -5 35 0, -5 -5 0"
  ticks = if is_pit { ticks_of(outer, inner) } else { ticks_of(inner, outer) }
  expect ticks.size > 40
  expect_alternation_around(ticks)
}

test "every tick starts on the higher edge, whichever that is" (seed: u32, is_crest_higher: Bool) {
  var rng = random.new(seed)
  var slope = tangled_slope(edit rng)
  for edit point in slope.crest {
    point.z += if is_crest_higher { 5.0 } else { -5.0 }
  }

  (higher, lower) = if is_crest_higher {
    (slope.crest, slope.toe)
  } else {
    (slope.toe, slope.crest)
  }

  for at, tick in along(Row.whole(pairing.pair(slope)), tenths) {
    expect distance_to_line(on_ground(tick.start, tenths), higher) < 1e-6
    if at % 2 == 1 {
      foot = tick.start + tick.direction * (2.0 * tick.length)
      expect distance_to_line(on_ground(foot, tenths), lower) < 1e-6
    }
  }
}

expect ticks_of("0 0 1, 9 0 1", "0 0 0, 9 0 0") == []
expect ticks_of("0 0 1, 9 0 1", "0 9e6 0, 9 9e6 0").all(tick => tick.length < 10_000.0)
