import ./raster { Polygon, Ring, Vertex }
import ./samples { Degrees }

const fine = Paper { scale: 500, dpi: 400 }
const window = Rect { left: -50, top: -50, right: 50, bottom: 50 }

fn interior_of(corners: [(Int, Int)]) -> Interior {
  ring: Ring = corners.map(((x, y)) => Vertex { x: x * 256 + 128, y: y * 256 + 128 })
  Interior.new(Polygon.new([ring]), window)
}

fn traced(nib: Nib, tick: Tick, slope: Interior) -> List<Rect> {
  var runs = List<Rect>()
  if nib.trace(tick, nib.full_length(tick), window, slope, edit runs) { runs } else { [] }
}

// The plain version: how far a pixel's center is inside the wedge, or outside it if that's
// negative.
fn plain_depth(nib: Nib, tick: Tick, x: Int, y: Int) -> F64 {
  offset = vec2(F64(x) + 0.5, F64(y) + 0.5) - tick.start
  along = offset.dot(tick.direction) + nib.head_radius
  total = nib.head_radius + tick.length + nib.overshoot
  radius = nib.head_radius + (nib.tip_radius - nib.head_radius) * along / total
  along
    .min_ignoring_nan(total - along)
    .min_ignoring_nan(radius - offset.cross(tick.direction).abs())
}

type Length = Int where 11 <= it <= 40

fn expect_plain_wedge(nib: Nib, degrees: Int, length: Int, start: Pixels) {
  angle = F64(degrees).to_radians()
  tick = Tick { start, direction: vec2(angle.cos(), angle.sin()), length: F64(length) }
  runs = traced(nib, tick, interior_of([(-99, -99), (99, -99), (99, 99), (-99, 99)]))
  expect runs.all(run => run.within(nib.bounds(tick)) == run)
  for y in -48..48 {
    in_row = runs.filter(run => run.top == y)
    for x in -48..48 {
      depth = plain_depth(nib, tick, x, y)
      if depth.abs() > 1e-5 { expect in_row.any(run => run.has(x, y)) == (depth > 0.0) }
    }
  }
}

test "in the open, a tick is the pixels whose centers are in its wedge" (
  degrees: Degrees,
  length: Length,
  x: u8,
  y: u8,
) {
  for nib in [Nib.new(fine), Nib.with_clearance(fine)] {
    expect_plain_wedge(nib, degrees, length, vec2(F64(x), F64(y)) / 256.0)
  }
}

test "a tick is the pixels in its wedge along the rows, the columns and the diagonals" {
  expect_plain_wedge(Nib.new(fine), 45 * each(0..8), 40, vec2(0.0, each(0.0, 0.5)))
}

test "a tick tapers from its edge" {
  tick = Tick { start: vec2(0.5, 0.5), direction: vec2(0.0, 1.0), length: 12.0 }
  runs = traced(Nib.new(fine), tick, interior_of([(-20, 0), (20, 0), (20, 20), (-20, 20)]))
  expect runs[0] == Rect.run(1, -2, 3)
  expect runs.map(run => run.width()) == [5, 5, 5, 5, 3, 3, 3, 3, 3, 1, 1, 1]
}

test "a tick stops at a notch in its slope, and doesn't reach back across one" {
  notched = interior_of([(-20, -20), (20, -20), (20, 20), (-20, 20), (-20, 1), (9, 0), (-20, -1)])
  down = vec2(0.0, 1.0)
  across =
    traced(Nib.new(fine), Tick { start: vec2(0.5, -19.5), direction: down, length: 35.0 }, notched)
  expect across.size == 19 and across.all(run => run.top < 0)
  behind =
    traced(Nib.new(fine), Tick { start: vec2(0.5, 0.8), direction: down, length: 15.0 }, notched)
  expect behind.size == 15 and behind.all(run => run.top > 0)
}

test "a tick that heads out of its slope doesn't begin on the far side of the gap" {
  gap = interior_of([(-20, -9), (20, -9), (20, 20), (-20, 20), (-20, 3), (9, 3), (9, 0), (-20, 0)])
  tick = Tick { start: vec2(0.5, 0.5), direction: vec2(0.0, 1.0), length: 15.0 }
  expect traced(Nib.new(fine), tick, gap) == []
}

type Heading = Int where 5 <= it <= 175

test "a tick that heads out of its slope has no ink, even if rounding starts it just inside" (
  degrees: Heading,
  x: u8,
  offset: i8,
) {
  // The edge is the top border of row 0, and the slope is above it.
  corners: [(Int, Int); 4] = [(-20, -20), (20, -20), (20, 0), (-20, 0)]
  ring: Ring = corners.map(((column, row)) => Vertex { x: column * 256, y: row * 256 })
  angle = F64(degrees).to_radians()
  start = vec2(F64(x), F64(offset) / 256.0) / 256.0
  tick = Tick { start, direction: vec2(angle.cos(), angle.sin()), length: 15.0 }
  expect traced(Nib.new(fine), tick, Interior.new(Polygon.new([ring]), window)) == []
}

test "a slope that's thinner than a pixel has no room for a tick" {
  tick = Tick { start: vec2(0.5, 0.5), direction: vec2(0.0, 1.0), length: 1.0 }
  expect traced(Nib.new(fine), tick, interior_of([(-20, 0), (20, 0), (20, 1), (-20, 1)])) == []
}
