// Turns a tick into pixels: a wedge, trimmed to its slope.
import vectors { vec2 }
import ./paper { Paper, Pixels }
import ./raster { Interior, Polygon }
import ./rect { Rect }
import ./tick { Tick }

part proofs/stroke

// In millimeters of paper.
const head_width = 0.45
const clearance = 0.1
const shortest_tick = 0.7

// In pixels. A tip that's just over a pixel wide never breaks up into dots.
const tip_width = 1.02

// The pixels that an edge passes through aren't inside the slope, so a tick's first pixel is a
// little way from its start. This is how far to look, in half pixels.
pub const root_search = 8

// A tick that leaves its edge at a slant needs that whole search, but its head still reaches back
// to within this many pixels of its start. One that doesn't has jumped to another part of the
// slope.
const head_reach = 2.5

// A tick that's set back has to leave another row of pixels blank, so it gets more of both.
pub const set_back_root_search = 16
const set_back_head_reach = 4.0

fn root_search_for(tick: Tick) -> Int {
  if tick.is_set_back { set_back_root_search } else { root_search }
}

fn head_reach_for(tick: Tick) -> F64 {
  if tick.is_set_back { set_back_head_reach } else { head_reach }
}

// No survey comes near this many pixels. Nothing here may panic, even beyond it, because the proof
// that sheets match is also about the ticks that a sheet never traces.
const farthest = 1 << 50

type Position = Int where -farthest <= it <= farthest

fn floor(x: F64) -> Position { x.floor().to_int_clamped(-farthest, farthest) }

// The sizes of a tick, in pixels.
pub data Nib { head_radius: F64, tip_radius: F64, overshoot: F64, shortest: Size }

pub fn Nib.new(paper: Paper) -> Nib {
  Nib {
    head_radius: paper.pen(head_width) / 2.0,
    tip_radius: tip_width / 2.0,
    overshoot: 0.0,
    shortest: floor(paper.pen(shortest_tick)),
  }
}

// Returns a nib that also covers the white space that should be left around a tick.
pub fn Nib.with_clearance(paper: Paper) -> Nib {
  (nib, extra) = (Nib.new(paper), paper.pen(clearance))
  Nib {
    ..nib,
    head_radius: nib.head_radius + extra,
    tip_radius: nib.tip_radius + extra,
    overshoot: extra,
  }
}

pub fn Nib.full_length(self, tick: Tick) -> Size {
  claim never panics

  max(floor(tick.length) - Int(tick.covered), @shortest)
}

// Returns a rectangle that holds the tick at any length up to its full one.
pub fn Nib.bounds(self, tick: Tick) -> Rect {
  claim never panics

  tip = tick.head() + tick.direction * F64(@full_length(tick))
  pixel_at(tick.head()).joined(pixel_at(tip)).grown(floor(2.0 * @head_radius) + 2)
}

// Replaces `runs` with the tick's pixels in the area, and returns false if the slope has no room
// for it to start. They grow out from its first pixel, a row at a time, so they're all in one
// piece, and can't jump across a narrow crown to another part of the slope.
pub fn Nib.trace(
  self,
  tick: Tick,
  length: Size,
  area: Rect,
  slope: Interior,
  edit runs: List<Rect>,
) -> Bool {
  require slope.window.holds(area)
  claim runs == @shape(tick, length, area, slope.polygon) and result == (runs.size > 0)

  runs.clear()
  wedge = Wedge.new(self, tick, F64(length))
  var guess: Size = 0
  root = wedge.root_run(tick, area, slope, edit guess) else return false
  runs.push(root)
  wedge.grow(root, -1, area, slope, edit guess, edit runs)
  wedge.grow(root, 1, area, slope, edit guess, edit runs)
  if not runs.any(run => distance_to(run, tick.head()) < head_reach_for(tick)) { runs.clear() }
  not runs.is_empty()
}

// What `trace` finds. It doesn't depend on the part of the slope's interior that's been worked out.
pub spec fn Nib.shape(self, tick: Tick, length: Size, area: Rect, ground: Polygon) -> [Rect] {
  opaque

  claim every run in result { is_inside(run, area, ground) }

  wedge = Wedge.new(self, tick, F64(length))
  root = wedge.plain_root(tick, 1, area, ground) else return []
  runs =
    [root] + wedge.plain_growth(root, -1, area, ground) + wedge.plain_growth(root, 1, area, ground)
  if runs.any(run => distance_to(run, tick.head()) < head_reach_for(tick)) { runs } else { [] }
}

// Whether a run has pixels, all of which are in the area and wholly inside the ground.
pub spec fn is_inside(run: Rect, area: Rect, ground: Polygon) -> Bool {
  area.holds(run)
    and run.left < run.right
    and run.bottom == run.top + 1
    and every x in run.left..run.right { ground.encloses(x, run.top) }
}

fn Wedge.root_run(self, tick: Tick, area: Rect, slope: Interior, edit guess: Size) -> Rect? {
  proved require slope.window.holds(area)
  claim result == @plain_root(tick, 1, area, slope.polygon)

  // The start itself is no guide, since rounding may have put it just behind the edge.
  for halves in 1..root_search_for(tick) + 1 {
    pixel = pixel_along(tick, halves)
    if @run_through(pixel.top, pixel.left, pixel.right, area, slope, edit guess) is some(run) {
      return run
    }
  }

  none
}

// Adds a run in each row above or below the root, as long as each touches the last.
fn Wedge.grow(
  self,
  root: Rect,
  step: Int,
  area: Rect,
  slope: Interior,
  edit guess: Size,
  edit runs: List<Rect>,
) {
  proved require slope.window.holds(area) and step is -1 | 1
  claim runs == old runs + @plain_growth(root, step, area, slope.polygon)

  var last = root
  loop {
    invariant runs + @plain_growth(last, step, area, slope.polygon)
      == old runs + @plain_growth(root, step, area, slope.polygon)

    last = @run_through(last.top + step, last.left - 1, last.right + 1, area, slope, edit guess)
      else return
    runs.push(last)
  }
}

// Measures to the middle of the run's nearest pixel.
fn distance_to(run: Rect, position: Pixels) -> F64 {
  claim never panics

  column = position.x.floor().min_ignoring_nan(F64(run.right) - 1.0).max_ignoring_nan(F64(run.left))
  (vec2(column, F64(run.top)) + 0.5 - position).length()
}

fn pixel_along(tick: Tick, halves: Int) -> Rect {
  claim never panics

  pixel_at(tick.head() + tick.direction * (F64(halves) / 2.0))
}

fn pixel_at(position: Pixels) -> Rect {
  Rect.run(floor(position.y), floor(position.x), floor(position.x) + 1)
}

// A side of a wedge is at `x + slant * y`.
data Border { x: F64, slant: F64 }

// A shape with four straight sides. Its floats are measured from the middle of the origin, which is
// the pixel that the tick starts in, so that they're as exact on a map grid as they are near zero.
data Wedge {
  column: Position,
  row: Position,
  bounds: Rect,
  lefts: [Border; 4],
  rights: [Border; 4],
}

// The wedge begins behind the tick's start, so that trimming leaves it flush with a slanting edge.
fn Wedge.new(nib: Nib, tick: Tick, length: F64) -> Wedge {
  claim never panics

  origin = pixel_at(tick.head())
  start = tick.head() - vec2(F64(origin.left), F64(origin.top)) - 0.5
  head = start - tick.direction * nib.head_radius
  tip = start + tick.direction * (length + nib.overshoot)
  across = tick.direction.perpendicular()
  corners = [
    head + across * nib.head_radius,
    head - across * nib.head_radius,
    tip - across * nib.tip_radius,
    tip + across * nib.tip_radius,
  ]

  var low = corners[0], high = corners[0]
  for corner in corners { (low, high) = (low.min(corner), high.max(corner)) }
  var lefts = [Border { x: low.x, slant: 0.0 }; 4], rights = [Border { x: high.x, slant: 0.0 }; 4]
  for at, corner in corners {
    side = corners[(at + 1) % 4] - corner
    if side.y.abs() < 1e-6 { continue }  // The bounds do the work of a level side.
    slant = side.x / side.y
    border = Border { x: corner.x - slant * corner.y, slant }
    if side.y < 0.0 { lefts[at] = border } else { rights[at] = border }
  }

  bounds = Rect {
    left: origin.left - floor(-low.x),
    top: origin.top - floor(-low.y),
    right: origin.right + floor(high.x),
    bottom: origin.bottom + floor(high.y),
  }

  Wedge { column: origin.left, row: origin.top, bounds, lefts, rights }
}

// Returns a run in the row that overlaps the columns from `from` up to `to`, is inside the area and
// the slope, and whose centers are all in the wedge.
fn Wedge.run_through(
  self,
  row: Int,
  from: Int,
  to: Int,
  area: Rect,
  slope: Interior,
  edit guess: Size,
) -> Rect? {
  proved require slope.window.holds(area)
  claim result == @plain_run(row, from, to, area, slope.polygon)

  if not (area.top <= row < area.bottom) { return none }
  (left, right) = try @columns_in(row)
  run = Rect.run(row, max(left, area.left), min(right, area.right))
  probe = run.within(Rect.run(row, from, to))
  (try slope.run_through(probe, edit guess)).within(run)
}

// Returns the first column of a row whose center is in the wedge, and the one after the last.
fn Wedge.columns_in(self, row: Int) -> (Int, Int)? {
  claim never panics

  if not (@bounds.top <= row < @bounds.bottom) { return none }
  y = F64(row) - F64(@row)
  var left = F64.min_value(), right = F64.max_value()
  for border in @lefts { left = left.max_ignoring_nan(border.x + border.slant * y) }
  for border in @rights { right = right.min_ignoring_nan(border.x + border.slant * y) }
  (max(@column - floor(-left), @bounds.left), min(@column + 1 + floor(right), @bounds.right))
}
