// Turns a tick into pixels: a wedge, trimmed to its slope.
import vectors { vec2 }
import ./paper { Paper, Pixels, floor }
import ./raster { Interior }
import ./rect { Rect }
import ./ticks { Tick }

// In millimeters of paper.
const head_width = 0.45
const clearance = 0.1
const shortest_tick = 0.7

// In pixels. A tip that's just over a pixel wide never breaks up into dots.
const tip_width = 1.02

// The pixels that an edge passes through aren't inside the slope, so a tick's first pixel is a
// little way from its start. This is how far to look, in half pixels.
const root_search = 8

// A tick that leaves its edge at a slant needs that whole search, but its head still reaches back
// to within this many pixels of its start. One that doesn't has jumped to another part of the
// slope.
const head_reach = 2.5

// The sizes of a tick, in pixels.
pub data Nib { head_radius: F64, tip_radius: F64, overshoot: F64, shortest: Size }

pub fn Nib.new(paper: Paper) -> Nib {
  Nib {
    head_radius: paper.pen(head_width) / 2.0,
    tip_radius: tip_width / 2.0,
    overshoot: 0.0,
    shortest: floor(paper.pen(shortest_tick)),
  }
}

// Returns a nib that also covers the white space that should be left around a tick.
pub fn Nib.with_clearance(paper: Paper) -> Nib {
  (nib, extra) = (Nib.new(paper), paper.pen(clearance))
  Nib {
    ..nib,
    head_radius: nib.head_radius + extra,
    tip_radius: nib.tip_radius + extra,
    overshoot: extra,
  }
}

pub fn Nib.full_length(self, tick: Tick) -> Size { max(floor(tick.length), @shortest) }

// Returns a rectangle that holds the tick at any length up to its full one.
pub fn Nib.bounds(self, tick: Tick) -> Rect {
  tip = tick.start + tick.direction * F64(@full_length(tick))
  pixel_at(tick.start).joined(pixel_at(tip)).grown(floor(2.0 * @head_radius) + 2)
}

// Replaces `runs` with the tick's pixels, and returns false if the slope has no room for it to
// start. They grow out from its first pixel, a row at a time, so they're all in one piece, and
// can't jump across a narrow crown to another part of the slope.
pub fn Nib.trace(self, tick: Tick, length: Size, slope: Interior, edit runs: List<Rect>) -> Bool {
  runs.clear()
  var wedge = Wedge.new(self, tick, F64(length))
  root = root_run(edit wedge, tick, slope) else return false
  runs.push(root)
  for step in [-1, 1] {
    var last = root
    while wedge.run_through(Rect.run(last.top + step, last.left - 1, last.right + 1), slope)
        is some(run) {
      runs.push(run)
      last = run
    }
  }

  runs.any(run => distance_to(run, tick.start) < head_reach)
}

// Measures to the middle of the run's nearest pixel.
fn distance_to(run: Rect, position: Pixels) -> F64 {
  column = floor(position.x).clamp(run.left, run.right - 1)
  (vec2(F64(column), F64(run.top)) + 0.5 - position).length()
}

fn root_run(edit wedge: Wedge, tick: Tick, slope: Interior) -> Rect? {
  for halves in 0..=root_search {
    pixel = pixel_at(tick.start + tick.direction * (F64(halves) / 2.0))
    if wedge.run_through(pixel, slope) is some(run) { return run }
  }

  none
}

fn pixel_at(position: Pixels) -> Rect {
  Rect.run(floor(position.y), floor(position.x), floor(position.x) + 1)
}

// A side of a wedge is at `x + slant * y`. A wedge has at most three sides that face left, and
// three that face right.
data Border { x: F64, slant: F64 }

// A shape with four straight sides. Its floats are measured from the middle of the origin, which is
// the pixel that the tick starts in, so that they're as exact on a map grid as they are near zero.
data Wedge { origin: Rect, bounds: Rect, lefts: [Border; 3], rights: [Border; 3], guess: Size = 0 }

// The wedge begins behind the tick's start, so that trimming leaves it flush with a slanting edge.
fn Wedge.new(nib: Nib, tick: Tick, length: F64) -> Wedge {
  origin = pixel_at(tick.start)
  start = tick.start - vec2(F64(origin.left), F64(origin.top)) - 0.5
  head = start - tick.direction * nib.head_radius
  tip = start + tick.direction * (length + nib.overshoot)
  across = tick.direction.perpendicular()
  corners = [
    head + across * nib.head_radius,
    head - across * nib.head_radius,
    tip - across * nib.tip_radius,
    tip + across * nib.tip_radius,
  ]

  var low = corners[0], high = corners[0]
  for corner in corners { (low, high) = (low.min(corner), high.max(corner)) }
  var lefts = [Border { x: low.x, slant: 0.0 }; 3], rights = [Border { x: high.x, slant: 0.0 }; 3]
  var left_count = 0, right_count = 0
  for at, corner in corners {
    side = corners[(at + 1) % 4] - corner
    if side.y.abs() < 1e-6 { continue }  // The bounds do the work of a level side.
    slant = side.x / side.y
    border = Border { x: corner.x - slant * corner.y, slant }
    if side.y < 0.0 {
      lefts[left_count] = border
      left_count += 1
    } else {
      rights[right_count] = border
      right_count += 1
    }
  }

  bounds = Rect {
    left: origin.left - floor(-low.x),
    top: origin.top - floor(-low.y),
    right: origin.right + floor(high.x),
    bottom: origin.bottom + floor(high.y),
  }

  Wedge { origin, bounds, lefts, rights }
}

// Returns a run of pixels that overlaps the probe, is inside the slope, and whose centers are all
// in the wedge.
fn Wedge.run_through(edit self, probe: Rect, slope: Interior) -> Rect? {
  if not (@bounds.top <= probe.top < @bounds.bottom) { return none }
  y = F64(probe.top - @origin.top)
  var left = F64.min_value(), right = F64.max_value()
  for border in @lefts { left = left.max_ignoring_nan(border.x + border.slant * y) }
  for border in @rights { right = right.min_ignoring_nan(border.x + border.slant * y) }
  run = Rect.run(probe.top, @origin.left - floor(-left), @origin.right + floor(right))
    .within(@bounds)
  (try slope.run_through(run.within(probe), edit @guess)).within(run)
}
