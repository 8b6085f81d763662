// Turns lines and polygons into runs of pixels. The arithmetic is exact, so a window only decides
// which pixels are worked out, and never what they are.
import ./rect { Rect }

pub const subpixels = 256

// A position in subpixels.
pub data Vertex { x: Int, y: Int }

// The corners of a polygon. The last one is joined to the first.
pub type Ring = List<Vertex>

// Visits the pixels in the window that the line passes through, as one run for each row. Each run
// shares a column with the next, so pixels on opposite sides of a line never touch, even at a
// corner.
pub fn each_line_run(from: Vertex, to: Vertex, window: Rect, visit: fn(Rect)) {
  line = Line.between(from, to)
  area = line.bounds().within(window)
  if area.is_empty() { return }
  for row in area.top..area.bottom {
    run = line.run_in(row).within(window)
    if not run.is_empty() { visit(run) }
  }
}

// The pixels in a window that are wholly inside a polygon, so that none of its sides passes through
// them. Where there are several rings, a place is inside if an odd number of them surround it.
pub type Interior {
  top: Int,
  runs: List<Rect>,        // These are in reading order.
  row_starts: List<Size>,  // This has each row's first index in `runs`, and then the list's size.
}

pub fn Interior.new(rings: [Ring], window: Rect) -> Interior {
  var interior = Interior { top: 0, runs: [], row_starts: [0] }
  area = (bounds_of(rings) else return interior).within(window)
  if area.is_empty() { return interior }

  (cuts, flips) = cuts_through(rings, area)
  interior.top = area.top
  var at = 0, starts_inside = false
  for row in area.top..area.bottom {
    starts_inside = starts_inside != flips[row - area.top]
    var is_inside = starts_inside, x = area.left
    while cuts.get(at) is some(cut) and cut.run.top == row {
      if is_inside { interior.add_run(row, x, min(cut.run.left, area.right)) }
      x = max(x, cut.run.right)
      is_inside = is_inside != cut.crosses_top
      at += 1
    }

    if is_inside { interior.add_run(row, x, area.right) }
    interior.row_starts.push(interior.runs.size)
  }

  interior
}

// Returns the leftmost of the interior's runs that overlaps the given one. `guess` is its likely
// index in its row, which only affects the speed. It's left as a good guess for the next row.
pub fn Interior.run_through(self, run: Rect, edit guess: Size) -> Rect? {
  row = run.top - @top
  if not (0 <= row < @row_starts.size - 1) { return none }
  runs = @runs[@row_starts[row]..@row_starts[row + 1]]
  is_good = guess < runs.size and runs[guess].left <= run.left < runs[guess].right
  if not is_good {
    guess = runs.partition_point(inside => inside.right <= run.left)
  }

  first = try runs.get(guess)
  if first.overlaps(run) { first } else { none }
}

// Visits every pixel in the window that any part of the polygon is on, some of them twice.
pub fn each_covered_run(ring: Ring, window: Rect, visit: fn(Rect)) {
  for run in Interior.new([ring], window).runs { visit(run) }
  each_side(ring, (from, to) => each_line_run(from, to, window, visit))
}

fn Interior.add_run(edit self, row: Int, left: Int, right: Int) {
  if left < right { @runs.push(Rect.run(row, left, right)) }
}

// The pixels that a side passes through in one row, and whether it crosses that row's top border.
data Cut { run: Rect, crosses_top: Bool }

// Returns the cuts in reading order. A side that's wholly left of the area needs none: it only
// changes whether its rows start inside, so the second list marks the rows where that changes.
fn cuts_through(rings: [Ring], area: Rect) -> (List<Cut>, List<Bool>) {
  var cuts = List<Cut>(), flips = List.filled(area.height() + 1, false)
  for ring in rings {
    each_side(ring, (from, to) => {
      line = Line.between(from, to)
      bounds = line.bounds()
      if bounds.right <= area.left {
        for y in [line.upper.y, line.lower.y] {
          edit flip = flips[(y.ceil_div(subpixels) - area.top).clamp(0, area.height())]
          flip = not flip
        }
      } else if bounds.left < area.right {
        for row in max(bounds.top, area.top)..min(bounds.bottom, area.bottom) {
          crosses_top = line.upper.y <= row * subpixels < line.lower.y
          cuts.push(Cut { run: line.run_in(row), crosses_top })
        }
      }
    })
  }

  cuts.sort_by_int(cut => cut.run.left)
  cuts.sort_by_int(cut => cut.run.top)
  (cuts, flips)
}

fn each_side(ring: Ring, visit: fn(Vertex, Vertex)) {
  for at, corner in ring { visit(corner, ring[(at + 1) % ring.size]) }
}

fn bounds_of(rings: [Ring]) -> Rect? {
  var bounds: Rect? = none
  for ring in rings {
    for corner in ring { bounds = corner.pixel().joined(bounds else corner.pixel()) }
  }

  bounds
}

fn Vertex.pixel(self) -> Rect { Rect.run(pixel_of(@y), pixel_of(@x), pixel_of(@x) + 1) }

fn pixel_of(position: Int) -> Int { position.floor_div(subpixels) }

data Line { upper: Vertex, lower: Vertex }

fn Line.between(a: Vertex, b: Vertex) -> Line {
  if a.y <= b.y { Line { upper: a, lower: b } } else { Line { upper: b, lower: a } }
}

fn Line.bounds(self) -> Rect { @upper.pixel().joined(@lower.pixel()) }

fn Line.run_in(self, row: Int) -> Rect {
  if @upper.y == @lower.y { return @bounds() }
  enters = @column_at(max(row * subpixels, @upper.y))
  leaves = @column_at(min((row + 1) * subpixels, @lower.y))
  Rect.run(row, min(enters, leaves), max(enters, leaves) + 1)
}

fn Line.column_at(self, y: Int) -> Int {
  offset = (@lower.x - @upper.x).mul_div(y - @upper.y, @lower.y - @upper.y, :floor)
    else panic("a row of a line is between its ends")
  pixel_of(@upper.x + offset)
}
