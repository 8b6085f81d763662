// Turns lines and polygons into runs of pixels. The arithmetic is exact, so a window only decides
// which pixels are worked out, and never what they are.
import ./rect { Rect, covers }

part proofs/raster

pub const subpixels = 256

// A position in subpixels.
pub data Vertex { x: Int, y: Int }

// The corners of a polygon. The last one is joined to the first.
pub type Ring = List<Vertex>

pub type Line { upper: Vertex, lower: Vertex }
  claim @upper.y <= @lower.y

pub fn Line.between(a: Vertex, b: Vertex) -> Line {
  if a.y <= b.y { Line { upper: a, lower: b } } else { Line { upper: b, lower: a } }
}

// Returns the pixels in the window that the line passes through, as one run for each row. Each run
// shares a column with the next, so pixels on opposite sides of a line never touch, even at a
// corner.
pub fn Line.runs_in(self, window: Rect) -> List<Rect> {
  claim every x: Int, y: Int { covers(result, x, y) == (window.has(x, y) and @cuts(x, y)) }
  claim every run in result { not run.is_empty() }

  var runs = List<Rect>()
  area = @bounds().within(window)
  if area.is_empty() { return runs }
  for row in area.top..area.bottom {
    invariant every x: Int, y: Int {
      covers(runs, x, y) == (window.has(x, y) and @cuts(x, y) and y < row)
    }

    run = @run_in(row).within(window)
    if not run.is_empty() { runs.push(run) }
  }

  runs
}

// Whether the line passes through a pixel.
pub spec fn Line.cuts(self, x: Int, y: Int) -> Bool {
  (enters, leaves) = if @upper.y == @lower.y {
    (@upper.x.floor_div(subpixels), @lower.x.floor_div(subpixels))
  } else {
    (@exact_column(max(y * subpixels, @upper.y)), @exact_column(min((y + 1) * subpixels, @lower.y)))
  }

  @upper.y.floor_div(subpixels) <= y <= @lower.y.floor_div(subpixels)
    and min(enters, leaves) <= x <= max(enters, leaves)
}

// Whether it crosses the top border of a row.
spec fn Line.crosses(self, y: Int) -> Bool { @upper.y <= y * subpixels < @lower.y }

// Whether it does so to the left of a pixel.
spec fn Line.is_left_of(self, x: Int, y: Int) -> Bool {
  @crosses(y) and @exact_column(y * subpixels) < x
}

spec fn Line.exact_column(self, y: Int) -> Int {
  opaque

  claim min(@upper.x, @lower.x).floor_div(subpixels)
    <= result
    <= max(@upper.x, @lower.x).floor_div(subpixels)

  if not (@upper.y <= y <= @lower.y) or @upper.y == @lower.y {
    return @upper.x.floor_div(subpixels)
  }

  offset = ((@lower.x - @upper.x) * (y - @upper.y)).floor_div(@lower.y - @upper.y)
  (@upper.x + offset).floor_div(subpixels)
}

// The sides of one or more rings. A place is inside if an odd number of them surround it.
pub type Polygon { pub readonly sides: List<Line> }
  claim every y: Int { @sides.count(side => side.crosses(y)) % 2 == 0 }

pub fn Polygon.new(rings: [Ring]) -> Polygon {
  claim result.sides == rings.flat_map(ring => sides_of(ring))

  var sides = List<Line>()
  for ring in rings { sides.append(ring_sides(ring)) }

  Polygon { sides }
}

// Returns the same polygon, but without the pixels that are on or next to any of the lines.
pub fn Polygon.kept_clear_of(take self, lines: [Line]) -> Polygon {
  claim result.is_within(old self)

  var polygon = self
  for line in lines {
    for at in 0..9 { polygon.slit(line.moved(at % 3 - 1, at / 3 - 1)) }
  }

  polygon
}

// Adds a side that goes there and back, so it takes away the pixels that it passes through, and
// changes no others.
fn Polygon.slit(edit self, line: Line) {
  claim every x: Int, y: Int {
    @encloses(x, y) == ((old self).encloses(x, y) and not line.cuts(x, y))
  }

  @sides.push(line)
  @sides.push(line)
}

pub spec fn Polygon.is_within(self, other: Polygon) -> Bool {
  every x: Int, y: Int { other.encloses(x, y) or not @encloses(x, y) }
}

spec fn sides_of(ring: [Vertex]) -> [Line] {
  range_list(0, ring.size).map(at => Line.between(ring[at], ring[(at + 1) % ring.size]))
}

fn ring_sides(ring: [Vertex]) -> List<Line> {
  claim result == sides_of(ring)
  claim every y: Int { result.count(side => side.crosses(y)) % 2 == 0 }

  var sides = List<Line>()
  for at, corner in ring {
    invariant every y: Int {
      sides.count(side => side.crosses(y)) % 2
        == Int(at < ring.size and (ring[0].y <= y * subpixels) != (ring[at].y <= y * subpixels))
    }

    sides.push(Line.between(corner, ring[(at + 1) % ring.size]))
  }

  sides
}

// Whether a pixel is wholly inside: no side passes through it, and an odd number pass to its left.
pub spec fn Polygon.encloses(self, x: Int, y: Int) -> Bool {
  not is_cut(@sides, x, y) and @sides.count(side => side.is_left_of(x, y)) % 2 == 1
}

// Whether any part of the polygon is on a pixel.
pub spec fn Polygon.is_on(self, x: Int, y: Int) -> Bool { @encloses(x, y) or is_cut(@sides, x, y) }

spec fn is_cut(sides: [Line], x: Int, y: Int) -> Bool {
  any side in sides { side.cuts(x, y) }
}

// Returns every pixel in the window that any part of the polygon is on, some of them twice.
pub fn Polygon.covered_runs(self, window: Rect) -> List<Rect> {
  claim every x: Int, y: Int { covers(result, x, y) == (window.has(x, y) and @is_on(x, y)) }

  var runs = List<Rect>()
  interior = Interior.new(self, window)
  for at, row in interior.rows {
    invariant every x: Int, y: Int {
      covers(runs, x, y) == (interior.has(x, y) and y < interior.top + at)
    }

    runs.extend(row)
  }

  for at, side in @sides {
    invariant every x: Int, y: Int {
      covers(runs, x, y) == (interior.has(x, y) or window.has(x, y) and is_cut(@sides[..at], x, y))
    }

    runs.append(side.runs_in(window))
  }

  runs
}

// The pixels in a window that are wholly inside a polygon.
pub type Interior {
  pub readonly polygon: ProofOnly<Polygon>,
  pub readonly window: Rect,
  top: Int,
  rows: List<List<Rect>>,
}
  claim every x: Int, y: Int {
    @has(x, y) == (@window.has(x, y) and @polygon.encloses(x, y))
  }
  claim every at, runs in @rows { is_row(runs, @top + at) }

// Whether the runs are in one row, from left to right, with a gap after each.
spec fn is_row(runs: [Rect], y: Int) -> Bool {
  (every run in runs {
    run.top == y and run.bottom == y + 1 and run.left < run.right
  }) and every i in 0..runs.size, j in i + 1..runs.size { runs[i].right < runs[j].left }
}

pub spec fn Interior.has(self, x: Int, y: Int) -> Bool {
  0 <= y - @top < @rows.size and covers(@rows[y - @top], x, y)
}

pub fn Interior.new(polygon: Polygon, window: Rect) -> Interior {
  claim result.polygon == polygon and result.window == window

  area = polygon.bounds().within(window)
  if area.is_empty() {
    return Interior { polygon: proof_only(polygon), window, top: 0, rows: [] }
  }

  cuts = cuts_through(polygon.sides, area)
  flips = flips_beside(polygon.sides, area)
  var rows = List<List<Rect>>(), at = 0, starts_inside = false
  for row in area.top..area.bottom {
    invariant rows.size == row - area.top and 0 <= at <= cuts.size
    invariant every i in 0..cuts.size { (cuts[i].run.top < row) == (i < at) }
    invariant starts_inside == (flips[..row - area.top].count(flip => flip) % 2 == 1)
    invariant every i, runs in rows, x: Int {
      covers(runs, x, area.top + i)
        == (area.left <= x < area.right and polygon.encloses(x, area.top + i))
    }

    starts_inside = starts_inside != flips[row - area.top]
    end = at + (cuts[at..].find_where(cut => cut.run.top != row) else (cuts.size - at))
    runs = runs_between(cuts[at..end], starts_inside, Rect.run(row, area.left, area.right))
    prove every x in area.left..area.right { covers(runs, x, row) == polygon.encloses(x, row) } by {
      one_row_decides(polygon.sides, cuts, at, end, area.left, x, row)
    }

    rows.push(runs)
    at = end
  }

  Interior { polygon: proof_only(polygon), window, top: area.top, rows }
}

// Returns the leftmost of the interior's runs that overlaps the given one. `guess` is its likely
// index in its row, which only affects the speed. It's left as a good guess for the next row.
pub fn Interior.run_through(self, run: Rect, edit guess: Size) -> Rect? {
  claim if result is some(found) {
    found.top == run.top
      and found.bottom == run.top + 1
      and max(found.left, run.left) < min(found.right, run.right)
      and (every x in found.left..found.right { @has(x, run.top) })
      and not @has(found.left - 1, run.top)
      and not @has(found.right, run.top)
      and every x in run.left..found.left { not @has(x, run.top) }
  } else {
    run.bottom <= run.top or every x in run.left..run.right { not @has(x, run.top) }
  }

  runs = try @rows.get(run.top - @top)
  is_good = guess < runs.size and runs[guess].left <= run.left < runs[guess].right
  if not is_good {
    guess = runs.partition_point(inside => inside.right <= run.left)
  }

  first = try runs.get(guess)
  if first.overlaps(run) { first } else { none }
}

// The pixels that a side passes through in one row, and whether it crosses that row's top border.
data Cut { run: Rect, crosses_top: Bool }

// Returns the parts of a row that are inside, given its cuts from left to right.
fn runs_between(cuts: [Cut], starts_inside: Bool, row: Rect) -> List<Rect> {
  proved require are_in_rows(cuts, row) and are_in_reading_order(cuts) and row.bottom == row.top + 1
  claim is_row(result, row.top)
  claim every x: Int {
    covers(result, x, row.top)
      == (row.left <= x < row.right and is_between(cuts, starts_inside, x, row.top))
  }

  var runs = List<Rect>(), is_inside = starts_inside, left = row.left
  for at, cut in cuts {
    invariant is_row(runs, row.top) and every run in runs { run.right < left }
    invariant row.left <= left and every done in cuts[..at] { done.run.right <= left }
    invariant is_inside == ((cuts[..at].count(done => done.crosses_top) % 2 == 1) != starts_inside)
    invariant every x: Int {
      covers(runs, x, row.top)
        == (row.left <= x < min(left, row.right) and is_between(cuts, starts_inside, x, row.top))
    }

    // Up to this cut, the sides on a pixel's left are those of the cuts that are done.
    prove every x in left..cut.run.left {
      cuts.count(each => each.is_left_of(x, row.top)) == cuts[..at].count(done => done.crosses_top)
    }

    right = min(cut.run.left, row.right)
    if is_inside and left < right { runs.push(Rect.run(row.top, left, right)) }
    left = max(left, cut.run.right)
    is_inside = is_inside != cut.crosses_top
  }

  if is_inside and left < row.right { runs.push(Rect.run(row.top, left, row.right)) }
  runs
}

// A side that's wholly left or right of the area needs no cuts.
fn cuts_through(sides: [Line], area: Rect) -> List<Cut> {
  claim are_in_rows(result, area) and are_in_reading_order(result)
  claim stand_for(result, sides, area)

  var cuts = List<Cut>()
  for at, side in sides {
    invariant are_in_rows(cuts, area) and stand_for(cuts, sides[..at], area)

    side.add_cuts(area, edit cuts)
  }

  cuts.sort_by_int(cut => cut.run.left)
  cuts.sort_by_int(cut => cut.run.top)
  cuts
}

fn Line.add_cuts(self, area: Rect, edit cuts: List<Cut>) {
  proved require are_in_rows(cuts, area)
  claim are_in_rows(cuts, area) and @has_added_cuts(old cuts, cuts, area, area.bottom)

  bounds = @bounds()
  if bounds.right <= area.left or bounds.left >= area.right { return }
  for row in max(bounds.top, area.top)..min(bounds.bottom, area.bottom) {
    invariant are_in_rows(cuts, area) and @has_added_cuts(old cuts, cuts, area, row)

    cuts.push(Cut { run: @run_in(row), crosses_top: @upper.y <= row * subpixels < @lower.y })
  }
}

// A side that's wholly left of the area only changes whether its rows start inside. This marks the
// rows where that changes.
fn flips_beside(sides: [Line], area: Rect) -> List<Bool> {
  require not area.is_empty()
  claim are_flips_for(result, sides, area)

  var flips = List.filled(area.height() + 1, false)
  for at, side in sides {
    invariant are_flips_for(flips, sides[..at], area)

    if side.bounds().right > area.left { continue }
    toggle(edit flips, (side.upper.y.ceil_div(subpixels) - area.top).clamp(0, area.height()))
    toggle(edit flips, (side.lower.y.ceil_div(subpixels) - area.top).clamp(0, area.height()))
  }

  flips
}

fn toggle(edit flips: [Bool], at: Int) {
  claim every n in 0..=flips.size {
    flips[..n].count(flip => flip) % 2 == ((old flips)[..n].count(flip => flip) + Int(at < n)) % 2
  }

  flips[at] = not flips[at]
}

fn Polygon.bounds(self) -> Rect {
  claim every x: Int, y: Int { result.has(x, y) or not @encloses(x, y) }

  var bounds = (@sides.first() else return Rect.run(0, 0, 0)).bounds()
  for at, side in @sides {
    invariant every done in @sides[..at] { done.is_within(bounds) }

    bounds = bounds.joined(side.bounds())
  }

  // Beyond the bounds, either no side passes to the left, or all those that cross the row do.
  prove every x: Int, y: Int {
    bounds.has(x, y)
      or @sides.count(side => side.is_left_of(x, y))
        == if x >= bounds.right { @sides.count(side => side.crosses(y)) } else { 0 }
  }

  bounds
}

fn Vertex.pixel(self) -> Rect { Rect.run(pixel_of(@y), pixel_of(@x), pixel_of(@x) + 1) }

fn pixel_of(position: Int) -> Int { position.floor_div(subpixels) }

fn Line.moved(self, columns: Int, rows: Int) -> Line {
  Line.between(@upper.moved(columns, rows), @lower.moved(columns, rows))
}

fn Vertex.moved(self, columns: Int, rows: Int) -> Vertex {
  Vertex { x: @x + columns * subpixels, y: @y + rows * subpixels }
}

fn Line.bounds(self) -> Rect { @upper.pixel().joined(@lower.pixel()) }

fn Line.run_in(self, row: Int) -> Rect {
  if @upper.y == @lower.y { return @bounds() }
  enters = @column_at(max(row * subpixels, @upper.y))
  leaves = @column_at(min((row + 1) * subpixels, @lower.y))
  Rect.run(row, min(enters, leaves), max(enters, leaves) + 1)
}

fn Line.column_at(self, y: Int) -> Int {
  claim if @upper.y <= y <= @lower.y and @upper.y < @lower.y { result == @exact_column(y) }

  offset = (@lower.x - @upper.x).mul_div(y - @upper.y, @lower.y - @upper.y, :floor)
    else panic("a row of a line is between its ends")
  pixel_of(@upper.x + offset)
}
