// Quarters of a pixel, so that sides often pass exactly through the corners of pixels.
type Quarters = Int where -40 <= it <= 40
type Corners = List<(Quarters, Quarters)> where it.size <= 7
type Border = Int where -12 <= it <= 12

const everywhere = Rect { left: -12, top: -12, right: 12, bottom: 12 }

fn ring_of(corners: Corners) -> Ring { corners.map(((x, y)) => Vertex { x: x * 64, y: y * 64 }) }

fn side_of(from: Vertex, to: Vertex, x: Int, y: Int) -> Int {
  ((to.x - from.x) * (y - from.y) - (to.y - from.y) * (x - from.x)).sign()
}

// Whether a side meets the pixel's square, once that has been shrunk by `inset` subpixels.
fn plain_is_cut(ring: Ring, column: Int, row: Int, inset: Int) -> Bool {
  (left, right) = (column * 256 + inset, column * 256 + 256 - inset)
  (top, bottom) = (row * 256 + inset, row * 256 + 256 - inset)
  ring.size.any_below(at => {
    (a, b) = (ring[at], ring[(at + 1) % ring.size])
    sides = side_of(a, b, left, top)
      + side_of(a, b, right, top)
      + side_of(a, b, left, bottom)
      + side_of(a, b, right, bottom)
    sides.abs() < 4
      and min(a.x, b.x) <= right
      and max(a.x, b.x) >= left
      and min(a.y, b.y) <= bottom
      and max(a.y, b.y) >= top
  })
}

fn plain_has_center(ring: Ring, column: Int, row: Int) -> Bool {
  (x, y) = (column * 256 + 128, row * 256 + 128)
  var is_inside = false
  for at, a in ring {
    b = ring[(at + 1) % ring.size]
    if (a.y <= y) != (b.y <= y) and side_of(a, b, x, y) == (b.y - a.y).sign() {
      is_inside = not is_inside
    }
  }

  is_inside
}

fn Interior.finds(self, x: Int, y: Int) -> Bool {
  var guess: Size = (x + y).floor_mod(3)
  @run_through(Rect.run(y, x, x + 1), edit guess) is not none
}

// A pixel whose border alone is on a side may count as either inside or outside.
test "the interior is the pixels that are wholly inside" (outer: Corners, hole: Corners) {
  rings = [ring_of(outer), ring_of(hole)]
  interior = Interior.new(Polygon.new(rings), everywhere)
  for y in -12..12 {
    for x in -12..12 {
      has_center = plain_has_center(rings[0], x, y) != plain_has_center(rings[1], x, y)
      if not has_center or rings.any(ring => plain_is_cut(ring, x, y, 1)) {
        expect not interior.finds(x, y)
      } else if not rings.any(ring => plain_is_cut(ring, x, y, 0)) {
        expect interior.finds(x, y)
      }
    }
  }
}

test "keeping clear of lines takes away just the pixels that are on or next to them" (
  outer: Corners,
  path: Corners,
) {
  (polygon, lines) = (Polygon.new([ring_of(outer)]), Polygon.new([ring_of(path)]).sides)
  before = Interior.new(polygon, everywhere)
  after = Interior.new(polygon.kept_clear_of(lines), everywhere)
  near = lines.flat_map(line => line.runs_in(everywhere)).map(run => run.grown(1))
  for y in -12..12 {
    for x in -12..12 {
      expect after.finds(x, y) == (before.finds(x, y) and not near.any(run => run.has(x, y)))
    }
  }
}

test "a polygon covers the pixels that any part of it is on" (corners: Corners) {
  ring = ring_of(corners)
  runs = Polygon.new([ring]).covered_runs(everywhere)
  for y in -12..12 {
    for x in -12..12 {
      is_covered = runs.any(run => run.has(x, y))
      if plain_has_center(ring, x, y) or plain_is_cut(ring, x, y, 1) {
        expect is_covered
      } else if not plain_is_cut(ring, x, y, 0) {
        expect not is_covered
      }
    }
  }
}

test "a window changes no pixel" (corners: Corners, left: Border, top: Border) {
  window = Rect { left, top, right: left + 7, bottom: top + 7 }
  whole = Interior.new(Polygon.new([ring_of(corners)]), everywhere)
  part = Interior.new(Polygon.new([ring_of(corners)]), window)
  for y in -12..12 {
    for x in -12..12 {
      expect part.finds(x, y) == (whole.finds(x, y) and window.has(x, y))
    }
  }
}

test "a diagonal through the corners of pixels leaves no gap" {
  runs = Line.between(Vertex { x: 512, y: 512 }, Vertex { x: 0, y: 0 }).runs_in(everywhere)
  expect runs == [Rect.run(0, 0, 2), Rect.run(1, 1, 3), Rect.run(2, 2, 3)]
}

test "a huge polygon costs no more than its window" {
  far = 1 << 54
  ring: Ring = [Vertex { x: -far, y: -far }, Vertex { x: far, y: far }, Vertex { x: -far, y: far }]
  interior = Interior.new(Polygon.new([ring]), everywhere)
  var guess: Size = 0
  expect interior.run_through(Rect.run(5, 0, 20), edit guess) == Rect.run(5, -12, 5)
}
