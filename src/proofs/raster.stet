// What the stages of finding an interior tell each other.
part of raster

spec fn Line.is_before(self, x: Int) -> Bool { max(@upper.x, @lower.x).floor_div(subpixels) < x }

spec fn Line.is_within(self, area: Rect) -> Bool {
  area.left <= min(@upper.x, @lower.x).floor_div(subpixels)
    and @is_before(area.right)
    and area.top <= @upper.y.floor_div(subpixels)
    and @lower.y.floor_div(subpixels) < area.bottom
}

spec fn Cut.has(self, x: Int, y: Int) -> Bool { @run.top == y and @run.left <= x < @run.right }

spec fn Cut.is_left_of(self, x: Int, y: Int) -> Bool {
  @crosses_top and @run.top == y and @run.left <= x
}

spec fn are_in_rows(cuts: [Cut], area: Rect) -> Bool {
  every cut in cuts {
    area.top <= cut.run.top < area.bottom and cut.run.left < cut.run.right
  }
}

spec fn are_in_reading_order(cuts: [Cut]) -> Bool {
  every i in 0..cuts.size, j in i..cuts.size {
    cuts[i].run.top < cuts[j].run.top
      or cuts[i].run.top == cuts[j].run.top and cuts[i].run.left <= cuts[j].run.left
  }
}

// Whether the cuts say the same about each pixel as the sides do, but for those left of the area.
spec fn stand_for(cuts: [Cut], sides: [Line], area: Rect) -> Bool {
  every y in area.top..area.bottom, x in area.left..area.right {
    cuts.count(cut => cut.has(x, y)) == sides.count(side => side.cuts(x, y))
      and (is_cut(sides, x, y)
        or cuts.count(cut => cut.is_left_of(x, y))
          == sides.count(side => side.is_left_of(x, y) and not side.is_before(area.left)))
  }
}

// Whether the line's cuts have been added, in the rows above `end`.
spec fn Line.has_added_cuts(self, before: [Cut], after: [Cut], area: Rect, end: Int) -> Bool {
  every y in area.top..area.bottom, x in area.left..area.right {
    after.count(cut => cut.has(x, y))
        == before.count(cut => cut.has(x, y)) + Int(y < end and @cuts(x, y))
      and (@cuts(x, y)
        or after.count(cut => cut.is_left_of(x, y))
          == before.count(cut => cut.is_left_of(x, y))
            + Int(y < end and @is_left_of(x, y) and not @is_before(area.left)))
  }
}

// Whether the flips down to each row are as odd as the sides that cross it left of the area.
spec fn are_flips_for(flips: [Bool], sides: [Line], area: Rect) -> Bool {
  flips.size == area.bottom - area.top + 1 and every y in area.top..area.bottom {
    flips[..y - area.top + 1].count(flip => flip) % 2
      == sides.count(side => side.is_before(area.left) and side.crosses(y)) % 2
  }
}

// Whether a pixel is inside, going by the cuts.
spec fn is_between(cuts: [Cut], starts_inside: Bool, x: Int, y: Int) -> Bool {
  not cuts.any(cut => cut.has(x, y))
    and (cuts.count(cut => cut.is_left_of(x, y)) % 2 == 1) != starts_inside
}

// Only the cuts in a pixel's own row bear on it.
proof fn one_row_decides(
  sides: [Line],
  cuts: [Cut],
  from: Int,
  to: Int,
  left: Int,
  x: Int,
  y: Int,
) {
  require 0 <= from <= to <= cuts.size, left <= x
  require every i in 0..cuts.size { (cuts[i].run.top == y) == (from <= i < to) }
  require cuts.count(cut => cut.has(x, y)) == sides.count(side => side.cuts(x, y))
  claim cuts[from..to].any(cut => cut.has(x, y)) == is_cut(sides, x, y)
  claim cuts[from..to].count(cut => cut.is_left_of(x, y)) == cuts.count(cut => cut.is_left_of(x, y))
  claim sides.count(side => side.is_left_of(x, y))
    == sides.count(side => side.is_left_of(x, y) and not side.is_before(left))
      + sides.count(side => side.is_before(left) and side.crosses(y))
}

// The rest ties `cuts` and `is_left_of`, which are worked out as the code is, to plain geometry.

// A line cuts every pixel that any point of it is in. This point is `part / whole` of the way
// along.
pub proof fn line_cuts_all_its_pixels(
  from: Vertex,
  to: Vertex,
  part: Int,
  whole: Int,
  x: Int,
  y: Int,
) {
  require 0 <= part <= whole, whole > 0
  require x * subpixels * whole
    <= from.x * whole + (to.x - from.x) * part
    < (x + 1) * subpixels * whole
  require y * subpixels * whole
    <= from.y * whole + (to.y - from.y) * part
    < (y + 1) * subpixels * whole
  claim Line.between(from, to).cuts(x, y)

  cuts_from_upper_end(
    Line.between(from, to),
    if from.y <= to.y { part } else { whole - part },
    whole,
    x,
    y,
  )
}

proof fn cuts_from_upper_end(line: Line, part: Int, whole: Int, x: Int, y: Int) {
  require 0 <= part <= whole, whole > 0
  require x * subpixels * whole
    <= line.upper.x * whole + (line.lower.x - line.upper.x) * part
    < (x + 1) * subpixels * whole
  require y * subpixels * whole
    <= line.upper.y * whole + (line.lower.y - line.upper.y) * part
    < (y + 1) * subpixels * whole
  claim line.cuts(x, y)

  (across, down) = (line.lower.x - line.upper.x, line.lower.y - line.upper.y)
  (left, top) = (x * subpixels - line.upper.x, y * subpixels - line.upper.y)
  is_between_ends(across, part, whole, left)
  if down > 0 {
    (enters, leaves) = (max(top, 0), min(top + subpixels, down))
    prove enters * whole <= down * part <= leaves * whole
    column_is_exact(line, line.upper.y + enters, x)
    column_is_exact(line, line.upper.y + enters, x + 1)
    column_is_exact(line, line.upper.y + leaves, x)
    column_is_exact(line, line.upper.y + leaves, x + 1)
  }
}

proof fn is_between_ends(span: Int, part: Int, whole: Int, border: Int) {
  require 0 <= part <= whole, whole > 0
  require border * whole <= span * part < (border + subpixels) * whole
  claim border <= max(span, 0) and min(span, 0) < border + subpixels
}

proof fn column_is_exact(line: Line, y: Int, x: Int) {
  require line.upper.y <= y <= line.lower.y, line.upper.y < line.lower.y
  claim (line.exact_column(y) < x)
    == ((line.lower.x - line.upper.x) * (y - line.upper.y)
      < (x * subpixels - line.upper.x) * (line.lower.y - line.upper.y))

  quotient_is_below(
    (line.lower.x - line.upper.x) * (y - line.upper.y),
    line.lower.y - line.upper.y,
    x * subpixels - line.upper.x,
  )
}

proof fn quotient_is_below(dividend: Int, divisor: Int, limit: Int) {
  require divisor > 0
  claim (dividend.floor_div(divisor) < limit) == (dividend < limit * divisor)
}

// The sides that count for a pixel are those that a ray to the left from its top left corner meets.
pub proof fn sides_are_counted_along_a_ray(from: Vertex, to: Vertex, x: Int, y: Int) {
  claim {
    (ray_x, ray_y) = (x * subpixels, y * subpixels)
    turn = (to.x - from.x) * (ray_y - from.y) - (to.y - from.y) * (ray_x - from.x)
    Line.between(from, to).is_left_of(x, y)
      == (from.y <= ray_y < to.y and turn < 0 or to.y <= ray_y < from.y and turn > 0)
  }

  line = Line.between(from, to)
  if line.crosses(y) { column_is_exact(line, y * subpixels, x) }
}
