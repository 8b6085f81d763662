// What the stages of finding an interior tell each other.
part of raster

spec fn Line.is_before(self, x: Int) -> Bool { max(@upper.x, @lower.x).floor_div(subpixels) < x }

spec fn Line.is_within(self, area: Rect) -> Bool {
  area.left <= min(@upper.x, @lower.x).floor_div(subpixels)
    and @is_before(area.right)
    and area.top <= @upper.y.floor_div(subpixels)
    and @lower.y.floor_div(subpixels) < area.bottom
}

spec fn Cut.has(self, x: Int, y: Int) -> Bool { @run.top == y and @run.left <= x < @run.right }

spec fn Cut.is_left_of(self, x: Int, y: Int) -> Bool {
  @crosses_top and @run.top == y and @run.left <= x
}

spec fn are_in_rows(cuts: [Cut], area: Rect) -> Bool {
  every cut in cuts {
    area.top <= cut.run.top < area.bottom and cut.run.left < cut.run.right
  }
}

spec fn are_in_reading_order(cuts: [Cut]) -> Bool {
  every i in 0..cuts.size, j in i..cuts.size {
    cuts[i].run.top < cuts[j].run.top
      or cuts[i].run.top == cuts[j].run.top and cuts[i].run.left <= cuts[j].run.left
  }
}

// Whether the cuts say the same about each pixel as the sides do, but for those left of the area.
spec fn stand_for(cuts: [Cut], sides: [Line], area: Rect) -> Bool {
  every y in area.top..area.bottom, x in area.left..area.right {
    cuts.count(cut => cut.has(x, y)) == sides.count(side => side.cuts(x, y))
      and (is_cut(sides, x, y)
        or cuts.count(cut => cut.is_left_of(x, y))
          == sides.count(side => side.is_left_of(x, y) and not side.is_before(area.left)))
  }
}

// Whether the line's cuts have been added, in the rows above `end`.
spec fn Line.has_added_cuts(self, before: [Cut], after: [Cut], area: Rect, end: Int) -> Bool {
  every y in area.top..area.bottom, x in area.left..area.right {
    after.count(cut => cut.has(x, y))
        == before.count(cut => cut.has(x, y)) + Int(y < end and @cuts(x, y))
      and (@cuts(x, y)
        or after.count(cut => cut.is_left_of(x, y))
          == before.count(cut => cut.is_left_of(x, y))
            + Int(y < end and @is_left_of(x, y) and not @is_before(area.left)))
  }
}

// Whether the flips down to each row are as odd as the sides that cross it left of the area.
spec fn are_flips_for(flips: [Bool], sides: [Line], area: Rect) -> Bool {
  flips.size == area.bottom - area.top + 1 and every y in area.top..area.bottom {
    flips[..y - area.top + 1].count(flip => flip) % 2
      == sides.count(side => side.is_before(area.left) and side.crosses(y)) % 2
  }
}

// Whether a pixel is inside, going by the cuts.
spec fn is_between(cuts: [Cut], starts_inside: Bool, x: Int, y: Int) -> Bool {
  not cuts.any(cut => cut.has(x, y))
    and (cuts.count(cut => cut.is_left_of(x, y)) % 2 == 1) != starts_inside
}

// Only the cuts in a pixel's own row bear on it.
proof fn one_row_decides(
  sides: [Line],
  cuts: [Cut],
  from: Int,
  to: Int,
  left: Int,
  x: Int,
  y: Int,
) {
  require 0 <= from <= to <= cuts.size, left <= x
  require every i in 0..cuts.size { (cuts[i].run.top == y) == (from <= i < to) }
  require cuts.count(cut => cut.has(x, y)) == sides.count(side => side.cuts(x, y))
  claim cuts[from..to].any(cut => cut.has(x, y)) == is_cut(sides, x, y)
  claim cuts[from..to].count(cut => cut.is_left_of(x, y)) == cuts.count(cut => cut.is_left_of(x, y))
  claim sides.count(side => side.is_left_of(x, y))
    == sides.count(side => side.is_left_of(x, y) and not side.is_before(left))
      + sides.count(side => side.is_before(left) and side.crosses(y))

  prove cuts[from..to].count(cut => cut.has(x, y)) == cuts.count(cut => cut.has(x, y))
  prove is_cut(sides, x, y) == (sides.count(side => side.cuts(x, y)) > 0)
}
