// The plain version of tracing a tick, which asks the slope's outline about each pixel.
part of stroke

spec fn Wedge.plain_root(self, tick: Tick, halves: Int, area: Rect, ground: Polygon) -> Rect? {
  decreases root_search_for(tick) + 1 - halves
  claim if result is some(run) { is_inside(run, area, ground) }

  if not (0 <= halves <= root_search_for(tick)) { return none }
  pixel = pixel_along(tick, halves)
  @plain_run(pixel.top, pixel.left, pixel.right, area, ground)
    else @plain_root(tick, halves + 1, area, ground)
}

spec fn Wedge.plain_growth(self, last: Rect, step: Int, area: Rect, ground: Polygon) -> [Rect] {
  require step is -1 | 1
  decreases max(if step > 0 { area.bottom - last.top } else { last.top - area.top }, 0)
  claim every run in result { is_inside(run, area, ground) }

  run = @plain_run(last.top + step, last.left - 1, last.right + 1, area, ground) else return []
  [run] + @plain_growth(run, step, area, ground)
}

spec fn Wedge.plain_run(self, row: Int, from: Int, to: Int, area: Rect, ground: Polygon) -> Rect? {
  claim if result is some(run) { run.top == row and is_inside(run, area, ground) }

  if not (area.top <= row < area.bottom) { return none }
  (wedge_left, wedge_right) = try @columns_in(row)
  (left, right) = (max(wedge_left, area.left), min(wedge_right, area.right))
  first = skip(ground, row, max(left, from), min(right, to), false)
  if first >= min(right, to) { return none }
  Rect {
    left: skip_back(ground, row, first, left),
    top: row,
    right: skip(ground, row, first, right, true),
    bottom: row + 1,
  }
}

// Goes right from a column, over pixels that are all inside or all outside, but not past `end`.
spec fn skip(ground: Polygon, y: Int, from: Int, end: Int, is_enclosed: Bool) -> Int {
  decreases max(end - from, 0)
  claim from <= result <= max(from, end)
  claim every x in from..result { ground.encloses(x, y) == is_enclosed }
  claim result >= end or ground.encloses(result, y) != is_enclosed

  if from >= end or ground.encloses(from, y) != is_enclosed { return from }
  skip(ground, y, from + 1, end, is_enclosed)
}

// Goes left from a column, over pixels that are inside, but not past `start`.
spec fn skip_back(ground: Polygon, y: Int, from: Int, start: Int) -> Int {
  decreases max(from - start, 0)
  claim min(from, start) <= result <= from
  claim every x in result..from { ground.encloses(x, y) }
  claim result <= start or not ground.encloses(result - 1, y)

  if from <= start or not ground.encloses(from - 1, y) { return from }
  skip_back(ground, y, from - 1, start)
}
