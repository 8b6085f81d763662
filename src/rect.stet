// Rectangles of pixels. Columns count eastward and rows count southward.

// The left column and the top row are inside it, and the right column and the bottom row aren't.
pub data Rect { left: Int, top: Int, right: Int, bottom: Int }

// Returns the part of one row from `left` up to, but not including, `right`.
pub fn Rect.run(row: Int, left: Int, right: Int) -> Rect {
  Rect { left, top: row, right, bottom: row + 1 }
}

pub fn Rect.width(self) -> Int { @right - @left }

pub fn Rect.height(self) -> Int { @bottom - @top }

pub fn Rect.is_empty(self) -> Bool { @left >= @right or @top >= @bottom }

pub fn Rect.has(self, x: Int, y: Int) -> Bool { @left <= x < @right and @top <= y < @bottom }

pub fn Rect.grown(self, margin: Int) -> Rect {
  Rect {
    left: @left - margin,
    top: @top - margin,
    right: @right + margin,
    bottom: @bottom + margin,
  }
}

// The result is empty if the two don't overlap.
pub fn Rect.within(self, other: Rect) -> Rect {
  Rect {
    left: max(@left, other.left),
    top: max(@top, other.top),
    right: min(@right, other.right),
    bottom: min(@bottom, other.bottom),
  }
}

pub fn Rect.overlaps(self, other: Rect) -> Bool { not @within(other).is_empty() }

// Whether the two overlap or are side by side, even corner to corner.
pub fn Rect.comes_near(self, other: Rect) -> Bool {
  @left <= other.right and other.left <= @right and @top <= other.bottom and other.top <= @bottom
}

pub fn Rect.holds(self, other: Rect) -> Bool {
  @left <= other.left and @top <= other.top and other.right <= @right and other.bottom <= @bottom
}

// Returns the smallest rectangle that holds both.
pub fn Rect.joined(self, other: Rect) -> Rect {
  Rect {
    left: min(@left, other.left),
    top: min(@top, other.top),
    right: max(@right, other.right),
    bottom: max(@bottom, other.bottom),
  }
}

// Whether a pixel is in any of the rectangles.
pub spec fn covers(parts: [Rect], x: Int, y: Int) -> Bool {
  any part in parts { part.left <= x < part.right and part.top <= y < part.bottom }
}

// Whether it's in one of them or next to one, even corner to corner.
pub spec fn touches(parts: [Rect], x: Int, y: Int) -> Bool {
  any part in parts { part.is_on_or_beside(x, y) }
}

pub spec fn Rect.is_on_or_beside(self, x: Int, y: Int) -> Bool {
  @left - 1 <= x <= @right and @top - 1 <= y <= @bottom
}

// Whether two shapes have the same pixels in an area, and next to it.
pub spec fn agree_around(one: [Rect], other: [Rect], area: Rect) -> Bool {
  every x: Int, y: Int {
    not area.is_on_or_beside(x, y) or covers(one, x, y) == covers(other, x, y)
  }
}

expect Rect.run(5, 1, 3).grown(1) == Rect { left: 0, top: 4, right: 4, bottom: 7 }
expect Rect.run(5, 1, 3).has(2, 5) and not Rect.run(5, 1, 3).has(3, 5)
expect Rect.run(5, 3, 3).is_empty()
expect Rect.run(5, 1, 4).within(Rect.run(5, 3, 9)) == Rect.run(5, 3, 4)
expect not Rect.run(5, 1, 3).overlaps(Rect.run(5, 3, 9))
expect Rect.run(5, 1, 3).joined(Rect.run(7, 0, 2)) == Rect { left: 0, top: 5, right: 3, bottom: 8 }
