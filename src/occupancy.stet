// Records which pixels are spoken for, and lets a tick have only pixels that touch none of them.
import ./bitmap { Bitmap }
import ./rect { Rect }

pub type Occupancy { taken: Bitmap }

pub fn Occupancy.new() -> Occupancy { Occupancy { taken: Bitmap.new() } }

// Keeps ticks away from an area, such as part of a label.
pub fn Occupancy.reserve(edit self, area: Rect) {
  claim every x: Int, y: Int {
    @taken.is_black(x, y) == ((old @taken).is_black(x, y) or area.has(x, y))
  }

  @taken.fill(area)
}

// Whether no pixel of the shape is on a taken pixel or next to one, even corner to corner.
pub fn Occupancy.has_room(self, shape: [Rect]) -> Bool {
  claim result == every part in shape, x: Int, y: Int {
    not (is_on_or_beside(part, x, y) and @taken.is_black(x, y))
  }

  shape.all(part => @taken.is_blank(part.grown(1)))
}

// Takes the shape's pixels if there's room for it, and returns whether there was.
pub fn Occupancy.try_take(edit self, shape: [Rect]) -> Bool {
  // It's refused exactly if a pixel that was already taken is in the shape or next to it.
  claim result == every part in shape, x: Int, y: Int {
    not (is_on_or_beside(part, x, y) and (old @taken).is_black(x, y))
  }

  // All of the shape is recorded, nothing else is, and nothing is forgotten.
  claim every x: Int, y: Int {
    @taken.is_black(x, y)
      == ((old @taken).is_black(x, y) or result and any part in shape { part.has(x, y) })
  }

  if not @has_room(shape) { return false }
  for part in shape { @taken.fill(part) }

  true
}

spec fn is_on_or_beside(part: Rect, x: Int, y: Int) -> Bool {
  part.left - 1 <= x <= part.right and part.top - 1 <= y <= part.bottom
}

// Returns the longest length that fits, or none if not even the shortest does. Whatever is shorter
// than a length that fits should fit too.
pub fn longest_fit(shortest: Size, full: Size, fits: fn(Size) -> Bool) -> Size? {
  require shortest <= full
  claim (result is none) == (not fits(full) and not fits(shortest))
  claim if result is some(length) {
    shortest <= length <= full and fits(length) and (length == full or not fits(length + 1))
  }

  if fits(full) { return full }
  if not fits(shortest) { return none }
  var good = shortest, bad = full
  while bad - good > 1 {
    middle = good + (bad - good) / 2
    if fits(middle) { good = middle } else { bad = middle }
  }

  good
}
