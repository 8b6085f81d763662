// Records which pixels are spoken for, and lets a tick have only pixels that touch none of them.
import ./bitmap { Bitmap }
import ./rect { Rect }

pub type Occupancy { taken: Bitmap }

pub fn Occupancy.new() -> Occupancy { Occupancy { taken: Bitmap.new() } }

// Keeps ticks away from an area, such as part of a label.
pub fn Occupancy.reserve(edit self, area: Rect) { @taken.fill(area) }

// Whether no pixel of the shape is on a taken pixel or next to one, even corner to corner.
pub fn Occupancy.has_room(self, shape: [Rect]) -> Bool {
  shape.all(part => @taken.is_blank(part.grown(1)))
}

// Takes the shape's pixels if there's room for it, and returns whether there was.
pub fn Occupancy.try_take(edit self, shape: [Rect]) -> Bool {
  if not @has_room(shape) { return false }
  for part in shape { @taken.fill(part) }
  true
}

// Returns the longest length that fits, or none if not even the shortest does. Whatever is shorter
// than a length that fits should fit too.
pub fn longest_fit(shortest: Size, full: Size, fits: fn(Size) -> Bool) -> Size? {
  require shortest <= full

  if fits(full) { return full }
  if not fits(shortest) { return none }
  var good = shortest, bad = full
  while bad - good > 1 {
    middle = good + (bad - good) / 2
    if fits(middle) { good = middle } else { bad = middle }
  }

  good
}
