// Records which pixels are spoken for, and lets a tick have only pixels that touch none of them.
import ./bitmap { Bitmap }
import ./rect { Rect, covers, touches }

pub type Occupancy { taken: Bitmap }

pub fn Occupancy.new() -> Occupancy {
  claim every x: Int, y: Int { not result.is_taken(x, y) }

  Occupancy { taken: Bitmap.new() }
}

pub spec fn Occupancy.is_taken(self, x: Int, y: Int) -> Bool { @taken.is_black(x, y) }

// Keeps ticks away from a shape, such as a label.
pub fn Occupancy.reserve(edit self, shape: [Rect]) {
  claim every x: Int, y: Int {
    @is_taken(x, y) == ((old self).is_taken(x, y) or covers(shape, x, y))
  }

  @taken.fill_all(shape)
}

// Whether no pixel of the shape is on a taken pixel or next to one, even corner to corner.
pub fn Occupancy.has_room(self, shape: [Rect]) -> Bool {
  claim result == every x: Int, y: Int { not (touches(shape, x, y) and @is_taken(x, y)) }

  shape.all(part => @taken.is_blank(part.grown(1)))
}

// Takes the shape's pixels if there's room for it, and returns whether there was.
pub fn Occupancy.try_take(edit self, shape: [Rect]) -> Bool {
  // It's refused exactly if a pixel that was already taken is in the shape or next to it.
  claim result == every x: Int, y: Int { not (touches(shape, x, y) and (old self).is_taken(x, y)) }

  // All of the shape is recorded, nothing else is, and nothing is forgotten.
  claim every x: Int, y: Int {
    @is_taken(x, y) == ((old self).is_taken(x, y) or result and covers(shape, x, y))
  }

  if not @has_room(shape) { return false }
  @taken.fill_all(shape)
  true
}
