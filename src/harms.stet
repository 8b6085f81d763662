// What can never happen to the ticks in a plan. `Layout.draw` gives any window the pixels of
// `has_ink`, so these hold on every sheet. A tick is known by its turn in the queue.
part of layout

// Returns the pixels of one tick, which has none if it's dropped.
spec fn Layout.shape_of(self, turn: Int) -> [Rect] {
  entry = @queue.get(turn) else return []
  @placed(entry, @ink_of(@queue[..turn]))
}

// The ink is the ticks' pixels, and nothing else.
pub proof fn ink_is_just_the_ticks(layout: Layout, x: Int, y: Int) {
  claim layout.has_ink(x, y)
    == any turn in 0..layout.queue.size { covers(layout.shape_of(turn), x, y) }

  ink_so_far(layout, layout.queue.size, x, y)
}

// No tick is on or next to another, even corner to corner.
pub proof fn ticks_never_touch(
  layout: Layout,
  one: Int,
  other: Int,
  x: Int,
  y: Int,
  near_x: Int,
  near_y: Int,
) {
  require one != other,
    covers(layout.shape_of(one), x, y),
    covers(layout.shape_of(other), near_x, near_y)
  claim (x - near_x).abs() > 1 or (y - near_y).abs() > 1

  has_room(layout, max(one, other))
  ink_so_far(layout, one, near_x, near_y)
  ink_so_far(layout, other, x, y)
}

// No tick is on or next to a pixel that any part of a label or a ramp is on.
pub proof fn ticks_clear_obstacles(
  layout: Layout,
  turn: Int,
  x: Int,
  y: Int,
  near_x: Int,
  near_y: Int,
) {
  require covers(layout.shape_of(turn), x, y), (x - near_x).abs() <= 1, (y - near_y).abs() <= 1
  claim every obstacle in layout.rules.obstacles { not obstacle.is_on(near_x, near_y) }

  has_room(layout, turn)
}

// No tick has a pixel that any part of a mound or a pit is on, if it has to stop at that one.
pub proof fn ticks_stop_at_mounds(layout: Layout, turn: Int, x: Int, y: Int) {
  require covers(layout.shape_of(turn), x, y)
  claim every index in layout.rules.stops_of(layout.queue[turn].tick) {
    not layout.rules.is_on_mound(index, x, y)
  }

  stops_in_time(layout, turn)
}

// Each pixel of a tick is wholly inside its own slope.
pub proof fn ticks_stay_inside(layout: Layout, turn: Int, x: Int, y: Int) {
  require covers(layout.shape_of(turn), x, y)
  claim layout.grounds[layout.queue[turn].slope].encloses(x, y)
}

// A dropped tick wouldn't fit in the finished plan, even at its shortest.
pub proof fn no_tick_is_needlessly_dropped(layout: Layout, turn: Int) {
  require 0 <= turn < layout.queue.size, layout.shape_of(turn) == []
  claim if layout.grounds.get(layout.queue[turn].slope) is some(ground) {
    not layout.rules.fits(
      layout.queue[turn].tick,
      layout.rules.nib.shortest,
      ground,
      layout.ink_of(layout.queue),
    )
  }

  (tick, ink) = (layout.queue[turn].tick, layout.ink_of(layout.queue[..turn]))
  if layout.grounds.get(layout.queue[turn].slope) is some(ground) {
    placer.is_shortened_before_dropped(layout.rules, tick, ground, ink)
    prove every x: Int, y: Int { not covers(ink, x, y) or layout.has_ink(x, y) } by {
      ink_so_far(layout, turn, x, y)
      ink_is_just_the_ticks(layout, x, y)
    }
  }
}
