// Why a window may leave ticks out.
part of layout

// Whether just these ticks have been placed, and added to the bitmap.
spec fn Layout.has_drawn(
  self,
  entries: [Entry],
  placer: Placer,
  before: Bitmap,
  after: Bitmap,
) -> Bool {
  identical(placer.rules, @rules) and placer.ink == @ink_of(entries) and every x: Int, y: Int {
    after.is_black(x, y) == (before.is_black(x, y) or covers(placer.ink, x, y))
  }
}

spec fn Layout.kept_for(self, entries: [Entry], window: Rect) -> [Entry] {
  last = entries.last() else return []
  (earlier, area) = (entries[..entries.size - 1], @rules.area_of(last.tick))
  if area.comes_near(window) {
    @kept_for(earlier, window.joined(area)) + [last]
  } else {
    @kept_for(earlier, window)
  }
}

proof fn kept_ticks_are_enough(layout: Layout, entries: [Entry], window: Rect) {
  decreases entries.size
  claim agree_around(
    layout.ink_of(layout.kept_for(entries, window)),
    layout.ink_of(entries),
    window,
  )

  if entries.last() is some(last) {
    (earlier, area) = (entries[..entries.size - 1], layout.rules.area_of(last.tick))
    ink = layout.ink_of(earlier)
    if area.comes_near(window) {
      wider = window.joined(area)
      kept = layout.kept_for(earlier, wider)
      kept_ticks_are_enough(layout, earlier, wider)
      if layout.grounds.get(last.slope) is some(ground) {
        placer.only_nearby_ink_matters(layout.rules, last.tick, ground, layout.ink_of(kept), ink)
      }
    } else {
      kept_ticks_are_enough(layout, earlier, window)

      // A tick that's left out stays in its own area, which is clear of the window.
      prove every run in layout.placed(last, ink) { area.holds(run) }
    }
  }
}

proof fn ink_so_far(layout: Layout, count: Int, x: Int, y: Int) {
  require 0 <= count <= layout.queue.size
  decreases count
  claim covers(layout.ink_of(layout.queue[..count]), x, y)
    == any turn in 0..count { covers(layout.shape_of(turn), x, y) }

  if count > 0 { ink_so_far(layout, count - 1, x, y) }
}

proof fn has_room(layout: Layout, turn: Int) {
  require 0 <= turn < layout.queue.size
  claim layout.rules.has_room(layout.shape_of(turn), layout.ink_of(layout.queue[..turn]))

  if layout.grounds.get(layout.queue[turn].slope) is some(ground) {
    placer.is_shortened_before_dropped(
      layout.rules,
      layout.queue[turn].tick,
      ground,
      layout.ink_of(layout.queue[..turn]),
    )
  }
}

proof fn stops_in_time(layout: Layout, turn: Int) {
  require 0 <= turn < layout.queue.size
  claim layout.rules.stops_in_time(layout.queue[turn].tick, layout.shape_of(turn))

  if layout.grounds.get(layout.queue[turn].slope) is some(ground) {
    placer.is_shortened_before_dropped(
      layout.rules,
      layout.queue[turn].tick,
      ground,
      layout.ink_of(layout.queue[..turn]),
    )
  }
}
