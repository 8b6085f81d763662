// Why a window may leave ticks out.
part of layout

// Whether just these ticks have been placed, and added to the bitmap.
spec fn Layout.has_drawn(
  self,
  entries: [Entry],
  placer: Placer,
  before: Bitmap,
  after: Bitmap,
) -> Bool {
  identical(placer.rules, @rules) and placer.ink == @ink_of(entries) and every x: Int, y: Int {
    after.is_black(x, y) == (before.is_black(x, y) or covers(placer.ink, x, y))
  }
}

spec fn Layout.kept_for(self, entries: [Entry], window: Rect) -> [Entry] {
  last = entries.last() else return []
  (earlier, area) = (entries[..entries.size - 1], @rules.area_of(last.tick))
  if area.comes_near(window) {
    @kept_for(earlier, window.joined(area)) + [last]
  } else {
    @kept_for(earlier, window)
  }
}

proof fn kept_ticks_are_enough(layout: Layout, entries: [Entry], window: Rect) {
  decreases entries.size
  claim agree_around(
    layout.ink_of(layout.kept_for(entries, window)),
    layout.ink_of(entries),
    window,
  )

  if entries.last() is some(last) {
    (earlier, area) = (entries[..entries.size - 1], layout.rules.area_of(last.tick))
    ink = layout.ink_of(earlier)
    if area.comes_near(window) {
      wider = window.joined(area)
      kept = layout.kept_for(earlier, wider)
      kept_ticks_are_enough(layout, earlier, wider)
      if layout.grounds.get(last.slope) is some(ground) {
        placer.only_nearby_ink_matters(layout.rules, last.tick, ground, layout.ink_of(kept), ink)
      }

      prove identical((kept + [last])[..kept.size], kept)
      prove layout.ink_of(kept + [last]) == layout.ink_of(kept) + layout.placed(last, ink)
    } else {
      kept_ticks_are_enough(layout, earlier, window)
      prove every run in layout.placed(last, ink) { area.holds(run) }
    }
  }
}
