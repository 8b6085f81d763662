// What follows from the plain version of placing a tick.
part of placer

// A tick is dropped exactly if it fits neither whole nor at its shortest. Otherwise it fits, and is
// whole or wouldn't fit if it were a pixel longer.
pub proof fn is_shortened_before_dropped(rules: Rules, tick: Tick, ground: Polygon, ink: [Rect]) {
  claim {
    (shortest, full) = (rules.nib.shortest, rules.nib.full_length(tick))
    if rules.length_of(tick, ground, ink) is some(length) {
      shortest <= length <= full
        and rules.fits(tick, length, ground, ink)
        and (length == full or not rules.fits(tick, length + 1, ground, ink))
    } else {
      not rules.fits(tick, full, ground, ink) and not rules.fits(tick, shortest, ground, ink)
    }
  }

  search_ends_at_a_limit(rules, tick, rules.nib.shortest, rules.nib.full_length(tick), ground, ink)
}

proof fn search_ends_at_a_limit(
  rules: Rules,
  tick: Tick,
  good: Size,
  bad: Size,
  ground: Polygon,
  ink: [Rect],
) {
  decreases max(bad - good, 0)
  claim if good <= bad
      and rules.fits(tick, good, ground, ink)
      and not rules.fits(tick, bad, ground, ink) {
    length = rules.search(tick, good, bad, ground, ink)
    good <= length < bad
      and rules.fits(tick, length, ground, ink)
      and not rules.fits(tick, length + 1, ground, ink)
  }

  if bad - good > 1 {
    middle = good + (bad - good) / 2
    search_ends_at_a_limit(rules, tick, good, middle, ground, ink)
    search_ends_at_a_limit(rules, tick, middle, bad, ground, ink)
  }
}

pub proof fn only_nearby_ink_matters(
  rules: Rules,
  tick: Tick,
  ground: Polygon,
  one: [Rect],
  other: [Rect],
) {
  require agree_around(one, other, rules.area_of(tick))
  claim rules.placed(tick, ground, one) == rules.placed(tick, ground, other)

  prove every length: Size {
    rules.fits(tick, length, ground, one) == rules.fits(tick, length, ground, other)
  }
}
