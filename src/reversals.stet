// Finds the places where a survey seems reversed.
import ./listing { place_text, slope_heading }
import ./pairing { Ladder, Rung }
import ./places { Place }
import ./survey { Slope, counts_as_closed }
import ./tolerances { level_limit, level_tolerance }

// A stretch of the crest that's lower than the toe, and the most that it's lower by.
data Reversal { from: Place, to: Place, depth: F64 }

// Neighboring rungs, by their indexes. On a ring, they may go on past the end, to the start.
data Stretch { first: Size, last: Size }

spec fn Stretch.has(self, at: Int) -> Bool {
  if @first <= @last { @first <= at <= @last } else { at >= @first or at <= @last }
}

// Returns a line for each place.
pub fn report(slope: Slope, ladder: Ladder) -> List<Text> {
  // Each stretch has its own line. Only one other comes before them, for a toe that runs backward
  // or an edge that's closed alone, and not if the survey states an open slope's direction.
  spec is_odd =
    ladder.is_toe_backward or counts_as_closed(slope.crest) != counts_as_closed(slope.toe)
  spec others = Int(is_odd and (ladder.is_ring() or slope.stated_direction is none))
  claim result.size == others + stretches_of(ladder).size
  claim every at, stretch in stretches_of(ladder) {
    result[others + at] == line_for(slope.name, measure(ladder.rungs, stretch))
  }

  var lines = List<Text>()
  if remark_on(slope, ladder) is some(remark) {
    lines.push("{slope_heading(slope.name)}: {remark}")
  }

  lines + stretches_of(ladder).map(stretch => line_for(slope.name, measure(ladder.rungs, stretch)))
}

// Returns what's odd about the slope as a whole, if anything is.
fn remark_on(slope: Slope, ladder: Ladder) -> Text? {
  if not ladder.is_ring() and slope.stated_direction is not none { return none }
  is_crest_closed = counts_as_closed(slope.crest)
  if is_crest_closed != counts_as_closed(slope.toe) {
    return "only the {if is_crest_closed { "crest" } else { "toe" }} is closed"
  }

  if not ladder.is_toe_backward { return none }
  start = if ladder.is_ring() { "passes" } else { "starts at" }
  "the toe runs against the crest, which {start} {place_text(ladder.rungs[0].crest.xy())}"
}

fn line_for(name: Str, found: Reversal) -> Text {
  stretch = "from {place_text(found.from)} to {place_text(found.to)}"
  "{slope_heading(name)}: the toe is up to {found.depth.to_fixed(2)} m above the crest {stretch}"
}

// The fall changes evenly from each rung to the next, so nothing can hide between them.
fn stretches_of(ladder: Ladder) -> List<Stretch> {
  // A rung is in one stretch if its toe is over 5 mm above its crest, and otherwise in none.
  claim every at, rung in ladder.rungs {
    result.count(stretch => stretch.has(at)) == Int(rung.crest.z - rung.toe.z < -0.005001)
  }

  rungs = ladder.rungs
  var found = List<Stretch>(), end = 0
  while rungs[end..].find_where(is_reversed) is some(skipped) {
    invariant every stretch in found { stretch.first <= stretch.last < end }
    invariant every i in 0..found.size, j in i + 1..found.size { found[i].last < found[j].first }
    invariant every at, rung in rungs {
      found.count(stretch => stretch.has(at)) == Int(at < end and is_reversed(rung))
    }

    first = end + skipped
    end = first
      + (rungs[first..].find_where(rung => not is_reversed(rung)) else (rungs.size - first))
    found.push(Stretch { first, last: end - 1 })
  }

  // On a ring, a stretch that passes the first rung has been found as two.
  if ladder.is_ring()
      and found is [head, .., tail]
      and head.first == 0
      and tail.last == rungs.size - 1 {
    return [Stretch { first: tail.first, last: head.last }] + found[1..found.size - 1]
  }

  found
}

fn is_reversed(rung: Rung) -> Bool { rung.fall() < -level_tolerance }

fn measure(rungs: [Rung], stretch: Stretch) -> Reversal {
  // It never makes light of a place.
  claim every at, rung in rungs { not (stretch.has(at) and -rung.fall() > result.depth) }

  Stretch { first, last } = stretch
  Reversal {
    from: if first == 0 { rungs[0].crest.xy() } else { border(rungs[first - 1], rungs[first]) },
    to: if last == rungs.size - 1 {
      rungs[last].crest.xy()
    } else {
      border(rungs[last + 1], rungs[last])
    },
    depth: if first <= last {
      depth_of(rungs[first..last + 1])
    } else {
      depth_of(rungs[first..]).max_ignoring_nan(depth_of(rungs[..last + 1]))
    },
  }
}

fn depth_of(rungs: [Rung]) -> F64 {
  claim result >= 0.0 and every rung in rungs { not (-rung.fall() > result) }

  var depth = 0.0
  for rung in rungs { depth = depth.max_ignoring_nan(-rung.fall()) }

  depth
}

fn border(upright: Rung, reversed: Rung) -> Place {
  fraction = (upright.fall() + level_limit) / (upright.fall() - reversed.fall())
  upright.mix(reversed, fraction.max_ignoring_nan(0.0)).crest.xy()
}
