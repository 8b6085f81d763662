// Finds the places where a survey seems reversed.
import printf
import ./pairing { Ladder, Rung }
import ./survey { Place }

// Edges whose heights are no further apart than this, in meters, count as level. It's above the
// noise of interpolation, and below the centimeter that heights are usually given in.
pub const level_tolerance = 0.005

// A stretch of the crest that's lower than the toe, and the most that it's lower by.
data Reversal { from: Place, to: Place, depth: F64 }

// Returns a line for each place.
pub fn report(name: Str, ladder: Ladder) -> List<Text> {
  subject = "slope {printf.replace_control_chars(name)}: the toe"
  var lines = List<Text>()
  if ladder.is_toe_backward {
    start = if ladder.is_ring { "passes" } else { "starts at" }
    lines.push(
      "{subject} runs against the crest, which {start} {shown(ladder.rungs[0].crest.xy())}"
    )
  }

  for found in find(ladder) {
    stretch = "from {shown(found.from)} to {shown(found.to)}"
    lines.push("{subject} is up to {found.depth.to_fixed(2)} m above the crest {stretch}")
  }

  lines
}

// The fall changes evenly from each rung to the next, so nothing can hide between them.
fn find(ladder: Ladder) -> List<Reversal> {
  rungs = ladder.rungs
  var found = List<Reversal>(), at = 0
  while rungs[at..].find_where(is_reversed) is some(skipped) {
    start = at + skipped
    at = start
      + (rungs[start..].find_where(rung => not is_reversed(rung)) else (rungs.size - start))
    var depth = 0.0
    for rung in rungs[start..at] { depth = depth.max_ignoring_nan(-rung.fall()) }
    found.push(Reversal {
      from: if start == 0 { rungs[0].crest.xy() } else { border(rungs[start - 1], rungs[start]) },
      to: if at == rungs.size {
        rungs[at - 1].crest.xy()
      } else {
        border(rungs[at], rungs[at - 1])
      },
      depth,
    })
  }

  // On a ring, a stretch that passes the first rung has been found as two.
  if ladder.is_ring and is_reversed(rungs[0]) and found.size > 1 and found.pop() is some(last) {
    found[0] = Reversal {
      ..last,
      to: found[0].to,
      depth: last.depth.max_ignoring_nan(found[0].depth),
    }
  }

  found
}

fn is_reversed(rung: Rung) -> Bool { rung.fall() < -level_tolerance }

fn border(upright: Rung, reversed: Rung) -> Place {
  fraction = (upright.fall() + level_tolerance) / (upright.fall() - reversed.fall())
  upright.mix(reversed, fraction).crest.xy()
}

fn shown(place: Place) -> Text { "{place.x.to_fixed(2)} {place.y.to_fixed(2)}" }
