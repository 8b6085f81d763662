// What README.md calls a part, worked out for one pair at a time from every side of every ramp.
import ./pairing { Rung }
import ./places { Point }
import ./samples { border_of }
import ./survey { Ramp }

// An end of a part, and the index of the ramp that it's on, if it isn't on an edge.
pub data End { point: Point, ramp: Int? }

// Returns each part's two ends, from the crest to the toe.
pub fn of(pair: Rung, ramps: [Ramp]) -> List<(End, End)> {
  // Each of these has a fraction of the way to the toe, which may be below 0 or above 1.
  var crossings = List<(F64, End)>()
  span = (pair.toe - pair.crest).xy()
  for index, ramp in ramps {
    border = border_of(ramp)
    for at in 1..border.size {
      (start, side) = ((border[at - 1] - pair.crest).xy(), (border[at] - border[at - 1]).xy())
      along = start.cross(span) / span.cross(side)
      if not (0.0 <= along < 1.0) { continue }
      point = border[at - 1].mix(border[at], along)
      crossings.push((start.cross(side) / span.cross(side), End { point, ramp: index }))
    }
  }

  crossings.push((0.0, End { point: pair.crest, ramp: none }))
  crossings.push((1.0, End { point: pair.toe, ramp: none }))
  crossings.sort_by(crossing => crossing.0)

  // From far behind the crest, the line goes into each ramp and out of it in turn.
  var is_inside = List.filled(ramps.size, false), parts = List<(End, End)>()
  for at in 1..crossings.size {
    ((from, first), (to, last)) = (crossings[at - 1], crossings[at])
    if first.ramp is some(ramp) { is_inside[ramp] = not is_inside[ramp] }
    if 0.0 <= from and to <= 1.0 and not is_inside.has(true) { parts.push((first, last)) }
  }

  parts
}
