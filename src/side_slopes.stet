// Finds the stretches of ramps' sides that are the higher edges of surveyed slopes. Those slopes
// have ticks from there already, so the slope that the ramp lies on mustn't add a second set.
import ./backing
import ./pairing { Ladder }
import ./tolerances { deepest_overlap }
import ./walls { Walls }

// In meters along a wall. If the ramp overlaps the slope's edge, that slope's ticks start on the
// ramp's side, like those of any other part.
data Stretch { from: F64, to: F64, slope: Int, is_overlapped: Bool }

pub type SideSlopes { by_wall: Map<Int, List<Stretch>> }

pub fn SideSlopes.new(walls: Walls, ladders: [Ladder]) -> SideSlopes {
  var by_wall = Map<Int, List<Stretch>>()
  if walls.all.is_empty() { return SideSlopes { by_wall } }
  for slope, ladder in ladders {
    backing.each_beside(walls, ladder.rungs, found => {
      // An edge that's a little way off the side is that much shorter than it at a corner.
      (wall, margin) = (walls.all[found.wall], found.overlap.abs() + 0.001)
      add(edit by_wall.get_or_insert(found.wall, []), Stretch {
        from: wall.station_of(found.from) - margin,
        to: wall.station_of(found.to) + margin,
        slope,
        is_overlapped: found.overlap > deepest_overlap,
      })
    })
  }

  SideSlopes { by_wall }
}

// An edge comes in many short pieces, which are joined again here.
fn add(edit stretches: List<Stretch>, next: Stretch) {
  if edit stretches.last() is some(last)
      and (last.slope, last.is_overlapped) == (next.slope, next.is_overlapped)
      and last.from <= next.to
      and next.from <= last.to {
    (last.from, last.to) =
      (last.from.min_ignoring_nan(next.from), last.to.max_ignoring_nan(next.to))
  } else {
    stretches.push(next)
  }
}

// Returns the stations on a wall where a stretch starts or ends.
pub fn SideSlopes.ends_on(self, wall: Int) -> List<F64> {
  stretches = @by_wall.get(wall) else return []
  stretches.map(stretch => stretch.from) + stretches.map(stretch => stretch.to)
}

// Whether a slope's parts have to leave a place on a wall to another slope's ticks.
pub fn SideSlopes.is_taken(self, wall: Int, station: F64, slope: Int) -> Bool {
  here = (@by_wall.get(wall) else return false).filter(each => each.from <= station <= each.to)
  is_own = here.any(stretch => stretch.slope == slope)
  here.any(stretch => stretch.slope != slope and not (stretch.is_overlapped and is_own))
}
