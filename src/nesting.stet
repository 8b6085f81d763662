// Mounds and pits: slopes that have one closed edge inside the other.
import ./edge { Edge, Side }
import ./exact

// The side is where the toe lies, as seen along the crest.
pub data Nest { is_pit: Bool, is_toe_backward: Bool, toe_side: Side }

// Takes two closed edges, and returns none unless one lies inside the other. Most of it will do,
// since a top that reaches its toe may be surveyed a little past it.
pub fn find(crest: Edge, toe: Edge) -> Nest? {
  (crest_area, toe_area) = (exact.double_area(crest.points), exact.double_area(toe.points))
  if crest_area.abs() == toe_area.abs() { return none }
  is_pit = crest_area.abs() > toe_area.abs()
  if not (if is_pit { covers_most(crest, toe) } else { covers_most(toe, crest) }) { return none }

  // An edge that goes out along a ridge and back has no area, and so runs neither way.
  is_counterclockwise = (if crest_area == 0 { toe_area } else { crest_area }) > 0
  Nest {
    is_pit,
    is_toe_backward: crest_area.sign() * toe_area.sign() < 0,
    toe_side: if is_pit == is_counterclockwise { :left } else { :right },
  }
}

fn covers_most(outer: Edge, inner: Edge) -> Bool {
  places = inner.divided(16)[1..]
  2 * places.count(place => outer.covers(place)) > places.size
}

// Returns the same edges, starting opposite each other where the slope narrows. From anywhere
// else, the nearest part of the other edge may lie across the top or the floor.
pub fn started_at_a_narrows(crest: Edge, toe: Edge, toe_side: Side) -> (Edge, Edge) {
  var on_crest = crest.points[0].xy(), width = F64.infinity()
  loop {
    new_toe = toe.started_facing(on_crest, toe_side.opposite())
    new_crest = crest.started_facing(new_toe.points[0].xy(), toe_side)
    on_crest = new_crest.points[0].xy()
    last_width = replace(edit width, (new_toe.points[0].xy() - on_crest).length())

    // It only has to be near the narrowest place.
    if width > 0.9 * last_width - 0.01 { return (new_crest, new_toe) }
  }
}
