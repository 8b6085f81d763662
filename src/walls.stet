// The straight sides of outlines, kept so that those near a place are quick to find.
import vectors { Vec3 }
import ./bounds { Bounds }
import ./box_tree { BoxTree }
import ./exact
import ./paper { Paper, floor }
import ./places { Outline, Place, distance_to_side }
import ./raster { Line }

// A side of an outline, which lies on its left. In the survey it follows the given corner, and runs
// the other way if the outline was given clockwise.
pub data Wall { from: Place, to: Place, outline: Int, corner: u32, is_clockwise: Bool }

// Returns its ends in the survey's order, which is that of a ramp's heights.
pub fn Wall.as_surveyed(self) -> (Place, Place) {
  if @is_clockwise { (@to, @from) } else { (@from, @to) }
}

// Returns how many meters along it a place is.
pub fn Wall.station_of(self, place: Place) -> F64 {
  (@to - @from).normalize_or_zero().dot(place - @from)
}

pub fn Wall.distance_to(self, place: Place) -> F64 { distance_to_side(place, @from, @to) }

// An outline's walls follow each other.
pub type Walls { pub readonly all: List<Wall>, boxes: BoxTree }

fn Walls.new(take all: List<Wall>) -> Walls {
  boxes = BoxTree.new(all.map(wall => Bounds.around(wall.from, wall.to)))
  Walls { all, boxes }
}

pub fn Walls.of(outlines: [Outline]) -> Walls {
  var order = List.filled_by(outlines.size, outline => outline), all = List<Wall>()
  order.sort_by_int(outline => z_order(outlines[outline][0]))
  for outline in order {
    corners = outlines[outline]
    is_clockwise = exact.double_area(corners.map(corner => Vec3.of(corner, 0.0))) < 0
    for at, corner in corners {
      next = corners[(at + 1) % corners.size]
      (from, to) = if is_clockwise { (next, corner) } else { (corner, next) }
      all.push(Wall { from, to, outline, corner: u32(at), is_clockwise })
    }
  }

  Walls.new(all)
}

// Returns the indexes of the walls whose boxes overlap the given one, in order.
pub fn Walls.near(self, box: Bounds) -> List<Int> { @boxes.overlapping(box) }

// Returns just the walls that have these indexes.
pub fn Walls.only(self, indexes: [Int]) -> Walls { Walls.new(indexes.sorted().map(at => @all[at])) }

pub fn Walls.lines(self, paper: Paper) -> List<Line> {
  @all.map(wall => Line.between(paper.to_vertex(wall.from), paper.to_vertex(wall.to)))
}

// Interleaves the bits of a place's meters. Sorting by that brings neighbors together, whatever
// their order in the survey.
fn z_order(place: Place) -> Int {
  (x, y) = (floor(place.x), floor(place.y))
  var order = 0
  for bit in reverse 0..28 { order = 4 * order + 2 * ((y >> bit) & 1) + ((x >> bit) & 1) }
  order
}
