// Finds out whether an outline crosses itself.
import ./bounds { Bounds }
import ./box_tree { BoxTree }
import ./exact { Millimeters }
import ./places { Point }

// From best to worst. An outline that only touches itself at points is clear. One that runs along
// itself is retraced: it may or may not come out on the other side.
pub type Tangle = clear | retraced | crossed

pub fn Tangle.is_better_than(self, other: Tangle) -> Bool { Int(self) < Int(other) }

// The last point is joined to the first.
pub fn tangle_of(outline: [Point]) -> Tangle {
  sides = Sides.new(outline)
  if sides.corners.size == 2 { return :retraced }
  sides.worst_between(sides.boxes.levels.size - 1, 0, 0)
}

// Whether an edge reaches the straight line between two points, other than at those points.
pub fn is_line_blocked(from: Point, to: Point, edge: [Point]) -> Bool {
  line = [Millimeters.of(from), Millimeters.of(to)]
  (edge.size - 1).any_below(at => {
    side = [Millimeters.of(edge[at]), Millimeters.of(edge[at + 1])]
    turns_to_ends(line, side) < 0 and turns_to_ends(side, line) <= 0
  })
}

// This is -1 if a side has an end on each side of a line, 0 if it has one on it, and otherwise 1.
fn turns_to_ends(side: [Millimeters; 2], line: [Millimeters; 2]) -> Int {
  along = line[0].to(line[1])
  along.turn_to(line[0].to(side[0])) * along.turn_to(line[0].to(side[1]))
}

// Side k runs from corner k to the next, which is in another place. There's a box around each side,
// so that distant sides are never compared.
data Sides { corners: List<Millimeters>, boxes: BoxTree }

fn Sides.new(outline: [Point]) -> Sides {
  var corners = outline.map(Millimeters.of)
  corners.dedup()
  if corners.last() == corners[0] { _ = corners.pop() }

  boxes = List.filled_by(corners.size, at => {
    Bounds.at(corners[at]).joined(Bounds.at(corners[(at + 1) % corners.size]))
  })

  Sides { corners, boxes: BoxTree.new(boxes) }
}

// Compares each side in one box with each later side in another, which may be the same box.
fn Sides.worst_between(self, level: Int, first: Int, second: Int) -> Tangle {
  boxes = @boxes.levels[level]
  if not (first <= second < boxes.size and boxes[first].overlaps(boxes[second])) { return :clear }
  if level == 0 {
    return if first == second { :clear } else { @meeting(first, second) }
  }

  var worst = Tangle.clear
  for (i, j) in [(0, 1), (1, 0), (1, 1), (0, 0)] {
    found = @worst_between(level - 1, 2 * first + i, 2 * second + j)
    if found is :crossed { return found }
    if worst.is_better_than(found) { worst = found }
  }

  worst
}

fn Sides.meeting(self, first: Int, second: Int) -> Tangle {
  if @straddles(first, second) and @straddles(second, first) { return :crossed }
  for corner in [@corner(first), @corner(second)] {
    if @ways_from(first, corner) is some(one) and @ways_from(second, corner) is some(other) {
      return meeting_at_corner(one, other)
    }
  }

  :clear
}

fn Sides.corner(self, index: Int) -> Millimeters { @corners[index.floor_mod(@corners.size)] }

// Whether a side has an end to the left of another side's line, and one to the right of it.
fn Sides.straddles(self, side: Int, other: Int) -> Bool {
  turns_to_ends([@corner(side), @corner(side + 1)], [@corner(other), @corner(other + 1)]) < 0
}

// The way back along an outline from a place on it, and the way on.
data Ways { back: Millimeters, on: Millimeters }

// Returns none unless the place is on the side. Its end belongs to the next side.
fn Sides.ways_from(self, side: Int, place: Millimeters) -> Ways? {
  on = place.to(@corner(side + 1))
  if place == @corner(side) { return Ways { back: place.to(@corner(side - 1)), on } }
  back = place.to(@corner(side))
  if back.cross(on) == 0 and back.dot(on) < 0 { Ways { back, on } } else { none }
}

// Two passes through one place cross if their ways alternate around it.
fn meeting_at_corner(one: Ways, other: Ways) -> Tangle {
  ways = [one.back, one.on, other.back, other.on]
  for at, way in ways {
    if ways[..at].any(earlier => earlier.cross(way) == 0 and earlier.dot(way) > 0) {
      return :retraced
    }
  }

  if one.has_on_its_left(other.back) == one.has_on_its_left(other.on) { :clear } else { :crossed }
}

// Three ways are in counterclockwise order if most of the turns between them are to the left.
fn Ways.has_on_its_left(self, way: Millimeters) -> Bool {
  @on.turn_to(way) + way.turn_to(@back) + @back.turn_to(@on) > 0
}
