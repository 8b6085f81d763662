// A surveyed line, measured along its length. A station is a distance from its start, in plan.
import ./places { Place, Point }

pub type Edge { pub readonly points: List<Point>, pub readonly stations: List<F64> }

// A side of an edge, as seen along it.
pub type Side = left | right

pub fn Side.opposite(self) -> Side {
  if self is :left { :right } else { :left }
}

// Turns a direction along an edge by a right angle, to this side.
pub fn Side.across(self, along: Place) -> Place {
  if self is :left { along.perpendicular() } else { -along.perpendicular() }
}

pub fn Edge.new(take points: List<Point>) -> Edge {
  require points.size >= 2

  var stations: List<F64> = [0.0]
  for at in 1..points.size {
    stations.push(stations[at - 1] + (points[at].xy() - points[at - 1].xy()).length())
  }

  Edge { points, stations }
}

pub fn Edge.segment_count(self) -> Int { @points.size - 1 }

pub fn Edge.length(self) -> F64 { @stations[@segment_count()] }

pub fn Edge.is_closed(self) -> Bool { @points[0].xy() == @points[@segment_count()].xy() }

pub fn Edge.reversed(self) -> Edge { Edge.new(@points.reversed()) }

// Returns the radians that it turns to the left, less those that it turns to the right.
pub fn Edge.total_turn(self) -> F64 {
  var total = 0.0, heading: Place? = none
  for at in 1..@points.size {
    next = (@points[at] - @points[at - 1]).xy().normalize() else continue
    if heading is some(last) { total += last.cross(next).atan2(last.dot(next)) }
    heading = next
  }

  total
}

// A segment has no length if two heights were taken in one place. This gives its end.
pub fn Edge.point_on(self, segment: Int, station: F64) -> Point {
  (start, end) = (@stations[segment], @stations[segment + 1])
  if station >= end { return @points[segment + 1] }
  if station <= start { return @points[segment] }
  @points[segment].mix(@points[segment + 1], (station - start) / (end - start))
}

// Returns the places that divide the edge into equal parts, and both of its ends.
pub fn Edge.divided(self, parts: Int) -> List<Place> {
  var segment = 0
  List.filled_by(parts + 1, at => {
    station = @length() * (F64(at) / F64(parts))
    while @stations[segment + 1] < station { segment += 1 }
    @point_on(segment, station).xy()
  })
}

// Returns the same closed line, starting halfway along its longest segment.
pub fn Edge.started_on_a_straight(self) -> Edge {
  segment = @least_segment(at => @stations[at] - @stations[at + 1])
  @started_at(segment, @points[segment].mix(@points[segment + 1], 0.5))
}

// Returns the same closed line, starting as near to the place as it comes.
pub fn Edge.started_near(self, place: Place) -> Edge {
  segment = @least_segment(at => @distance_from(at, place))
  @started_at(segment, @nearest_on(segment, place))
}

// The same, but it favors the segments that have the place on the given side. That tells the two
// faces of a ridge apart, even if it has no width.
pub fn Edge.started_facing(self, place: Place, side: Side) -> Edge {
  segment = @least_segment(at => {
    (start, end) = (@points[at].xy(), @points[at + 1].xy())
    is_facing = side.across(end - start).dot(place - start) > 0.0
    @distance_from(at, place) * if is_facing { 1.0 } else { 2.0 }
  })

  @started_at(segment, @nearest_on(segment, place))
}

// Whether a place is inside this closed line, or within a millimeter of it.
pub fn Edge.covers(self, place: Place) -> Bool {
  var is_inside = false
  for at in 1..@points.size {
    (from, to) = (@points[at - 1].xy() - place, @points[at].xy() - place)
    if (from.y > 0.0) != (to.y > 0.0) and (from.cross(to) > 0.0) == (to.y > 0.0) {
      is_inside = not is_inside
    }
  }

  is_inside or not @segment_count().all_below(at => @distance_from(at, place) > 0.001)
}

fn Edge.started_at(self, segment: Int, start: Point) -> Edge {
  Edge.new([start] + @points[segment + 1..] + @points[..segment + 1] + [start])
}

fn Edge.least_segment(self, cost: fn(Int) -> F64) -> Int {
  costs = List.filled_by(@segment_count(), cost)
  costs.find_min_by(each => each) else panic("an edge has a segment")
}

fn Edge.distance_from(self, segment: Int, place: Place) -> F64 {
  (@nearest_on(segment, place).xy() - place).length()
}

fn Edge.nearest_on(self, segment: Int, place: Place) -> Point {
  start = @points[segment].xy()
  direction = (@points[segment + 1].xy() - start).normalize_or_zero()
  @point_on(segment, @stations[segment] + direction.dot(place - start))
}
