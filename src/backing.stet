// Finds the sides of ramps and labels that are on a slope's higher edge, or close behind it. A
// tick's head would touch one of those, so it's set back.
import vectors { Vec3, vec2 }
import ./box_tree { BoxTree }
import ./exact
import ./pairing { Ladder, Rung }
import ./paper { Paper, floor }
import ./parts { speck }
import ./raster { Line }
import ./rect { Rect }
import ./reversals { level_tolerance }
import ./stroke { set_back_root_search }
import ./survey { Outline, Place }
import ./ticks { Tick }

// A side that has corners of its own is never exactly on the edge. It may be this many meters in
// front of it, this many behind it, and at this slant to it.
pub const deepest_overlap = 0.0105  // That's a centimeter, however the floats are rounded.
const widest_gap = 0.1
const steepest_slant = 0.02

// In pixels. A side that's this far behind an edge can't be next to a pixel of its slope.
const safe_gap = 2.0

// One search serves this many pieces of an edge.
const pieces_per_search = 32

// A side of a ramp or a label, which lies on its left. In the survey, it follows the given corner.
pub data Wall { from: Place, to: Place, outline: Int, corner: Int }

// An outline's walls follow each other.
pub type Walls { pub readonly all: List<Wall>, pub readonly boxes: BoxTree }

fn Walls.new(take all: List<Wall>) -> Walls {
  boxes = BoxTree.new(all.map(wall => box_around(wall.from, wall.to)))
  Walls { all, boxes }
}

pub fn Walls.of(outlines: [Outline]) -> Walls {
  var order = List.filled_by(outlines.size, outline => outline), all = List<Wall>()
  order.sort_by_int(outline => z_order(outlines[outline][0]))
  for outline in order {
    corners = outlines[outline]
    is_clockwise = exact.double_area(corners.map(corner => Vec3.of(corner, 0.0))) < 0
    for at, corner in corners {
      next = corners[(at + 1) % corners.size]
      (from, to) = if is_clockwise { (next, corner) } else { (corner, next) }
      all.push(Wall { from, to, outline, corner: at })
    }
  }

  Walls.new(all)
}

// Returns the walls that the ticks of a slope's rows have to make way for.
pub fn Walls.behind(self, rows: [Ladder], paper: Paper) -> Walls {
  if @all.is_empty() { return self }
  gap = widest_gap.max_ignoring_nan(safe_gap / paper.pixels_per_meter())
  var found =
    rows.flat_map(row => @along_pieces(row.rungs, higher_pieces, gap)) + @stopping_short(rows, gap)
  found.sort()
  found.dedup()
  Walls.new(found.map(at => @all[at]))
}

// Returns the indexes of the walls that run along either edge. That's the same at every scale.
pub fn Walls.behind_either_edge(self, rungs: [Rung]) -> Set<Int> {
  Set.of(@along_pieces(rungs, both_pieces, widest_gap))
}

// Finds the walls that run along a piece, wherever they go from there. With them come any other
// walls of their outlines that come up to it from behind, since those may be on the same pixels.
fn Walls.along_pieces(
  self,
  rungs: [Rung],
  pieces_of: fn([Rung]) -> List<Piece>,
  gap: F64,
) -> List<Int> {
  var found = Set<Int>(), backing = Set<Int>()
  for batch in batches_of(rungs) {
    pieces = pieces_of(batch)
    for at in @near(pieces, gap) {
      wall = @all[at]
      if pieces.any(piece => piece.has_on_it(wall, gap)) {
        found.add(at)
        backing.add(wall.outline)
      } else if pieces.any(piece => piece.has_just_behind(wall, gap)) {
        found.add(at)
      }
    }
  }

  found.keys().filter(at => backing.has(@all[at].outline))
}

// Finds the walls that come within the gap of a higher edge, at any slant, and nowhere go on down
// the slope. One that faces away from it is hidden by the rest of its outline.
fn Walls.stopping_short(self, rows: [Ladder], gap: F64) -> List<Int> {
  var close = Set<Int>(), across = Set<Int>()
  for row in rows {
    for batch in batches_of(row.rungs) {
      pieces = higher_pieces(batch)
      for at in @near(pieces, gap) {
        wall = @all[at]
        if pieces.any(piece => piece.has_in_front(wall, 2.0 * gap)) {
          across.add(at)
        } else if pieces.any(piece => piece.is_backed_by(wall, gap)) {
          close.add(at)
        }
      }
    }
  }

  close.difference(across).keys()
}

// A piece of a higher edge that a wall runs beside, and how many meters in front of it that is.
pub data Beside { wall: Int, from: Place, to: Place, overlap: F64 }

// Visits the walls that are on the slope's higher edge, or as far in front as they may be behind.
pub fn Walls.each_beside(self, rungs: [Rung], visit: fn(Beside)) {
  for batch in batches_of(rungs) {
    pieces = higher_pieces(batch)
    for wall in @near(pieces, widest_gap) {
      for piece in pieces {
        if piece.overlap_of(@all[wall]) is some(overlap) and overlap.abs() <= widest_gap {
          visit(Beside { wall, from: piece.from, to: piece.to, overlap })
        }
      }
    }
  }
}

fn batches_of(rungs: [Rung]) -> List<[Rung]> {
  List.filled_by((rungs.size - 1).ceil_div(pieces_per_search), at => {
    rungs[at * pieces_per_search..].first_items(pieces_per_search + 1)
  })
}

fn Walls.near(self, pieces: [Piece], gap: F64) -> List<Int> {
  var low = (pieces.first() else return []).from, high = low
  for piece in pieces {
    (low, high) = (low.min(piece.from).min(piece.to), high.max(piece.from).max(piece.to))
  }

  @boxes.overlapping(box_around(low - vec2(gap, gap), high + vec2(gap, gap)))
}

pub fn Walls.lines(self, paper: Paper) -> List<Line> {
  @all.map(wall => Line.between(paper.to_vertex(wall.from), paper.to_vertex(wall.to)))
}

// Marks the ticks that start so near a wall that it may be where their ink would begin.
pub fn Walls.set_back(self, take row: List<Tick>, paper: Paper) -> List<Tick> {
  claim result.size == (old row).size
  claim every at, tick in old row { result[at].is_aimed_like(tick) }

  if @all.is_empty() { return row }
  reach = F64(set_back_root_search) / 2.0 / paper.pixels_per_meter()
  row.map(tick => {
    start = paper.to_place(tick.start)
    nearby = @boxes.overlapping(box_around(start, start).grown(floor(reach) + 1))
    Tick { ..tick, is_set_back: nearby.any(at => @all[at].distance_to(start) < reach) }
  })
}

// Returns how many meters along it a place is.
pub fn Wall.station_of(self, place: Place) -> F64 {
  (@to - @from).normalize_or_zero().dot(place - @from)
}

pub fn Wall.distance_to(self, place: Place) -> F64 {
  along = (@to - @from).normalize_or_zero()
  (@from + along * along.dot(place - @from).clamp(0.0, (@to - @from).length()) - place).length()
}

// A straight line that walls are measured from. A piece of an edge has its slope on its right.
pub data Piece { from: Place, to: Place, direction: Place, length: F64 }

pub fn Piece.new(from: Place, to: Place) -> Piece {
  length = (to - from).length()
  Piece { from, to, direction: (to - from) / length, length }
}

fn higher_pieces(rungs: [Rung]) -> List<Piece> { pieces_above(rungs, level_tolerance) }

fn both_pieces(rungs: [Rung]) -> List<Piece> { pieces_above(rungs, -F64.infinity()) }

// Returns the pieces that are over this many meters above the other edge, at either end.
fn pieces_above(rungs: [Rung], least: F64) -> List<Piece> {
  var pieces = List<Piece>()
  for at in 1..rungs.size {
    (one, next) = (rungs[at - 1], rungs[at])
    to_toe = (one.toe - one.crest + next.toe - next.crest).xy()
    if one.fall() > least or next.fall() > least {
      add_piece(edit pieces, one.crest.xy(), next.crest.xy(), to_toe)
    }

    if one.fall() < -least or next.fall() < -least {
      add_piece(edit pieces, one.toe.xy(), next.toe.xy(), -to_toe)
    }
  }

  pieces
}

fn add_piece(edit pieces: List<Piece>, one: Place, other: Place, downhill: Place) {
  (from, to) = if (other - one).cross(downhill) < 0.0 { (one, other) } else { (other, one) }
  piece = Piece.new(from, to)

  // A speck could face any way.
  if piece.length > speck { pieces.push(piece) }
}

// Returns how far along the piece a place is, and how far in front of it.
fn Piece.locate(self, place: Place) -> Place {
  vec2(@direction.dot(place - @from), (place - @from).cross(@direction))
}

fn Piece.has_on_it(self, wall: Wall, gap: F64) -> Bool {
  @overlap_of(wall) is some(overlap) and -gap <= overlap <= deepest_overlap
}

// Returns none unless the two run side by side, the same way, so that the wall faces the slope.
fn Piece.overlap_of(self, wall: Wall) -> F64? {
  (from, to) = (@locate(wall.from), @locate(wall.to))
  (first, last) = (from.x.max_ignoring_nan(0.0), to.x.min_ignoring_nan(@length))
  if first >= last { return none }
  slant = (to.y - from.y) / (to.x - from.x)
  overlap = from.y + slant * ((first + last) / 2.0 - from.x)
  if slant.abs() <= steepest_slant { overlap } else { none }
}

fn Piece.has_just_behind(self, wall: Wall, gap: F64) -> Bool {
  ends = [@locate(wall.from), @locate(wall.to)]
  ends.all(end => end.y <= deepest_overlap)
    and ends.any(end => end.y >= -gap and -gap <= end.x <= @length + gap)
}

fn Piece.is_backed_by(self, wall: Wall, gap: F64) -> Bool {
  way = @locate(wall.to) - @locate(wall.from)
  way.x > -way.y.abs() and @has_in_box(wall, vec2(-gap, -gap), vec2(@length + gap, deepest_overlap))
}

// It looks a little past its ends, where a wall may leave the edge at a slant.
fn Piece.has_in_front(self, wall: Wall, depth: F64) -> Bool {
  @has_in_box(wall, vec2(-deepest_overlap, deepest_overlap), vec2(@length + deepest_overlap, depth))
}

// Whether any of the wall is in the rectangle that has this margin all around the piece.
pub fn Piece.comes_within(self, margin: F64, wall: Wall) -> Bool {
  @has_in_box(wall, vec2(-margin, -margin), vec2(@length + margin, margin))
}

// Whether any of the wall is between two corners, which are measured as `locate` does.
fn Piece.has_in_box(self, wall: Wall, low: Place, high: Place) -> Bool {
  (from, to, size) = (@locate(wall.from), @locate(wall.to), high - low)
  (offset, way) = (from + to - low - high, to - from)
  offset.x.abs() <= size.x + way.x.abs()
    and offset.y.abs() <= size.y + way.y.abs()
    and way.cross(offset).abs() <= size.x * way.y.abs() + size.y * way.x.abs()
}

// It's in whole meters.
pub fn box_around(one: Place, other: Place) -> Rect {
  (low, high) = (one.min(other), one.max(other))
  Rect {
    left: floor(low.x),
    top: floor(low.y),
    right: floor(high.x) + 1,
    bottom: floor(high.y) + 1,
  }
}

// Interleaves the bits of a place's meters. Sorting by that brings neighbors together, whatever
// their order in the survey.
fn z_order(place: Place) -> Int {
  (x, y) = (floor(place.x), floor(place.y))
  var order = 0
  for bit in reverse 0..28 { order = 4 * order + 2 * ((y >> bit) & 1) + ((x >> bit) & 1) }
  order
}
