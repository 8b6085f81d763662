// Finds the sides of ramps and labels that are on a slope's higher edge, or close behind it. A
// tick's head would touch one of those, so it's set back.
import vectors { Vec3, vec2 }
import ./bounds { Bounds }
import ./box_tree { BoxTree }
import ./exact
import ./pairing { Ladder, Rung }
import ./paper { Paper, floor }
import ./places { Outline, Place }
import ./raster { Line }
import ./stroke { set_back_root_search }
import ./tick { Tick }
import ./tolerances { deepest_overlap, level_tolerance, speck }

// A side that runs along an edge may be this many meters behind it, and at this slant to it.
const widest_gap = 0.1
const steepest_slant = 0.02

// In meters. A side that overlaps the edge is this close to the start of a tick that it covers, and
// covers at most this much of it, which takes a slant of 75°.
const farthest_cover = 1.5 * deepest_overlap
const longest_cover = 4.0 * deepest_overlap

// In pixels. A side that's this far behind an edge can't be next to a pixel of its slope.
const safe_gap = 2.0

// In pixels. A place that's this far from a side isn't on one of its pixels, or next to one.
const widest_slit = 2.9

// One search serves this many pieces of an edge.
const pieces_per_search = 32

// A side of a ramp or a label, which lies on its left. In the survey, it follows the given corner.
pub data Wall { from: Place, to: Place, outline: Int, corner: Int }

// An outline's walls follow each other.
pub type Walls { pub readonly all: List<Wall>, pub readonly boxes: BoxTree }

fn Walls.new(take all: List<Wall>) -> Walls {
  boxes = BoxTree.new(all.map(wall => Bounds.around(wall.from, wall.to)))
  Walls { all, boxes }
}

pub fn Walls.of(outlines: [Outline]) -> Walls {
  var order = List.filled_by(outlines.size, outline => outline), all = List<Wall>()
  order.sort_by_int(outline => z_order(outlines[outline][0]))
  for outline in order {
    corners = outlines[outline]
    is_clockwise = exact.double_area(corners.map(corner => Vec3.of(corner, 0.0))) < 0
    for at, corner in corners {
      next = corners[(at + 1) % corners.size]
      (from, to) = if is_clockwise { (next, corner) } else { (corner, next) }
      all.push(Wall { from, to, outline, corner: at })
    }
  }

  Walls.new(all)
}

// Returns the walls that the ticks of a slope's rows have to make way for.
pub fn Walls.behind(self, rows: [Ladder], paper: Paper) -> Walls {
  if @all.is_empty() { return self }
  gap = gap_for(rows, paper)
  along = Set.of(rows.flat_map(row => @along_pieces(row.rungs, higher_pieces, gap)))
  found = (along.keys() + @stopping_short(rows, gap, along)).sorted()
  Walls.new(found.map(at => @all[at]))
}

// Returns how many meters behind the edge to look. A pixel may be kilometers wide, but no tick fits
// if it's wider than the slope.
fn gap_for(rows: [Ladder], paper: Paper) -> F64 {
  var width = 0.0
  for row in rows {
    for rung in row.rungs { width = width.max_ignoring_nan(rung.span().length()) }
  }

  pixel = 1.0 / paper.pixels_per_meter()
  if pixel > width { widest_gap } else { widest_gap.max_ignoring_nan(safe_gap * pixel) }
}

// Returns the indexes of the walls that run along either edge. That's the same at every scale.
pub fn Walls.behind_either_edge(self, rungs: [Rung]) -> Set<Int> {
  Set.of(@along_pieces(rungs, both_pieces, widest_gap))
}

// Finds the walls that run along a piece, wherever they go from there. With them come any other
// walls of their outlines that come up to it from behind, since those may be on the same pixels.
fn Walls.along_pieces(
  self,
  rungs: [Rung],
  pieces_of: fn([Rung]) -> List<Piece>,
  gap: F64,
) -> List<Int> {
  var found = Set<Int>(), backing = Set<Int>()
  for batch in batches_of(rungs) {
    pieces = pieces_of(batch)
    for at in @near(pieces, gap) {
      wall = @all[at]
      if pieces.any(piece => piece.has_on_it(wall, gap)) {
        found.add(at)
        backing.add(wall.outline)
      } else if pieces.any(piece => piece.has_just_behind(wall, gap)) {
        found.add(at)
      }
    }
  }

  found.keys().filter(at => backing.has(@all[at].outline))
}

// Finds the walls that come within the gap of a higher edge, at any slant, and nowhere go on down
// the slope. It leaves out those that are known already.
fn Walls.stopping_short(self, rows: [Ladder], gap: F64, known: Set<Int>) -> List<Int> {
  var found = Set<Int>()
  for batch in rows.flat_map(row => batches_of(row.rungs)) {
    pieces = higher_pieces(batch)
    for at in @near(pieces, gap) {
      wall = @all[at]
      if not known.has(at) and pieces.any(piece => piece.is_backed_by(wall, gap)) { found.add(at) }
    }
  }

  for row in rows { @remove_deep(edit found, batches_of(row.rungs), gap) }
  found.keys()
}

fn Walls.remove_deep(self, edit found: Set<Int>, batches: [[Rung]], gap: F64) {
  for number, batch in batches {
    if found.is_empty() { return }
    pieces = higher_pieces(batch)
    for at in @near(pieces, gap) {
      if not found.has(at) { continue }
      ahead = pieces.flat_map(piece => piece.places_ahead(@all[at], 2.0 * gap))
      if is_any_too_deep(ahead, batches[max(number - 1, 0)..].first_items(3)) {
        _ = found.swap_remove(at)
      }
    }
  }
}

// In a bend, a place that's well in front of one piece may still be close enough to the next.
fn is_any_too_deep(places: [Place], batches: [[Rung]]) -> Bool {
  if places.is_empty() { return false }
  pieces = batches.flat_map(higher_pieces)
  places.any(place => {
    pieces.all(piece => distance_to_side(place, piece.from, piece.to) > deepest_overlap - speck)
  })
}

// A piece of a higher edge that a wall runs beside, and how many meters in front of it that is.
pub data Beside { wall: Int, from: Place, to: Place, overlap: F64 }

// Visits the walls that are on the slope's higher edge, or as far in front as they may be behind.
pub fn Walls.each_beside(self, rungs: [Rung], visit: fn(Beside)) {
  for batch in batches_of(rungs) {
    pieces = higher_pieces(batch)
    for wall in @near(pieces, widest_gap) {
      for piece in pieces {
        if piece.overlap_of(@all[wall]) is some(overlap) and overlap.abs() <= widest_gap {
          visit(Beside { wall, from: piece.from, to: piece.to, overlap })
        }
      }
    }
  }
}

fn batches_of(rungs: [Rung]) -> List<[Rung]> {
  List.filled_by((rungs.size - 1).ceil_div(pieces_per_search), at => {
    rungs[at * pieces_per_search..].first_items(pieces_per_search + 1)
  })
}

fn Walls.near(self, pieces: [Piece], gap: F64) -> List<Int> {
  var low = (pieces.first() else return []).from, high = low
  for piece in pieces {
    (low, high) = (low.min(piece.from).min(piece.to), high.max(piece.from).max(piece.to))
  }

  @boxes.overlapping(Bounds.around(low - vec2(gap, gap), high + vec2(gap, gap)))
}

pub fn Walls.lines(self, paper: Paper) -> List<Line> {
  @all.map(wall => Line.between(paper.to_vertex(wall.from), paper.to_vertex(wall.to)))
}

// Marks the ticks that start so near a wall that it may be where their ink would begin, and moves
// their heads past any that overlap the edge.
pub fn Walls.set_back(self, take row: List<Tick>, paper: Paper) -> List<Tick> {
  claim result.size == (old row).size
  claim every at, tick in old row { result[at].is_aimed_like(tick) }

  if @all.is_empty() { return row }
  pixel = 1.0 / paper.pixels_per_meter()
  reach = (F64(set_back_root_search) / 2.0 * pixel).max_ignoring_nan(farthest_cover)
  row.map(tick => {
    start = paper.to_place(tick.start)
    nearby = @boxes.overlapping(Bounds.around(start, start).grown_by_meters(floor(reach) + 1))
    var is_set_back = false, cover = 0.0
    for at in nearby {
      distance = @all[at].distance_to(start)
      if distance < reach { is_set_back = true }
      if distance < farthest_cover {
        length = tick.length.min_ignoring_nan(longest_cover / pixel)
        axis = Piece.new(start, paper.to_place(tick.start + tick.direction * length))
        cover = cover.max_ignoring_nan(axis.length_under(@all[at], widest_slit * pixel))
      }
    }

    Tick { ..tick, is_set_back, covered: u16(floor(cover / pixel + 0.5)) }
  })
}

// Returns how many meters along it a place is.
pub fn Wall.station_of(self, place: Place) -> F64 {
  (@to - @from).normalize_or_zero().dot(place - @from)
}

pub fn Wall.distance_to(self, place: Place) -> F64 { distance_to_side(place, @from, @to) }

fn distance_to_side(place: Place, from: Place, to: Place) -> F64 {
  along = (to - from).normalize_or_zero()
  (from + along * along.dot(place - from).clamp(0.0, (to - from).length()) - place).length()
}

// A straight line that walls are measured from. A piece of an edge has its slope on its right.
pub data Piece { from: Place, to: Place, direction: Place, length: F64 }

pub fn Piece.new(from: Place, to: Place) -> Piece {
  length = (to - from).length()
  Piece { from, to, direction: (to - from) / length, length }
}

fn higher_pieces(rungs: [Rung]) -> List<Piece> { pieces_above(rungs, level_tolerance) }

fn both_pieces(rungs: [Rung]) -> List<Piece> { pieces_above(rungs, -F64.infinity()) }

// Returns the pieces that are over this many meters above the other edge, at either end.
fn pieces_above(rungs: [Rung], least: F64) -> List<Piece> {
  var pieces = List<Piece>()
  for at in 1..rungs.size {
    (one, next) = (rungs[at - 1], rungs[at])
    to_toe = (one.toe - one.crest + next.toe - next.crest).xy()
    if one.fall() > least or next.fall() > least {
      add_piece(edit pieces, one.crest.xy(), next.crest.xy(), to_toe)
    }

    if one.fall() < -least or next.fall() < -least {
      add_piece(edit pieces, one.toe.xy(), next.toe.xy(), -to_toe)
    }
  }

  pieces
}

fn add_piece(edit pieces: List<Piece>, one: Place, other: Place, downhill: Place) {
  (from, to) = if (other - one).cross(downhill) < 0.0 { (one, other) } else { (other, one) }
  piece = Piece.new(from, to)

  // A speck could face any way.
  if piece.length > speck { pieces.push(piece) }
}

// Returns how far along the piece a place is, and how far in front of it.
fn Piece.locate(self, place: Place) -> Place {
  vec2(@direction.dot(place - @from), (place - @from).cross(@direction))
}

fn Piece.has_on_it(self, wall: Wall, gap: F64) -> Bool {
  @overlap_of(wall) is some(overlap) and -gap <= overlap <= deepest_overlap
}

// Returns none unless the two run side by side, the same way, so that the wall faces the slope.
fn Piece.overlap_of(self, wall: Wall) -> F64? {
  (from, to) = (@locate(wall.from), @locate(wall.to))
  (first, last) = (from.x.max_ignoring_nan(0.0), to.x.min_ignoring_nan(@length))
  if first >= last { return none }
  slant = (to.y - from.y) / (to.x - from.x)
  overlap = from.y + slant * ((first + last) / 2.0 - from.x)
  if slant.abs() <= steepest_slant { overlap } else { none }
}

fn Piece.has_just_behind(self, wall: Wall, gap: F64) -> Bool {
  ends = [@locate(wall.from), @locate(wall.to)]
  ends.all(end => end.y <= deepest_overlap)
    and ends.any(end => end.y >= -gap and -gap <= end.x <= @length + gap)
}

// A wall that faces away from the slope is hidden by the rest of its outline.
fn Piece.is_backed_by(self, wall: Wall, gap: F64) -> Bool {
  (from, to) = (@locate(wall.from), @locate(wall.to))
  (from.y >= -gap or to.y >= -gap)
    and to.x - from.x > -(to.y - from.y).abs()
    and not @clip(wall, vec2(-gap, -gap), vec2(@length + gap, deepest_overlap)).is_empty()
}

// Returns the ends of the stretch of a wall that's further in front than it may overlap, down to
// the given depth. One that heads down the slope may leave a row from its very end.
fn Piece.places_ahead(self, wall: Wall, depth: F64) -> List<Place> {
  way = @locate(wall.to) - @locate(wall.from)
  margin = if way.y.abs() > way.x.abs() { deepest_overlap } else { speck }
  @clip(wall, vec2(-margin, deepest_overlap), vec2(@length + margin, depth))
}

// Returns how far along a tick's axis a wall crosses it. The flank of an overlap may only run
// beside it, but within the margin that leaves it no free pixel either.
fn Piece.length_under(self, wall: Wall, margin: F64) -> F64 {
  (from, to) = (@locate(wall.from), @locate(wall.to))
  is_flank = (to.x - from.x).abs() > (to.y - from.y).abs() and from.max(to).x < @length
  beside = if is_flank { margin } else { 1e-9 }
  places = @clip(wall, vec2(0.0, -beside), vec2(@length, beside))
  places.map(place => @locate(place).x).max_by(along => along) else 0.0
}

// Whether any of the wall is in the rectangle that has this margin all around the piece.
pub fn Piece.comes_within(self, margin: F64, wall: Wall) -> Bool {
  not @clip(wall, vec2(-margin, -margin), vec2(@length + margin, margin)).is_empty()
}

// Returns the ends of the stretch of a wall that's in a box, if there is one. The box's corners are
// measured as `locate` does.
fn Piece.clip(self, wall: Wall, low: Place, high: Place) -> List<Place> {
  (from, to) = (@locate(wall.from), @locate(wall.to))
  var first = 0.0, last = 1.0
  for (start, end) in [
    (from.x - low.x, to.x - low.x),
    (from.y - low.y, to.y - low.y),
    (high.x - from.x, high.x - to.x),
    (high.y - from.y, high.y - to.y),
  ] {
    if start < 0.0 and end < 0.0 { return [] }
    if start < 0.0 { first = first.max_ignoring_nan(start / (start - end)) }
    if end < 0.0 { last = last.min_ignoring_nan(start / (start - end)) }
  }

  if first > last { return [] }
  [wall.from.mix(wall.to, first), wall.from.mix(wall.to, last)]
}

// Interleaves the bits of a place's meters. Sorting by that brings neighbors together, whatever
// their order in the survey.
fn z_order(place: Place) -> Int {
  (x, y) = (floor(place.x), floor(place.y))
  var order = 0
  for bit in reverse 0..28 { order = 4 * order + 2 * ((y >> bit) & 1) + ((x >> bit) & 1) }
  order
}
