// Finds the sides of ramps and labels that are on a slope's edges, or close behind them. A tick's
// head would touch one that's behind the higher edge, so it has to make way.
import vectors { vec2 }
import ./baseline { Baseline }
import ./bounds { Bounds }
import ./pairing { Rung }
import ./paper { Paper }
import ./places { Place, distance_to_side }
import ./row { Row }
import ./tolerances { deepest_overlap, level_tolerance, speck }
import ./walls { Wall, Walls }

// A side that runs along an edge may be this many meters behind it, and at this slant to it.
const widest_gap = 0.1
const steepest_slant = 0.02

// In pixels. A side that's this far behind an edge can't be next to a pixel of its slope.
const safe_gap = 2.0

// One search serves this many pieces of an edge.
const pieces_per_search = 32

// Returns the walls that the ticks of a slope's rows have to make way for. Those that line a higher
// edge count wherever they go from there. Others that face the slope from close by only count if
// they nowhere go on down it.
pub fn behind_higher_edges(walls: Walls, rows: [Row], paper: Paper) -> Walls {
  if walls.all.is_empty() { return walls }
  gap = gap_for(rows, paper)
  var lining = Set<Int>(), facing = Set<Int>()
  for row in rows {
    var found = Lining {}
    each_near(walls, row.rungs, higher_pieces, gap, (at, wall, pieces) => {
      if found.consider(at, wall, pieces, gap) { return }
      if pieces.any(piece => faces_slope_nearby(wall, piece, gap)) { facing.add(at) }
    })

    lining.extend(found.indexes(walls))
  }

  facing.retain(at => not lining.has(at))
  for row in rows { remove_deep(walls, edit facing, batches_of(row.rungs), gap) }
  walls.only(lining.keys() + facing.keys())
}

// Returns how many meters behind the edge to look. A pixel may be kilometers wide, but no tick fits
// if it's wider than the slope.
fn gap_for(rows: [Row], paper: Paper) -> F64 {
  var width = 0.0
  for row in rows {
    for rung in row.rungs { width = width.max_ignoring_nan(rung.span().length()) }
  }

  pixel = 1.0 / paper.pixels_per_meter()
  if pixel > width { widest_gap } else { widest_gap.max_ignoring_nan(safe_gap * pixel) }
}

// Returns the indexes of the walls that line either edge. That's the same at every scale.
pub fn lining_either_edge(walls: Walls, rungs: [Rung]) -> Set<Int> {
  var found = Lining {}
  each_near(walls, rungs, both_pieces, widest_gap, (at, wall, pieces) => {
    _ = found.consider(at, wall, pieces, widest_gap)
  })

  Set.of(found.indexes(walls))
}

// The walls that line an edge are those that run along it, and any others of their outlines that
// end just behind it, since they may be on the same pixels.
data Lining { near: Set<Int> = Set(), outlines: Set<Int> = Set() }

// Returns whether the wall runs along the edge.
fn Lining.consider(edit self, at: Int, wall: Wall, pieces: [Piece], gap: F64) -> Bool {
  is_along = pieces.any(piece => runs_along(wall, piece, gap))
  if is_along { @outlines.add(wall.outline) }
  if is_along or pieces.any(piece => ends_just_behind(wall, piece, gap)) { @near.add(at) }
  is_along
}

fn Lining.indexes(self, walls: Walls) -> List<Int> {
  @near.keys().filter(at => @outlines.has(walls.all[at].outline))
}

// Whether the wall is nearly parallel to the piece, and on it or within the gap behind it.
fn runs_along(wall: Wall, piece: Piece, gap: F64) -> Bool {
  piece.overlap_of(wall) is some(overlap) and -gap <= overlap <= deepest_overlap
}

// Whether all of the wall is behind the piece, and one of its ends is within the gap.
fn ends_just_behind(wall: Wall, piece: Piece, gap: F64) -> Bool {
  ends = [piece.line.locate(wall.from), piece.line.locate(wall.to)]
  ends.all(end => end.y <= deepest_overlap)
    and ends.any(end => end.y >= -gap and -gap <= end.x <= piece.line.length + gap)
}

// Whether any of the wall is within the gap behind the piece, at any slant. One that faces away
// from the slope doesn't count, since it's hidden by the rest of its outline.
fn faces_slope_nearby(wall: Wall, piece: Piece, gap: F64) -> Bool {
  line = piece.line
  (from, to) = (line.locate(wall.from), line.locate(wall.to))
  (from.y >= -gap or to.y >= -gap)
    and to.x - from.x > -(to.y - from.y).abs()
    and not line.clip(wall, vec2(-gap, -gap), vec2(line.length + gap, deepest_overlap)).is_empty()
}

// Removes the walls that go on down the slope from a row's higher edge.
fn remove_deep(walls: Walls, edit found: Set<Int>, batches: [[Rung]], gap: F64) {
  for number, batch in batches {
    if found.is_empty() { return }
    pieces = higher_pieces(batch)
    for at in walls_near(walls, pieces, gap) {
      if not found.has(at) { continue }
      ahead = pieces.flat_map(piece => piece.places_ahead(walls.all[at], 2.0 * gap))
      if is_any_too_deep(ahead, batches[max(number - 1, 0)..].first_items(3)) {
        _ = found.swap_remove(at)
      }
    }
  }
}

// In a bend, a place that's well in front of one piece may still be close enough to the next.
fn is_any_too_deep(places: [Place], batches: [[Rung]]) -> Bool {
  if places.is_empty() { return false }
  pieces = batches.flat_map(higher_pieces)
  places.any(place => {
    pieces.all(
      piece => distance_to_side(place, piece.line.from, piece.line.to) > deepest_overlap - speck
    )
  })
}

// A piece of a higher edge that a wall runs beside, and how many meters in front of it that is.
pub data Beside { wall: Int, from: Place, to: Place, overlap: F64 }

// Visits the walls that are on the slope's higher edge, or as far in front as they may be behind.
pub fn each_beside(walls: Walls, rungs: [Rung], visit: fn(Beside)) {
  each_near(walls, rungs, higher_pieces, widest_gap, (at, wall, pieces) => {
    for piece in pieces {
      if piece.overlap_of(wall) is some(overlap) and overlap.abs() <= widest_gap {
        visit(Beside { wall: at, from: piece.line.from, to: piece.line.to, overlap })
      }
    }
  })
}

// Goes along an edge a few pieces at a time, and visits each wall that may be within the gap of
// those, with its index.
fn each_near(
  walls: Walls,
  rungs: [Rung],
  pieces_of: fn([Rung]) -> List<Piece>,
  gap: F64,
  visit: fn(Int, Wall, [Piece]),
) {
  for batch in batches_of(rungs) {
    pieces = pieces_of(batch)
    for at in walls_near(walls, pieces, gap) { visit(at, walls.all[at], pieces) }
  }
}

fn batches_of(rungs: [Rung]) -> List<[Rung]> {
  List.filled_by((rungs.size - 1).ceil_div(pieces_per_search), at => {
    rungs[at * pieces_per_search..].first_items(pieces_per_search + 1)
  })
}

fn walls_near(walls: Walls, pieces: [Piece], gap: F64) -> List<Int> {
  var low = (pieces.first() else return []).line.from, high = low
  for piece in pieces {
    (low, high) =
      (low.min(piece.line.from).min(piece.line.to), high.max(piece.line.from).max(piece.line.to))
  }

  walls.near(Bounds.around(low - vec2(gap, gap), high + vec2(gap, gap)))
}

// A straight piece of an edge. It has its slope on its right, which is in front of it.
data Piece { line: Baseline }

fn higher_pieces(rungs: [Rung]) -> List<Piece> { pieces_above(rungs, level_tolerance) }

fn both_pieces(rungs: [Rung]) -> List<Piece> { pieces_above(rungs, -F64.infinity()) }

// Returns the pieces that are over this many meters above the other edge, at either end.
fn pieces_above(rungs: [Rung], least: F64) -> List<Piece> {
  var pieces = List<Piece>()
  for at in 1..rungs.size {
    (one, next) = (rungs[at - 1], rungs[at])
    to_toe = (one.toe - one.crest + next.toe - next.crest).xy()
    if one.fall() > least or next.fall() > least {
      add_piece(edit pieces, one.crest.xy(), next.crest.xy(), to_toe)
    }

    if one.fall() < -least or next.fall() < -least {
      add_piece(edit pieces, one.toe.xy(), next.toe.xy(), -to_toe)
    }
  }

  pieces
}

fn add_piece(edit pieces: List<Piece>, one: Place, other: Place, downhill: Place) {
  (from, to) = if (other - one).cross(downhill) < 0.0 { (one, other) } else { (other, one) }
  piece = Piece { line: Baseline.new(from, to) }

  // A speck could face any way.
  if piece.line.length > speck { pieces.push(piece) }
}

// Returns none unless the two run side by side, the same way, so that the wall faces the slope.
fn Piece.overlap_of(self, wall: Wall) -> F64? {
  (from, to) = (@line.locate(wall.from), @line.locate(wall.to))
  (first, last) = (from.x.max_ignoring_nan(0.0), to.x.min_ignoring_nan(@line.length))
  if first >= last { return none }
  slant = (to.y - from.y) / (to.x - from.x)
  overlap = from.y + slant * ((first + last) / 2.0 - from.x)
  if slant.abs() <= steepest_slant { overlap } else { none }
}

// Returns the ends of the stretch of a wall that's further in front than it may overlap, down to
// the given depth. One that heads down the slope may leave a row from its very end.
fn Piece.places_ahead(self, wall: Wall, depth: F64) -> List<Place> {
  way = @line.locate(wall.to) - @line.locate(wall.from)
  margin = if way.y.abs() > way.x.abs() { deepest_overlap } else { speck }
  @line.clip(wall, vec2(-margin, deepest_overlap), vec2(@line.length + margin, depth))
}
