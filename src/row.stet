// What a row of ticks is spaced along: a whole slope, or parts of it that follow each other.
import ./edge { Side }
import ./pairing { Ladder, Rung }

// The toe's side is that of the slope's ladder.
pub data Row { rungs: List<Rung>, reach: Reach, is_ring: Bool, toe_side: Side? }

// A row of parts says for each rung what the parts that lead up to it end on.
pub type Reach = edge_to_edge | parts(List<Ends>)

// What a part ends on: an edge, or the ramp's side that has this index among the dividers' walls.
// No ticks start from a bare side. Either a pair's line only meets it off the slope, as over a
// crown, or another slope's ticks start there.
pub type End = edge | side(u32) | bare_side(u32)

// The `crest` is the end that's nearer the crest.
pub data Ends { crest: End, toe: End }

// Returns the one row of a slope that isn't divided.
pub fn Row.whole(take ladder: Ladder) -> Row {
  claim identical(result.rungs, (old ladder).rungs) and result.reach is :edge_to_edge
  claim result.is_ring == (old ladder).is_ring() and result.toe_side == (old ladder).toe_side

  Row {
    is_ring: ladder.is_ring(),
    toe_side: ladder.toe_side,
    rungs: take ladder.rungs,
    reach: :edge_to_edge,
  }
}
