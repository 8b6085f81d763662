// Finds where the line between a pair is really on its slope. Around a sharp corner, or where one
// edge goes on after the other has ended, it may pass behind an edge, over a crown or a top.
import ./areas { Areas }
import ./bounds { Bounds }
import ./edge { Side }
import ./pairing { Ladder, Rung }
import ./places { Place, fraction_to_line }
import ./survey { Slope }
import ./tolerances { speck }

pub type Ground { area: Areas, toe_side: Side? }

// A portion of a line, in fractions of the way along it. A pair's line goes from crest to toe.
pub data Portion { from: F64, to: F64 }

pub const whole_line = Portion { from: 0.0, to: 1.0 }

pub fn Ground.new(slope: Slope, ladder: Ladder) -> Ground {
  Ground { area: Areas.new(pairing.borders_of(slope, ladder)), toe_side: ladder.toe_side }
}

// Returns the portions of a pair's line that lead into the slope from an edge, up to where they
// first leave it. The earlier pair shows which way the edges are going.
pub fn Ground.reached_by(self, earlier: Rung, pair: Rung) -> List<Portion> {
  (crest, toe) = (pair.crest.xy(), pair.toe.xy())
  exits = @exits(crest, toe)
  var reached = List<Portion>()
  (crest_faces, toe_faces) = @faces_slope(earlier, pair)
  for (faces, portion) in [
    (crest_faces, Portion { from: 0.0, to: exits.first() else 1.0 }),
    (toe_faces, Portion { from: exits.last() else 0.0, to: 1.0 }),
  ] {
    if faces and not reached.has(portion) and @has_middle_of(portion, crest, toe) {
      reached.push(portion)
    }
  }

  reached
}

// Returns the portion of the line from one place to another that's on the slope. If there are
// several, it's the one that's nearest halfway.
pub fn Ground.portion_between(self, start: Place, end: Place) -> Portion? {
  stops = [0.0] + @exits(start, end) + [1.0]
  List
    .filled_by(stops.size - 1, at => Portion { from: stops[at], to: stops[at + 1] })
    .filter(portion => @has_middle_of(portion, start, end))
    .min_by(portion => (0.5.clamp(portion.from, portion.to) - 0.5).abs())
}

fn Ground.has_middle_of(self, portion: Portion, start: Place, end: Place) -> Bool {
  @area.count_around(start.mix(end, (portion.from + portion.to) / 2.0)) == 1
}

// Returns the fractions of the way at which a line crosses the slope's outline, in order.
fn Ground.exits(self, start: Place, end: Place) -> List<F64> {
  (walls, length) = (@area.walls, (end - start).length())
  fractions = walls.near(Bounds.around(start, end)).filter_map(at => {
    wall = walls.all[at]
    place = wall.from.mix(wall.to, try fraction_to_line(wall.from, wall.to, start, end))
    distance = (place - start).dot(end - start) / length
    if speck < distance < length - speck { distance / length } else { none }
  })

  fractions.sorted_by(fraction => fraction)
}

// Whether the line meets the crest and the toe from the slope's side. That only has to be asked
// where the outline may take in a crown. An end that stands still follows the other.
fn Ground.faces_slope(self, earlier: Rung, pair: Rung) -> (Bool, Bool) {
  (on_crest, on_toe) = pairing.sweep(earlier, pair, @toe_side else return (true, true))
  ((on_crest, on_toe) >= (0.0, 0.0), (on_toe, on_crest) >= (0.0, 0.0))
}
