// Finds where the line between a pair is really on its slope. Around a sharp corner, or where one
// edge goes on after the other has ended, it may pass behind an edge, over a crown or a top.
import ./areas { Areas }
import ./bounds { Bounds }
import ./edge { Side }
import ./pairing { Ladder, Rung }
import ./places { Point, fraction_to_line }
import ./survey { Slope }
import ./tolerances { speck }

pub type Ground { area: Areas, toe_side: Side? }

// A stretch of a pair's line, in fractions of the way from the crest to the toe.
pub data Depths { from: F64, to: F64 }

pub const whole_line = Depths { from: 0.0, to: 1.0 }

pub fn Ground.new(slope: Slope, ladder: Ladder) -> Ground {
  Ground { area: Areas.new(pairing.borders_of(slope, ladder)), toe_side: ladder.toe_side }
}

// Returns the stretches of a pair's line that lead into the slope from an edge, up to where they
// first leave it. The earlier pair shows which way the edges are going.
pub fn Ground.reached_by(self, earlier: Rung, pair: Rung) -> List<Depths> {
  exits = @exits(pair)
  var reached = List<Depths>()
  (crest_faces, toe_faces) = @faces_slope(earlier, pair)
  for (faces, depths) in [
    (crest_faces, Depths { from: 0.0, to: exits.first() else 1.0 }),
    (toe_faces, Depths { from: exits.last() else 0.0, to: 1.0 }),
  ] {
    if faces and not reached.has(depths) and @has_middle_of(pair, depths) { reached.push(depths) }
  }

  reached
}

// Returns the stretch of the way from one point to another that's on the slope. If there are
// several, it's the one that's nearest halfway.
pub fn Ground.stretch_between(self, from: Point, to: Point) -> Depths? {
  way = Rung { crest: from, toe: to }
  stops = [0.0] + @exits(way) + [1.0]
  List
    .filled_by(stops.size - 1, at => Depths { from: stops[at], to: stops[at + 1] })
    .filter(stretch => @has_middle_of(way, stretch))
    .min_by(stretch => (0.5.clamp(stretch.from, stretch.to) - 0.5).abs())
}

fn Ground.has_middle_of(self, line: Rung, stretch: Depths) -> Bool {
  @area.count_around(line.place_at((stretch.from + stretch.to) / 2.0)) == 1
}

// Returns the depths at which the line crosses the slope's outline, in order.
fn Ground.exits(self, pair: Rung) -> List<F64> {
  (crest, toe, walls) = (pair.crest.xy(), pair.toe.xy(), @area.walls)
  width = pair.span().length()
  depths = walls.near(Bounds.around(crest, toe)).filter_map(at => {
    wall = walls.all[at]
    place = wall.from.mix(wall.to, try fraction_to_line(wall.from, wall.to, crest, toe))
    distance = (place - crest).dot(toe - crest) / width
    if speck < distance < width - speck { distance / width } else { none }
  })

  depths.sorted_by(depth => depth)
}

// Whether the line meets the crest and the toe from the slope's side. That only has to be asked
// where the outline may take in a crown. An end that stands still follows the other.
fn Ground.faces_slope(self, earlier: Rung, pair: Rung) -> (Bool, Bool) {
  (on_crest, on_toe) = pairing.sweep(earlier, pair, @toe_side else return (true, true))
  ((on_crest, on_toe) >= (0.0, 0.0), (on_toe, on_crest) >= (0.0, 0.0))
}
