// The ground that a plan shows, and the file that it's written to.
import vectors { vec2 }
import ./bitmap { Bitmap }
import ./paper { Paper }
import ./places { Place }
import ./rect { Rect }
import ./survey { Survey, parse_meters }

// In meters of paper.
const margin = 0.005
const largest_automatic_side = 2.0

pub data Sheet { south_west: Place, north_east: Place }

pub Sheet is Shown, FromText {
  misfit = "must be WEST,SOUTH,EAST,NORTH in meters, with the lower numbers first"

  fn text(self) -> Text {
    "{@south_west.x},{@south_west.y},{@north_east.x},{@north_east.y}"
  }

  fn read(text: Str) -> Sheet? {
    [some(west), some(south), some(east), some(north)] =
      text.split(',').map(parse_meters) else return none
    if west >= east or south >= north { return none }
    Sheet { south_west: vec2(west, south), north_east: vec2(east, north) }
  }
}

// Returns a sheet that shows all of the slopes and ramps, or none if there aren't any.
pub fn Sheet.around(survey: Survey, paper: Paper) -> Sheet? {
  var places = survey.ramps.flat_map(ramp => ramp.outline)
  for slope in survey.slopes {
    for point in slope.crest + slope.toe { places.push(point.xy()) }
  }

  var low = try places.first(), high = low
  for place in places { (low, high) = (low.min(place), high.max(place)) }
  border = vec2(margin, margin) * F64(paper.scale)
  Sheet { south_west: (low - border).map(F64.floor), north_east: (high + border).map(F64.ceil) }
}

// A whole dike can make a file of many gigabytes, which nobody should get without asking for it.
pub fn Sheet.is_too_large_to_assume(self, paper: Paper) -> Bool {
  (@north_east - @south_west).max_abs_component() > largest_automatic_side * F64(paper.scale)
}

pub fn Sheet.window(self, paper: Paper) -> Rect { paper.window(@south_west, @north_east) }

// Writes a binary PBM file. Its comment gives the top left pixel's place, for lining sheets up.
pub fn write_pbm<E>(ink: Bitmap, window: Rect, paper: Paper, add: fn([u8]) fails E) {
  add("P4\n# scale 1:{paper.scale} dpi {paper.dpi} left {window.left} top {window.top}\n")
  add("{window.width()} {window.height()}\n")
  ink.each_packed_row(window, add)
}

expect Sheet.read("-1,2,3.5,4") == Sheet { south_west: vec2(-1.0, 2.0), north_east: vec2(3.5, 4.0) }

test "a sheet needs four numbers and an area" {
  expect Sheet.read(each("", "1,2,3", "1,2,3,4,5", "1,2,x,4", "1,2,1,4", "1,4,3,2")) is none
}
