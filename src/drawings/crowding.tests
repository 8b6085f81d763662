// Which ticks are shortened or dropped, and which are left whole.
import vectors { vec2 }
import ../edge { Edge }
import ../exact
import ../layout { drawn, everywhere }
import ../nesting
import ../occupancy { Occupancy }
import ../pairing
import ../paper { Dpi, Paper, Pixels }
import ../places { Place }
import ../plain_geometry { at_height, on_ground }
import ../raster { Interior }
import ../rect { Rect }
import ../row { Row }
import ../samples { Degrees, coarse, pixel_size, slope_of, tangled_survey, text_of, turned_line }
import ../stroke { Nib }
import ../survey { Slope, Survey }
import ../tick { Tick }
import ../ticks

test "on the steepest straight slope, no tick is shortened or dropped" (degrees: Degrees) {
  (crest, toe) = (turned_line(degrees, 0.0), turned_line(degrees, 4.0))
  slope = slope_of(text_of(at_height(crest, 9.0)), text_of(at_height(toe, 0.0)))
  resolutions: [Dpi; 2] = [150, 300]
  for dpi in resolutions {
    found = drawn(Survey { slopes: [slope] }, Paper { scale: 1000, dpi })
    expect found.size == 20 and found.all(one => one.is_whole())
  }
}

test "a label shortens the ticks above it, and only drops those that it leaves no room" {
  // At this resolution the ticks are 2.36 mm apart, so there are 17.
  top = each(-6.0, -3.0, -1.3, -0.5)
  label: List<Place> = [vec2(10.0, top), vec2(30.0, top), vec2(30.0, -9.0), vec2(10.0, -9.0)]
  found =
    drawn(Survey { slopes: [slope_of("0 0 4, 40 0 4", "0 -12 0, 40 -12 0")], labels: [label] })
  (above, clear) = (
    found.filter(one => 50.0 < one.tick.start.x < 150.0),
    found.filter(one => not (50.0 < one.tick.start.x < 150.0)),
  )
  expect clear.size == 8 and clear.all(one => one.is_whole())
  expect above.size == if top < -1.0 { 9 } else { 0 }
  expect above.all(one => one.reach() > -top / pixel_size - 4.0)
}

test "a tick is only dropped if its shortest form doesn't fit in the finished plan" (seed: u32) {
  expect_no_needless_drop(seed)
}

test "a tick is still shortened if its clearance ends at a notch that the tick itself passes" {
  expect_no_needless_drop(2_911_498_522)
}

fn expect_no_needless_drop(seed: u32) {
  survey = tangled_survey(seed)
  found = drawn(survey)
  var finished = Occupancy.new(), runs = List<Rect>()
  for (x, y) in found.flat_map(one => one.pixels) { finished.reserve([Rect.run(y, x, x + 1)]) }
  for outline in survey.outlines() {
    finished.reserve(coarse.to_polygon([outline]).covered_runs(everywhere))
  }

  for index, slope in survey.slopes {
    ladder = pairing.pair(slope)
    interior = Interior.new(coarse.to_polygon(pairing.borders_of(slope, ladder)), everywhere)
    for tick in ticks.along(Row.whole(ladder), coarse) {
      fits = [Nib.new(coarse), Nib.with_clearance(coarse)].all(nib => {
        nib.trace(tick, nib.shortest, everywhere, interior, edit runs)
          and finished.has_room(runs)
          and not enters_a_mound(runs, tick, survey.slopes[1 - index])
      })

      expect not fits or found.any(one => one.slope == index and one.tick.aim() == tick.aim())
    }
  }
}

fn Tick.aim(self) -> (Pixels, Pixels, F64) { (@start, @direction, @length) }

fn enters_a_mound(runs: [Rect], tick: Tick, other: Slope) -> Bool {
  (crest, toe) = (Edge.new(other.crest), Edge.new(other.toe))
  if not (crest.is_closed() and toe.is_closed()) or nesting.find(crest, toe) is none {
    return false
  }

  is_pit = exact.double_area(other.crest).abs() > exact.double_area(other.toe).abs()
  edge = if is_pit { crest } else { toe }
  polygon = coarse.to_polygon([edge.points.map(point => point.xy())])
  not edge.covers(on_ground(tick.start, coarse))
    and runs.any(run => not polygon.covered_runs(run).is_empty())
}

test "ticks that meet in a pit are shortened, and none is dropped" {
  pit = slope_of("-9 -9 4, 9 -9 4, 9 9 4, -9 9 4, -9 -9 4", "0 0 0, 0.2 0 0, 0 0.2 0, 0 0 0")
  found = drawn(Survey { slopes: [pit] })
  expect found.size == ticks.along(Row.whole(pairing.pair(pit)), coarse).size
  expect found.count(one => not one.is_whole()) > 5
}

test "two slopes that share a ridge both keep their ticks" {
  north = slope_of("0 0 4, 30 30 4", "-5 5 0, 25 35 0")
  south = slope_of("0 0 4, 30 30 4", "5 -5 0, 35 25 0")
  expect drawn(Survey { slopes: [north, south] }).size == 2 * drawn(Survey { slopes: [north] }).size
}
