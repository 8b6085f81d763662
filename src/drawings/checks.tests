// What the tests in this folder share. They judge a plan's pixels by plain geometry on the ground.
import ../edge { Edge }
import ../layout { Drawn, drawn }
import ../pairing
import ../places { Place, Point }
import ../plain_geometry { closed, distance_to_line, heights_at, is_inside, on_ground }
import ../reversals
import ../samples { detailed, pixel_size, standard, survey_of }
import ../survey { Slope, Survey }

pub fn is_well_inside(place: Place, borders: [List<Point>]) -> Bool {
  borders.count(border => is_inside(place, border)) == 1
    and borders.all(border => distance_to_line(place, border) > 0.49 * pixel_size)
}

pub fn expect_no_touching(survey: Survey) {
  obstacles = survey.outlines().map(outline => closed(outline))
  var owners = Map<(Int, Int), Int>()
  for number, one in drawn(survey) {
    for (x, y) in one.pixels {
      expect 9.all_below(i => (owners.get((x + i % 3 - 1, y + i / 3 - 1)) else number) == number)
      owners[(x, y)] = number
    }

    for place in one.ink() {
      for obstacle in obstacles {
        expect not is_inside(place, obstacle)
          and distance_to_line(place, obstacle) > 1.49 * pixel_size
      }
    }
  }
}

// It gets 4 pixels if there's a ramp or a label close to its start, which it may be set back from.
pub fn expect_ink_near(edge: [Point], one: Drawn, survey: Survey, pixels: F64) {
  is_backed = one.tick.is_set_back
    and survey.outlines()
      .any(each => distance_to_line(one.start(), closed(each)) < 8.0 * pixel_size)
  limit = (if is_backed { 4.0 } else { pixels }) * pixel_size
  expect one.ink().any(place => distance_to_line(place, edge) < limit)
}

// Returns the edge that a tick starts on, if it's aimed at a lower place on the other one.
fn higher_edge(slope: Slope, one: Drawn) -> List<Point>? {
  feet = one.possible_widths().map(width => one.place_at(width))
  for (from, to) in [(slope.crest, slope.toe), (slope.toe, slope.crest)] {
    lows = feet.flat_map(foot => heights_at(foot, to))
    if heights_at(one.start(), from).any(high => lows.any(low => high > low + 0.0049)) {
      return from
    }
  }

  none
}

pub fn expect_ink_at_higher_edges(survey: Survey, pixels: F64) {
  for one in drawn(survey) {
    higher = higher_edge(survey.slopes[one.slope], one) else panic("{one.tick} runs uphill")
    expect_ink_near(higher, one, survey, pixels)
  }
}

// Expects ticks to start within `reach` meters of every place on the line, and all of them to run
// out into the ground between the borders, and stay there.
pub fn expect_ticks_along(slope: Slope, line: [Point], reach: F64, borders: [List<Point>]) {
  found = drawn(Survey { slopes: [slope] }, detailed)
  for one in found {
    // A tick that grazes a corner may pass over it before its ink begins, within 4 pixels.
    ahead = one.place_at((one.tick.length / 2.0).min_ignoring_nan(4.0))
    for place in one.ink() + [ahead] {
      expect borders.count(border => is_inside(place, border)) == 1
    }
  }

  heads = found.map(one => one.start())
  bare = Edge.new(line)
    .divided(200)
    .first_where(place => { heads.all(head => (head - place).length() > reach) })

  expect bare is none
}

pub fn ink_of(slope: Slope) -> List<Place> {
  drawn(Survey { slopes: [slope] }, detailed).flat_map(one => one.ink())
}

// Expects the slope to have ticks, and none of them to have ink inside the closed line.
pub fn expect_no_ticks_on(slope: Slope, ground: [Point]) {
  places = ink_of(slope)
  expect places.size > 0 and places.count(place => is_inside(place, ground)) == 0
}

pub fn listed(slope: Slope) -> List<Text> { reversals.report(slope, pairing.pair(slope)) }

// Returns where each tick starts on the ground, and the way it heads on the standard paper.
pub fn heads_in(text: Str) -> List<(Place, Place)> {
  drawn(survey_of(text), standard)
    .map(one => (one.start(), on_ground(one.tick.direction, standard).normalize_or_zero()))
}
