// Slopes that ramps with heights divide into parts.
import random
import ../layout { drawn, queued }
import ../outlines
import ../pairing
import ../places { Place }
import ../plain_geometry { closed, heights_at, is_inside, on_ground }
import ../rows { Splitter }
import ../samples {
  Degrees, Shape, any_groyne, any_slope, berm, border_of, coarse, divided_survey, farm, land_side,
  off_grid, pixel_size, ramps_on, stairs_past_crest, stairs_past_toe, standard, stated, survey_of,
  surveyed, terp, terp_ramp, to_millimeters, turned_bank, turned_strip, with_waves,
}
import ../survey { Ramp, Survey }
import ../ticks
import ./checks { expect_no_touching, heads_in, is_well_inside }

test "the slope below a ramp with heights has ticks, which run south" {
  below = heads_in("{land_side}, {farm}").filter(((start, _)) => start.y < -0.001)
  expect below.size is 31..=37 and below.all(((_, way)) => way.y < -0.999)
}

// Returns how many ticks start on the land side's crest, and how many below the berm road.
fn counts_beside_berm(others: Str) -> (Int, Int) {
  heads = heads_in("{land_side}, {berm}{others}")
  (heads.count(((start, _)) => start.y == 0.0), heads.count(((start, _)) => start.y == -9.0))
}

test "a berm road has ticks above and below it, and a label only stops those of its own part" {
  expect counts_beside_berm("") == (69, 180)
  keyword = each("label", "ramp")
  expect counts_beside_berm(", {keyword}, -1 1, 121 1, 121 -2, -1 -2") == (0, 180)
  expect counts_beside_berm(", {keyword}, -1 -8, 121 -8, 121 -10, -1 -10") == (69, 0)
  expect counts_beside_berm(", {keyword}, -1 -7, 121 -7, 121 -9.01, -1 -9.01") == (69, 180)
}

expect heads_in(each(stairs_past_toe, stairs_past_crest)).size == 96

test "a ramp that overlaps the crest by 5 cm has ticks from its side" {
  slope = "slope ramp side, crest, 0 0 4, 40 0 1, toe, 0 -10 0, 40 -3 0"
  heads = heads_in("{slope}, ramp 5, 0 -0.05 4, 40 -0.05 1, 40 4 1, 0 4 4")
  expect heads.size is 43..=46 and heads.all(((start, _)) => start.y.is_near(-0.05, 1e-6))
}

// In millimeters.
type Offset = Int where -150 <= it <= 150

test "a slope has evenly spaced ticks where a ramp's side wanders to and fro across its crest" (
  offsets: [Offset; 12],
) {
  side = List.filled_by(12, at => "{11 * at} {F64(offsets[at]) / 1000.0} 4").join(", ")
  heads = heads_in("{land_side}, ramp, {side}, 121 4 4, 0 4 4")
    .map(((start, _)) => start.x)
    .sorted_by(x => x)

  // They're about 1.12 m apart, and a little closer where the ramp makes the slope steeper.
  expect heads.size is 107 | 108
  for at in 1..heads.size { expect 1.1 < heads[at] - heads[at - 1] < 1.14 }
}

test "below a ramp whose side slope is surveyed, only that slope has ticks" {
  side = "slope ramp side, crest, 10 0 4, 50 -14 0, toe, 10 -14 0, 50 -14 0"
  slopes = each("{land_side}, {side}", "{side}, {land_side}")
  below = heads_in("{slopes}, {farm}").filter(((start, _)) => start.y < -0.001)
  expect below.size > 30 and below == heads_in("{side}, ramp, 10 0, 22 0, 62 -14, 50 -14")
}

type QuarterMeters = Int where 2 <= it <= 200

// In centimeters.
type Overlap = Int where -9 <= it <= 9

test "a ramp's side keeps its ticks beyond its side slope, wherever that is and however it's named" (
  first: QuarterMeters,
  length: QuarterMeters,
  overlap: Overlap,
  is_toe_higher: Bool,
) {
  (from, to, y) = (F64(first) / 4.0, F64(first + length) / 4.0, F64(overlap) / 100.0 - 9.0)
  (high, low) = ("{from} {y} 3, {to} {y} 3", "{from} -12 1, {to} -12 1")
  side = if is_toe_higher { "crest, {low}, toe, {high}" } else { "crest, {high}, toe, {low}" }
  queue = queued(survey_of("{land_side}, slope, {side}, {berm}"), coarse)
  alone = queued(survey_of("{land_side}, {berm}"), coarse)
  for (_, tick) in alone {
    (x, is_below) = (on_ground(tick.start, coarse).x, tick.start.y > 1.0)
    is_kept =
      queue.any(((slope, other)) => slope == 0 and (other.start - tick.start).length() < 0.01)
    if is_below and from <= x <= to { expect not is_kept }
    if not (is_below and from - 0.1 <= x <= to + 0.1) { expect is_kept }
  }

  expect queue.any(((slope, _)) => slope == 1)
}

test "a slope whose higher edge isn't within 10 cm of a ramp's side takes no ticks from that side" {
  side = each(
    "crest, 20 -9.11 3, 60 -9.11 3, toe, 20 -12 1, 60 -12 1",
    "crest, 20 -9 3, 60 -9 3, toe, 20 -12 5, 60 -12 5",
  )
  queue = queued(survey_of("{land_side}, slope, {side}, {berm}"), standard)
  expect queue.count(((slope, _)) => slope == 0) == 69 + 180
}

test "a mound has ticks below its ramp, and none on its top" {
  text = "{terp}, {terp_ramp}"
  expect heads_in(text).count(((start, _)) => start.y < -10.001) > 30
  expect_ticks_in_their_parts(survey_of(text))
}

// Returns the heights at a place, of the slopes' edges and of the ramps that have them.
fn known_heights(survey: Survey, place: Place) -> List<F64> {
  lines = survey.slopes.flat_map(slope => [slope.crest, slope.toe].map(edge => edge))
    + survey.ramps.filter(ramp => ramp.has_every_height()).map(border_of)
  lines.flat_map(line => heights_at(place, line))
}

// Expects each tick to run from an edge or a ramp to a lower one, with no ramp between, and its ink
// to begin within 4 pixels. None of it may be beyond a ramp, or outside the slope.
fn expect_ticks_in_their_parts(survey: Survey) {
  expect_no_touching(survey)
  borders = survey.ramps.filter(ramp => ramp.has_every_height()).map(border_of)
  (found, grounds) = (drawn(survey), survey.slopes.map(outlines.allowed_for))
  for one in found {
    highs = known_heights(survey, one.start())
    width = one.possible_widths().first_where(each => {
      known_heights(survey, one.place_at(each)).any(low => highs.any(high => high > low + 0.0049))
    }) else panic("{one.tick} doesn't run downhill")

    expect one.ink().any(place => (place - one.start()).length() < 4.0 * pixel_size)

    // A ramp that's on an edge may overlap it by a centimeter, which is more at a slant. And where
    // the line leaves the slope, it may pass a ramp that the ink never reaches.
    is_stray = outlines.is_left_by(one.start(), one.place_at(width), grounds[one.slope])
    length = if is_stray { one.reach() } else { (width - 0.25).max_ignoring_nan(one.reach()) }
    (from, to) = (one.place_at(0.25), one.place_at(length))
    expect not borders.any(border => outlines.crosses(from, to, border))
  }

  for index, allowed in grounds {
    ink = found.filter(one => one.slope == index).flat_map(one => one.ink())
    expect allowed.any(ground => ink.all(place => is_well_inside(place, ground)))
  }
}

test "on any divided slope, each tick runs down its own part" (
  seed: u32,
  shape: Shape,
  has_waves: Bool,
) {
  var rng = random.new(seed)
  plain = any_slope(edit rng, shape)
  slope = if has_waves { with_waves(edit rng, plain) } else { plain }
  expect_ticks_in_their_parts(Survey { slopes: [slope], ramps: ramps_on(edit rng, slope) })
}

test "on divided slopes that cross and fold, each tick runs down its own part" (seed: u32) {
  expect_ticks_in_their_parts(off_grid(divided_survey(seed), seed))
}

test "a tick runs down its own part where an edge is under a ramp, and the line from it is astray" {
  expect_ticks_in_their_parts(off_grid(divided_survey(1_025_761_187), 1_025_761_187))
}

// Returns a strip across the northings, at one height. It's turned with the slope.
fn road(from: F64, to: F64, height: F64, degrees: Degrees) -> Ramp {
  Ramp {
    name: "road",
    outline: turned_strip(degrees, from, to, beyond: 5.0).map(to_millimeters),
    heights: List.filled(4, height),
  }
}

// In centimeters.
type Gap = Int where 2 <= it <= 200

// In millimeters.
type Thickness = Int where 2 <= it <= 200

test "thin ramps have ticks below them, and none that started above" (
  degrees: Degrees,
  gap: Gap,
  width: Thickness,
) {
  (clear, thin) = (F64(gap) / 100.0, F64(width) / 1000.0)
  survey = Survey {
    slopes: [turned_bank(degrees, 0.0, -9.0)],
    ramps: [1.0, 2.0].map(
      n => road(-n * clear - (n - 1.0) * thin, -n * (clear + thin), 3.0 - n / 10.0, degrees)
    ),
  }

  expect_ticks_in_their_parts(survey)
  ladder = pairing.pair(survey.slopes[0])
  lowest = ticks.along(Splitter.new(survey, [ladder]).rows_of(survey, 0, ladder)[2], coarse)
  found = drawn(survey)
  expect lowest.size >= 8
    and lowest.all(tick => found.any(one => one.tick.start == tick.start and one.is_whole()))
}

test "a ramp brings no ticks to a crown, wherever the toe starts and stops" (seed: u32) {
  expect_bare_crown_with_ramps(seed)
}

test "a ramp brings no ticks to a crown that the slope's outline takes in" {
  expect_bare_crown_with_ramps(1_986_547)
}

fn expect_bare_crown_with_ramps(seed: u32) {
  var rng = random.new(seed)
  groyne = any_groyne(edit rng, false)
  first = rng.below(groyne.toe.size - 1)
  toe = groyne.toe[first..first + 2 + rng.below(groyne.toe.size - first - 1)]
  slope = stated(surveyed(groyne.crest, toe), false)
  ink = drawn(Survey { slopes: [slope], ramps: ramps_on(edit rng, slope) })
    .flat_map(one => one.ink())
  expect ink.all(place => not is_inside(place, closed(groyne.flanked)))
}
