// Slopes with a ramp or a label behind the higher edge, or just over it.
import random
import vectors { vec2 }
import ../edge { Edge }
import ../layout { drawn }
import ../outlines
import ../pairing
import ../paper { Dpi, Paper, Scale }
import ../places { Outline, Place, Point }
import ../plain_geometry { closed, distance_to_line, is_inside, pixels_in_a_meter }
import ../row { Row }
import ../rows { Splitter }
import ../samples {
  Degrees, Edges, Shape, any_edges, any_paper, any_slope, backed_bank, pixel_size, raise_toe,
  reversed_if, slope_of, standard, survey_of, surveyed, to_millimeters, turned_bank, turned_strip,
  without_heights,
}
import ../survey { Ramp, Slope, Survey, parse }
import ./checks { expect_ink_at_higher_edges, expect_no_touching }

test "a ramp's side slope has the ticks that it has without the ramp" {
  slope = slope_of("0 0 4, 40 0 1", "0 -10 0, 40 -3 0")
  ramps = parse("ramp 5\n0 0\n40 0\n40 0\n40 4\n0 4\n0 0").ramps
  for survey in [Survey { slopes: [slope] }, Survey { slopes: [slope], ramps }] {
    expect drawn(survey, standard).size == 45
  }
}

test "a side slope keeps its ticks whichever way it faces, on its ramp or just clear of it" (
  degrees: Degrees,
) {
  ramp = without_heights(turned_strip(degrees, 0.0, 4.0, beyond: 5.0))
  for gap in [0.0, 0.05, 2.0 * pixel_size] {
    survey = Survey { slopes: [turned_bank(degrees, -gap, -gap - 6.0)], ramps: [ramp] }
    expect drawn(survey).size == 11
  }
}

// Returns a slope with a level crest and toe, and outlines behind the higher one, with sides on it.
fn backed_slope(seed: u32, shape: Shape, is_toe_higher: Bool) -> (Slope, List<Outline>) {
  var rng = random.new(seed)
  Edges { crest: high, toe: low, flanked } = any_edges(edit rng, shape)
  outlines: List<Outline> = match shape {
    :dike => strips_behind(edit rng, high, closed(high + low.reversed()))
    :groyne | :mound => [flanked]
    :pit => strips_behind(edit rng, high, closed(high))
  }

  var slope = if is_toe_higher { surveyed(low, high) } else { surveyed(high, low) }
  if is_toe_higher { raise_toe(edit slope) }
  is_clockwise = rng.below(2) == 0
  (slope, outlines.map(corners => reversed_if(is_clockwise, corners).map(to_millimeters)))
}

// Each is on all or part of one side of the edge, and leaves it at a shallow angle.
fn strips_behind(edit rng: random.Rng, edge: [Place], ground: [Point]) -> List<Outline> {
  List.filled_by(edge.size - 1, at => {
    (from, to) = (edge[at], edge[at + 1])
    start = if rng.below(2) == 0 { from } else { from.mix(to, rng.float() / 2.0) }
    (middle, across) = (start.mix(to, 0.5), (to - from).normalize_or_zero().perpendicular() * 0.05)
    corners: Outline = [
      start,
      to,
      if is_inside(middle + across / 1000.0, ground) { middle - across } else { middle + across },
    ]
    corners
  })
}

test "any slope keeps its ticks if ramps or labels lie behind it, and they begin within 4 pixels" (
  seed: u32,
  shape: Shape,
  is_toe_higher: Bool,
  is_label: Bool,
) {
  (slope, outlines) = backed_slope(seed, shape, is_toe_higher)
  alone = Survey { slopes: [slope] }
  survey = if is_label {
    Survey { ..alone, labels: outlines }
  } else {
    Survey { ..alone, ramps: outlines.map(outline => without_heights(outline)) }
  }

  expect_no_touching(survey)
  expect_ink_at_higher_edges(survey, 4.0)
  expect_only_slanted_ticks_lost(survey, if is_toe_higher { slope.toe } else { slope.crest })
}

// One that leaves the edge at a slant of over 45° may not clear it within those 4 pixels.
fn expect_only_slanted_ticks_lost(survey: Survey, higher: [Point]) {
  found = drawn(survey)
  for one in drawn(Survey { slopes: survey.slopes }) {
    ahead = one.place_at(4.0)
    is_slanted = distance_to_line(ahead, higher) < 4.0 * pixel_size * 0.5.sqrt()
    expect is_slanted or found.any(other => other.tick.start == one.tick.start)
  }
}

test "any slope keeps its ticks if labels of any shape come close behind its higher edge" (
  seed: u32,
  shape: Shape,
) {
  var rng = random.new(seed)
  slope = any_slope(edit rng, shape)
  survey = Survey { slopes: [slope], labels: labels_behind(edit rng, slope) }
  expect_no_touching(survey)
  expect_only_slanted_ticks_lost(survey, slope.crest)
}

// Returns triangles that each have a corner within two pixels of the crest. None is on the slope,
// or near the rest of its outline.
fn labels_behind(edit rng: random.Rng, slope: Slope) -> List<Outline> {
  borders = outlines.allowed_for(slope)[0]
  rest = if borders.size == 1 { borders[0][slope.crest.size - 1..] } else { slope.toe[..] }
  Edge.new(slope.crest).divided(200).filter_map(place => {
    corners: Outline = [2.0 * pixel_size, 3.0, 10.0].map(
      reach => to_millimeters(place + (vec2(rng.float(), rng.float()) * 2.0 - 1.0) * reach)
    )[..]
    (sides, around) = (closed(corners), Edge.new(closed(corners)).divided(100))
    is_clear = around.all(each => distance_to_line(each, rest) > 3.0 * pixel_size)
      and borders.count(border => is_inside(corners[0], border)) != 1
      and borders.all(border => {
        not is_inside(border[0].xy(), sides)
          and 3.all_below(at => not outlines.crosses(sides[at].xy(), sides[at + 1].xy(), border))
      })

    if is_clear { corners } else { none }
  })
}

const long_dike = "slope land side, crest, 0 0 4, 200 60 4, toe, 3 -12 0, 203 48 0"

test "a road or a label that's just clear of the crest takes no ticks from a small plan" {
  (outline, scale, count): (Str, Scale, Int) = each(
    ("ramp road, 0 0.15 4, 200 60.15 4, 200 64 4, 0 4 4", 2000, 51),
    ("label km 3.2, 0 0.15, 200 60.15, 200 64, 0 4", 2500, 41),
  )
  for text in [long_dike, "{long_dike}, {outline}"] {
    expect drawn(survey_of(text), Paper { scale, dpi: 300 }).size == count
  }
}

test "on any paper, nothing that's behind the higher edge takes a tick, however close it comes" (
  seed: u32,
) {
  expect_no_tick_lost_to_a_gap(seed)
}

test "an outline behind the edge takes no tick where two pairs are only a speck apart" {
  expect_no_tick_lost_to_a_gap(each(10_019, 29_549))
}

fn expect_no_tick_lost_to_a_gap(seed: u32) {
  var rng = random.new(seed)
  paper = any_paper(edit rng)
  gap = 3.0 * rng.float().powi(2) / pixels_in_a_meter(paper)
  expect_no_tick_lost(backed_bank(edit rng, paper, -gap), paper)
}

test "a road or a label that overlaps the crest by 1 cm takes no ticks from a detailed plan" {
  (overlap, dpi): (F64, Dpi) = each((0.01, 600), (0.005, 1200))
  (keyword, z) = each(("ramp", " 2"), ("ramp", ""), ("label", ""))
  road = "{keyword} road, 0 {-overlap}{z}, 12 {-overlap}{z}, 12 2{z}, 0 2{z}"
  survey = survey_of("slope bank, crest, 0 0 2, 12 0 2, toe, 0 -3 0, 12 -3 0, {road}")
  expect drawn(survey, Paper { scale: 100, dpi }).size == 96
}

// In millimeters.
type Lip = Int where 0 <= it <= 10

test "on any paper, nothing that overlaps the higher edge by up to 1 cm takes a tick" (
  seed: u32,
  lip: Lip,
) {
  var rng = random.new(seed)
  paper = any_paper(edit rng)
  survey = backed_bank(edit rng, paper, F64(lip) / 1000.0)
  ladder = pairing.pair(survey.slopes[0])
  if Splitter.new(survey, [ladder]).rows_of(survey, 0, ladder) == [Row.whole(ladder)] {
    return expect_no_tick_lost(survey, paper)
  }

  // A slanting side with heights divides the slope. That may stretch the spacing by a tick, and
  // start one at a slant of over 45°.
  expect drawn(survey, paper).size >= drawn(Survey { slopes: survey.slopes }, paper).size - 2
}

// Each tick also has to reach as far as it does alone, and begin at the edge or an outline's side.
fn expect_no_tick_lost(survey: Survey, paper: Paper) {
  (alone, found) = (drawn(Survey { slopes: survey.slopes }, paper), drawn(survey, paper))
  expect alone.size > 0 and found.size == alone.size
  slope = survey.slopes[0]
  lines = [if slope.crest[0].z > slope.toe[0].z { slope.crest } else { slope.toe }]
    + survey.outlines().map(outline => closed(outline))
  for at, one in found {
    expect (one.tick.start - alone[at].tick.start).length() < 0.01
    expect one.reach() > alone[at].reach() - 1.42
    expect one.ink().any(place => {
      lines.any(line => distance_to_line(place, line) * pixels_in_a_meter(paper) < 4.0)
    })
  }
}

type Centimeters = Int where 2 <= it <= 200

test "no tick resumes beyond a strip across its slope, even if a ramp lies behind the slope" (
  degrees: Degrees,
  top: Centimeters,
  width: Centimeters,
  is_backed: Bool,
) {
  (near, far) = (F64(top - 2) / 100.0, F64(top - 2 + width) / 100.0)

  // A strip that has no pixels but those of the ramp's side can't be told from the ramp.
  if is_backed and far < 1.42 * pixel_size { return }
  back = without_heights(turned_strip(degrees, 0.0, 4.0, beyond: 0.0))
  survey = Survey {
    slopes: [turned_bank(degrees, 0.0, -6.0)],
    ramps: if is_backed { [back] } else { [] },
    labels: [turned_strip(degrees, -near, -far, beyond: 0.0)],
  }

  for one in drawn(survey) {
    expect one.ink().all(place => distance_to_line(place, survey.slopes[0].crest) < near)
  }
}

test "heights change nothing on a ramp that only lies behind an edge" (
  seed: u32,
  shape: Shape,
  is_toe_higher: Bool,
) {
  (slope, outlines) = backed_slope(seed, shape, is_toe_higher)
  expect_heights_change_nothing(slope, outlines)
}

test "heights change nothing if a pair's line passes through a ramp behind a hook in the edge" {
  crest = places_of(
    "0.465 -1.608, 0.417 -3.122, 4.454 -1.508, 5.558 -1.168, 13.71 -0.417, 22.938 -3.216, "
      + "25.443 -4.251, 29.864 -4.78, 30.276 -4.787, 38.88 -2.912, 41.922 -1.191, 46.585 3.176, "
      + "51.266 5.302, 54.917 4.631, 58.54 0.976, 58.908 -4.16, 57.806 -8.191, 59.076 -13.555, "
      + "56.862 -18.904, 51.918 -21.829, 46.252 -21.202, 43.37 -19.082"
  )
  toe = places_of(
    "-0.841 -7.625, 11.183 -7.363, 17.94 -10.668, 21.101 -12.954, 26.675 -14.219, 37.013 -11.872, "
      + "45.517 -6.113, 47.405 -4.032, 48.094 -3.153, 51.204 0.319, 53.834 -0.701, 53.926 -3.305, "
      + "52.036 -8.226, 53.044 -12.272, 52.925 -14.334, 50.282 -16.396, 49.733 -16.429"
  )
  expect_heights_change_nothing(surveyed(crest, toe), [
    places_of("0.445 -2.238, 0.417 -3.122, 0.481 -2.682"),
    places_of("0.417 -3.122, 4.454 -1.508, 2.417 -2.268"),
  ])
}

fn places_of(text: Str) -> List<Place> {
  text.split(',').map(corner => {
    [x, y] = corner.words().filter_map(word => word.to_float()) else panic("{corner} isn't a place")
    vec2(x, y)
  })
}

fn expect_heights_change_nothing(slope: Slope, outlines: [Outline]) {
  plain = outlines.map(outline => without_heights(outline))
  ramps = plain.map(ramp => Ramp { ..ramp, heights: ramp.outline.map(_ => 9.0) })
  expect drawn(Survey { slopes: [slope], ramps }) == drawn(Survey { slopes: [slope], ramps: plain })
}
