import random
import ./backing
import ./edge { Edge }
import ./outlines
import ./pairing
import ./places { Outline }
import ./plain_geometry { distance_to_line }
import ./plain_parts
import ./samples {
  Shape, any_slope, border_of, land_side, ramps_on, stairs_past_crest, stairs_past_toe, survey_of,
  terp, with_waves,
}

fn listed(text: Str) -> List<Text> {
  survey = survey_of(text)
  report(survey, survey.slopes.map(pairing.pair))
}

test "a ramp is listed if only some of its corners have heights, and a label never is" (
  has_height: [Bool; 3],
) {
  [a, b, c] = has_height.map(has => if has { " 0" } else { "" }) else panic("there are three")
  corners = "0 0{a}, 4 0{b}, 4 4{c}"
  expect listed("ramp farm, 9 9, 9 8, 8 8, label, {corners}, ramp, {corners}")
    == if has_height.count(has => has) is 1 | 2 {
      ["ramp 2: some corners have no height"]
    } else {
      []
    }
}

// Both are in millimeters.
type Height = Int where -99_000_000 <= it <= 99_000_000
type Beyond = Int where 98 <= it <= 102

test "a ramp is listed if it's over 0.10 m beyond both edges, at any height" (
  toe: Height,
  beyond: Beyond,
) {
  [low, high, under, over] =
    [0, 4000, -beyond, 4000 + beyond].map(mm => F64(toe + mm) / 1000.0) else panic("there are four")
  slope = "slope, crest, 0 0 {high}, 120 0 {high}, toe, 0 -14 {low}, 120 -14 {low}"
  ramp = "ramp, 10 0 {high}, 22 0 {high}, 42 -7 {over}, 62 -14 {low}, 50 -14 {low}, 30 -7 {under}"
  both: List<Text> = [
    "ramp 1: up to 0.10 m above slope 1 at 42.00 -7.00",
    "ramp 1: up to 0.10 m below slope 1 at 30.00 -7.00",
  ]
  expect listed("{slope}, {ramp}") == if beyond > 100 { both } else { [] }
}

test "the worst place may be a corner on an edge, where the part has shrunk to nothing" {
  expect listed("{land_side}, ramp, 10 0 4, 22 0 40, 62 -14 0, 50 -14 -3") == [
    "ramp 1: up to 36.00 m above slope land side at 22.00 0.00",
    "ramp 1: up to 3.00 m below slope land side at 50.00 -14.00",
  ]
}

test "the worst place may be where a ramp leaves the slope or goes under another, or heights cross" {
  berm = "ramp berm, -10 -6 3, 130 -6 10, 130 -9 3, -10 -9 3"
  expect listed("{land_side}, {berm}")
    == ["ramp berm: up to 5.50 m above slope land side at 120.00 -6.00"]
  expect listed("{land_side}, {berm}, ramp, 90 1 4, 140 1 4, 140 -15 0, 110 -15 0")
    == ["ramp berm: up to 4.44 m above slope land side at 98.75 -6.00"]
  expect listed(
    "slope, crest, 0 0 4, 120 0 0, toe, 0 -14 0, 120 -14 6, ramp, 0 -6 3, 99 -6 3, 0 -9 3"
  ) == ["ramp 1: up to 0.60 m above slope 1 at 48.00 -6.00"]
}

test "in a tie it's the first along the crest, which on a ring is from its first point" {
  berm = "ramp, -5 -6 5, 125 -6 5, 125 -9 5, -5 -9 5"
  expect listed("{land_side}, {berm}")
    == ["ramp 1: up to 1.00 m above slope land side at 0.00 -6.00"]
  expect listed("slope, crest, 120 0 4, 0 0 4, toe, 0 -14 0, 120 -14 0, {berm}")
    == ["ramp 1: up to 1.00 m above slope 1 at 120.00 -6.00"]
  expect listed("{terp}, ramp, -15 -16 5, 0 -14 2, 15 -16 5, 0 -18 2")
    == ["ramp 1: up to 1.00 m above slope terp at -15.00 -16.00"]
}

test "a ramp isn't listed for heights that are off the slope, or on a side that's on its edge" {
  ramp = each(
    "10 0 9, 30 0 9, 30 4 9, 10 4 9",
    "10 -0.01 9, 30 -0.01 9, 30 4 9, 10 4 9",
    "10 -13.99 -9, 30 -13.99 -9, 30 -20 -9, 10 -20 -9",
    "10 0 4, 0 5 9, 22 0 4, 62 -14 0, 70 -20 -9, 50 -14 0",
  )
  expect listed("{land_side}, ramp, {ramp}") == []
}

test "stairs that follow the slope and go on past an edge aren't listed" {
  expect listed(each(stairs_past_toe, stairs_past_crest)) == []
}

// Returns stairs that have a side almost exactly along the pair's line, and may go on past its
// ends.
fn stairs_along(edit rng: random.Rng, pair: Rung) -> Ramp {
  across = pair.span().normalize_or_zero().perpendicular()
  lean = across * (rng.float() - 0.5) / 10.0.powi(rng.below(7))
  (top, foot) = (pair.place_at(0.3 - rng.float()), pair.place_at(0.7 + rng.float()) + lean)
  outline: Outline = [top, foot, foot + across * 2.0, top + across * 2.0]
  Ramp { name: "stairs", outline }
}

test "however wrong its heights are, a ramp is only listed at places on the slope" (
  seed: u32,
  shape: Shape,
  is_cut_short: Bool,
) {
  expect off_slope_places(seed, shape, is_cut_short) == []
}

// If the toe is cut short, many of the pairs' lines leave the slope.
fn off_slope_places(seed: u32, shape: Shape, is_cut_short: Bool) -> List<Place> {
  var rng = random.new(seed), slope = any_slope(edit rng, shape)
  if is_cut_short { slope.toe.truncate(2 + rng.below(slope.toe.size - 1)) }
  ladder = pairing.pair(slope)
  at = rng.below(ladder.rungs.size - 1)
  stairs = stairs_along(edit rng, ladder.rungs[at].mix(ladder.rungs[at + 1], rng.float()))
  ramps = (ramps_on(edit rng, slope) + [stairs]).map(ramp => Ramp {
    ..ramp,
    heights: ramp.outline.map(_ => 9.0),
  })

  grounds = outlines.allowed_for(slope)
  excesses_on(slope, ladder, Dividers.new(ramps))
    .values()
    .flat_map(excesses => excesses.map(excess => excess.place))
    .filter(place => not grounds.any(borders => is_on_slope(place, borders)))
}

fn is_on_slope(place: Place, borders: [List<Point>]) -> Bool {
  borders.count(border => Edge.new(border).covers(place)) == 1
    or borders.any(border => distance_to_line(place, border) < 0.002)
}

test "lines are in the order of ramps, then of slopes, with above first" {
  water_side = "slope, crest, 0 4 4, 120 4 4, toe, 0 18 0, 120 18 0"
  across = "ramp across, 70 -7 -1, 90 -7 6, 90 11 7, 70 11 -2"
  small = "ramp, 10 -7 5, 20 -5 2, 20 -9 2"
  expect listed("{across}, {water_side}, ramp, 0 0 1, 1 1, 1 0, {small}, {land_side}")
    == [
      "ramp across: up to 3.00 m above slope 1 at 90.00 11.00",
      "ramp across: up to 2.00 m below slope 1 at 70.00 11.00",
      "ramp across: up to 2.00 m above slope land side at 90.00 -7.00",
      "ramp across: up to 1.00 m below slope land side at 70.00 -7.00",
      "ramp 2: some corners have no height",
      "ramp 3: up to 1.00 m above slope land side at 10.00 -7.00",
    ].map(line => "{line}")
}

test "on any slope, no part ends further beyond its pair than the place that's listed" (
  seed: u32,
  shape: Shape,
) {
  var rng = random.new(seed)
  slope = with_waves(edit rng, any_slope(edit rng, shape))
  (ladder, ramps) = (pairing.pair(slope), ramps_on(edit rng, slope))
  (dividers, grounds) = (Dividers.new(ramps), outlines.allowed_for(slope))

  // The plain version has no tolerance for a side that's on an edge by chance.
  if not backing.lining_either_edge(dividers.areas.walls, ladder.rungs).is_empty() { return }
  found = excesses_on(slope, ladder, dividers)
  for (ramp, _), excesses in found {
    expect distance_to_line(worst_of(excesses).place, border_of(ramps[ramp])) < 1e-6
  }

  for at in 1..ladder.rungs.size {
    pairs =
      [0.0, rng.float(), 1.0].map(fraction => ladder.rungs[at - 1].mix(ladder.rungs[at], fraction))
    if pairs.any(pair => outlines.is_left_by(pair.crest.xy(), pair.toe.xy(), grounds)) { continue }
    heights = [pairs[1].crest.z, pairs[1].toe.z]
    for end in plain_parts.of(pairs[1], ramps)
        .flat_map(((one, other)) => [one, other].map(each => each)) {
      ramp = end.ramp else continue
      for (way, sign) in [(Way.above, 1.0), (Way.below, -1.0)] {
        most = found.get((ramp, way)).map(excesses => worst_of(excesses).amount) else 0.1
        expect heights.any(height => sign * (end.point.z - height) < most + 0.005)
      }
    }
  }
}
