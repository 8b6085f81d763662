import random
import ./outlines
import ./pairing
import ./plain_geometry { heights_at }
import ./plain_parts
import ./samples {
  Shape, any_slope, berm, border_of, farm, land_side, ramps_on, survey_of, with_waves,
}

fn slices_of(slope: Slope, ramps: [Ramp]) -> List<Slice> {
  var slices = List<Slice>()
  Dividers.new(ramps).each_slice(slope, pairing.pair(slope), slice => slices.push(slice))
  slices
}

// Describes the parts of the land side's pair at an easting, by their northings and heights.
fn parts_at(east: F64, ramps: Str) -> Text {
  survey = survey_of("{land_side}, {ramps}")
  slice = slices_of(survey.slopes[0], survey.ramps).first_where(each => each.to.crest.x > east)
    else panic("it's on the slope")
  fraction = (east - slice.from.crest.x) / (slice.to.crest.x - slice.from.crest.x)
  slice.parts
    .map(part => {
      rung = part.from.mix(part.to, fraction)
      [rung.crest, rung.toe].map(end => "{end.y.round_to(3)} {end.z.round_to(3)}").join(" to ")
    })
    .join(", ")
}

test "a part has the height of the edge or the ramp's side at each end" {
  expect parts_at(5.0, farm) == "0 4 to -14 0"
  expect parts_at(20.0, farm) == "-3.5 3 to -14 0"
  expect parts_at(42.0, farm) == "0 4 to -7 2, -11.2 0.8 to -14 0"
  expect parts_at(42.0, berm) == "0 4 to -6 3, -9 3 to -14 0"
}

test "ramps that overlap or adjoin divide it as one, and one that covers it leaves no parts" {
  expect parts_at(32.0, "{farm}, {berm}") == "0 4 to -3.5 3, -9 3 to -14 0"
  expect parts_at(32.0, "{berm}, ramp, 0 -9 2, 60 -9 2, 60 -11 1, 0 -11 1")
    == "0 4 to -6 3, -11 1 to -14 0"
  expect parts_at(32.0, "{berm}, ramp, 30 1 4, 34 1 4, 34 -15 0, 30 -15 0") == ""
}

expect parts_at(42.0, "ramp, -5 -6 3, 125 -6 3, 125 -9 3, -5 -9") == "0 4 to -14 0"

test "a ramp behind an edge only divides the slope if it overlaps it by more than a centimeter" {
  (overlap, divides) = each((-0.05, false), (0.0, false), (0.01, false), (0.011, true))
  expect parts_at(42.0, "ramp, 9 {-overlap} 5, 99 {-overlap} 5, 50 4 5")
    == if divides { "-0.011 5 to -14 0" } else { "0 4 to -14 0" }
  expect parts_at(42.0, "ramp, 9 {overlap - 14.0} 1, 99 {overlap - 14.0} 1, 50 -20 1")
    == if divides { "0 4 to -13.989 1" } else { "0 4 to -14 0" }
}

test "a side that's nearly straight down the slope has parts ending all along it" {
  survey = survey_of("{land_side}, ramp, 30 0 4, 34 0 4, 34.002 -14 0, 30.002 -14 0")
  slices = slices_of(survey.slopes[0], survey.ramps)
  ends = slices.flat_map(slice => slice.parts.filter(part => part.ends.crest is :side(_)))
  expect ends.any(part => part.from.crest.y > -0.001)
    and ends.any(part => part.to.crest.y < -13.999)
}

test "a mistyped point's many pairs make few slices, which still turn where the edges do" {
  survey = survey_of(
    "slope, crest, 0 0 4, 50 0 4, -90000 0 5, 70 0 4, 120 0 4, toe, 0 -14 0, 60 -14 1, 120 -14 0, {farm}"
  )
  (slope, slices) = (survey.slopes[0], slices_of(survey.slopes[0], survey.ramps))
  expect slices.size < pairing.pair(slope).rungs.size / 2
  for point in slope.crest[1..] { expect slices.any(slice => slice.to.crest == point) }
  for point in slope.toe[1..] { expect slices.any(slice => slice.to.toe == point) }
}

test "a road on the crown doesn't divide the lines that stray over it" {
  crest = "0 2 4, 40 2 4, 42 0 4, 40 -2 4, 0 -2 4"
  toe = each("0 12 0, 40 12 0", "0 12 0, 45 12 0, 52 0 0")
  road = each(crest, "1 1 5, 39 1 5, 39 -1 5, 1 -1 5")
  survey = survey_of("slope, crest, {crest}, toe forward, {toe}, ramp, {road}")
  for slice in slices_of(survey.slopes[0], survey.ramps) { expect not slice.is_divided }
}

fn side_of(end: End) -> u32? {
  if end is :side(at) { at } else { none }
}

test "on any slope, the slices have the parts that the plain version finds" (
  seed: u32,
  shape: Shape,
) {
  var rng = random.new(seed)
  slope = with_waves(edit rng, any_slope(edit rng, shape))
  (rungs, ramps) = (pairing.pair(slope).rungs, ramps_on(edit rng, slope))
  (dividers, slices) = (Dividers.new(ramps), slices_of(slope, ramps))
  expect slices[0].from == rungs[0] and slices.last()?.to == rungs.last()
  for at in 1..slices.size { expect slices[at].from == slices[at - 1].to }

  // The plain version has no tolerance for a side that's on an edge by chance.
  if not backing.lining_either_edge(dividers.areas.walls, rungs).is_empty() { return }
  grounds = outlines.allowed_for(slope)
  for slice in slices {
    middle = slice.from.mix(slice.to, 0.5)
    if outlines.is_left_by(middle.crest.xy(), middle.toe.xy(), grounds) { continue }
    fraction = rng.float()
    pair = slice.from.mix(slice.to, fraction)
    plain = plain_parts.of(pair, ramps)

    // Within a speck of a change, the pair may already have the next slice's parts.
    if plain.any(((one, other)) => (one.point - other.point).xy().length() < 0.001) { continue }
    if [slice.from, slice.to].any(
      end => (end.toe - pair.toe).length() + (end.crest - pair.crest).length() < 0.001
    ) {
      continue
    }

    expect plain.map(((one, other)) => (one.ramp, other.ramp)) == slice.parts.map(
      part => (
        side_of(part.ends.crest).map(at => dividers.ramp_of(at)),
        side_of(part.ends.toe).map(at => dividers.ramp_of(at)),
      )
    )

    for part in slice.parts {
      rung = part.from.mix(part.to, fraction)
      for (end, side) in [
        (rung.crest, side_of(part.ends.crest)),
        (rung.toe, side_of(part.ends.toe)),
      ] {
        expect pair.span().normalize_or_zero().cross((end - pair.crest).xy()).abs() < 0.01
        border = border_of(ramps[dividers.ramp_of(side else continue)])
        expect heights_at(end.xy(), border).any(height => height.is_near(end.z, 1e-6))
      }
    }
  }
}
