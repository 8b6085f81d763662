// Ticks stop at the mounds and pits that they start outside of.
import random
import ../edge { Edge }
import ../layout { drawn }
import ../pairing
import ../places { Point }
import ../plain_geometry { at_height, is_inside }
import ../samples {
  Degrees, Shape, any_slope, pixel_size, ramps_on, ring_through, standard, survey_of, turned_line,
  turned_strip, with_waves,
}
import ../survey { Ramp, Slope, Survey }
import ./checks { heads_in }

const wide_dike = "slope dike, crest, 0 0 6, 50 0 6, toe, 0 -24 0, 50 -24 0"

test "a dike's ticks stop at a washout in its slope, whichever is first in the file" {
  (low_rim, floor, count) = each((1.5, 0.0, 102), (4.5, 4.0, 32))
  rim = "15 -6 4.5, 35 -6 4.5, 35 -18 {low_rim}, 15 -18 {low_rim}, 15 -6 4.5"
  bottom = ["18 -9", "32 -9", "32 -15", "18 -15", "18 -9"].map(corner => "{corner} {floor}")
  washout = "slope washout, crest, {rim}, toe, {bottom.join(", ")}"
  (text, dike) = each(("{wide_dike}, {washout}", 0), ("{washout}, {wide_dike}", 1))
  found = drawn(survey_of(text), standard)

  // The floor is columns 425 to 755, and rows 212 to 354.
  expect found.all(one => one.pixels.all(((x, y)) => not (425 <= x <= 755 and 212 <= y <= 354)))
  expect found.count(one => one.slope == dike) == 40
  own = found.filter(one => one.slope != dike).map(one => one.pixels)
  expect own.size == count and own == drawn(survey_of(washout), standard).map(one => one.pixels)
}

fn square(half: Int, height: Int) -> Text {
  [(-1, -1), (1, -1), (1, 1), (-1, 1), (-1, -1)]
    .map(((x, y)) => "{x * half} {y * half} {height}")
    .join(", ")
}

test "two tiers and a pond on top of them keep all their ticks" {
  lower = "slope lower tier, crest, {square(20, 2)}, toe, {square(26, 0)}"
  upper = "slope upper tier, crest, {square(14, 5)}, toe, {square(20, 2)}"
  pond = "slope pond, crest, {square(8, 5)}, toe, {square(4, 3)}"
  expect heads_in("{lower}, {upper}, {pond}").size == 414
}

test "no tick enters a mound or a pit from outside, whatever the slopes and their order" (
  seed: u32,
  shape: Shape,
  has_ramps: Bool,
) {
  var rng = random.new(seed)
  slope = with_waves(edit rng, any_slope(edit rng, shape))
  rungs = pairing.pair(slope).rungs
  var slopes: List<(Slope, List<Point>)> = [
    (slope, if shape is :mound { slope.toe } else if shape is :pit { slope.crest } else { [] }),
  ]
  for _ in 0..=rng.below(3) {
    slopes.push(ring_through(edit rng, rungs[rng.below(rungs.size)].place_at(rng.float().powi(3))))
  }

  rng.shuffle(edit slopes)
  ramps: List<Ramp> = if has_ramps { ramps_on(edit rng, slope) } else { [] }
  for one in drawn(Survey { slopes: slopes.map(each => each.0), ramps }) {
    for (_, edge) in slopes {
      if edge.is_empty() or Edge.new(edge).covers(one.start()) { continue }
      expect one.ink().all(place => not is_inside(place, edge))
    }
  }
}

// In millimeters.
type Setback = Int where -20 <= it <= 9000

test "a tick goes right up to a mound or a pit, and isn't stopped if it starts on it or inside" (
  degrees: Degrees,
  setback: Setback,
  is_pit: Bool,
) {
  near = F64(setback) / 1000.0
  (crest, toe) = (turned_line(degrees, 0.0), turned_line(degrees, -20.0))
  [outer, inner] = [0.0, 2.0].map(inset => {
    corners = turned_strip(degrees, -near - inset, inset - near - 5.0, beyond: 5.0 - inset)
    corners + corners[..1]
  }) else panic("there are two")

  (top, foot) = if is_pit { (outer, inner) } else { (inner, outer) }
  dike = Slope { name: "dike", crest: at_height(crest, 9.0), toe: at_height(toe, 0.0) }
  ring = Slope { name: "ring", crest: at_height(top, 3.0), toe: at_height(foot, 0.0) }
  alone = drawn(Survey { slopes: [dike] }).map(one => one.pixels)
  found = drawn(Survey { slopes: [dike, ring] }).filter(one => one.slope == 0)
  if setback <= 0 {
    expect found.map(one => one.pixels) == alone
    return
  }

  // The shortest tick is 4 pixels, and its clearance has to stay off the edge's own pixels.
  room = near / pixel_size
  expect found.size == alone.size or room < 7.0
  expect found.all(one => room - 5.0 < one.reach() < room)
}
