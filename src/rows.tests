import random
import ./pairing
import ./paper { Paper }
import ./samples { Shape, any_slope, land_side, ramps_on, survey_of }
import ./survey { Survey }
import ./tick { Tick }
import ./ticks

fn rows_in(survey: Survey) -> List<Row> {
  ladders = survey.slopes.map(pairing.pair)
  Splitter.new(survey, ladders).rows_of(survey, 0, ladders[0])
}

// A meter of ground is a millimeter of paper, and ten pixels.
fn ticks_in(text: Str) -> List<List<Tick>> {
  rows_in(survey_of(text)).map(row => ticks.along(row, Paper { scale: 1000, dpi: 254 }))
}

test "each part has its own steepness and length, and its ticks start at its own higher end" {
  // Each side of the road has a count, a start's and a direction's y, and a width in pixels.
  (height, upper, lower) = each(
    (3.0, (34, 0.0, 1.0, 60.0), (90, 90.0, 1.0, 50.0)),
    (7.0, (80, 60.0, -1.0, 60.0), (120, 90.0, 1.0, 50.0)),
    (-1.0, (109, 0.0, 1.0, 60.0), (40, 140.0, -1.0, 50.0)),
    (4.005, (0, 0.0, 0.0, 0.0), (107, 90.0, 1.0, 50.0)),
    (0.005, (96, 0.0, 1.0, 60.0), (0, 0.0, 0.0, 0.0)),
  )
  road = ["-5 -6", "125 -6", "125 -9", "-5 -9"].map(corner => "{corner} {height}").join(", ")
  found = ticks_in("{land_side}, ramp, {road}")
  expect found.size == 2
  for index, (count, start, direction, width) in [upper, lower] {
    expect found[index].size == count
    for at, tick in found[index] {
      expect tick.start.y.is_near(start, 0.01) and tick.direction.y.is_near(direction, 0.001)
      expect tick.length.is_near(if at % 2 == 0 { width - 3.0 } else { width / 2.0 }, 0.01)
    }
  }
}

test "the higher edge's ticks go on alternating past a ramp that lies within the slope" {
  slope = each(land_side, "slope, crest, 0 -14 0, 120 -14 0, toe, 0 0 4, 120 0 4")
  found = ticks_in("{slope}, ramp, 30 -7 2, 50 -3.5 3, 70 -7 2, 50 -10.5 1")
  expect found.map(row => row.size) == [53, 18]
  expect found[0].all(tick => tick.start.y == 0.0)
}

const mound = "slope, crest, -9 -9 4, 9 -9 4, 9 9 4, -9 9 4, -9 -9 4, toe, -20 -20 0, 20 -20 0, 20 20 0, -20 20 0, -20 -20 0"

test "a row only ends at a ramp, and not where a ring's pairs start" (quarters: u8) {
  (corners, rings) = each(
    ("-5 -14 2, 0 -12 3, 5 -14 2, 0 -16 1", "true false"),
    ("-8 -8 4, -6 -8 4, 8 -21 0, 6 -21 0", "false"),
    (
      "0 -13 2, 13 -13 2, 13 13 2, -13 13 2, -13 -13 2, 0 -13 2, -15 -15 2, -15 15 2, 15 15 2, 15 -15 2",
      "true true",
    ),
  )
  var survey = survey_of("{mound}, ramp, {corners}")
  for edit corner in survey.ramps[0].outline {
    for _ in 0..quarters % 4 { corner = corner.perpendicular() }
  }

  expect rows_in(survey).map(row => "{row.is_ring}").join(" ") == rings
}

test "every part is in exactly one row" (seed: u32, shape: Shape) {
  expect_each_part_in_one_row(seed, shape)
}

test "a part is in one row even if it has an extra rung, where a ramp's side comes close to the edge" {
  expect_each_part_in_one_row(2_050_356_446, :mound)
}

fn expect_each_part_in_one_row(seed: u32, shape: Shape) {
  var rng = random.new(seed)
  slope = any_slope(edit rng, shape)
  survey = Survey { slopes: [slope], ramps: ramps_on(edit rng, slope) }
  (rows, ladder) = (rows_in(survey), pairing.pair(slope))
  if rows == [Row.whole(ladder)] { return }
  splitter = Splitter.new(survey, [ladder])
  splitter.dividers.each_slice(slope, ladder, slice => {
    for part in slice.parts {
      steps = 1
        + splitter.breaks(part.ends.crest, part.from.crest, part.to.crest).size
        + splitter.breaks(part.ends.toe, part.from.toe, part.to.toe).size
      expect 1 == rows.count(row => {
        max(row.rungs.size - steps, 0)
          .any_below(at => row.rungs[at] == part.from and row.rungs[at + steps] == part.to)
      })
    }
  })
}
