import random
import ./pairing { Ladder }
import ./paper { Scale }
import ./places { Outline }
import ./samples { slope_of, standard }
import ./survey { parse }

fn count_behind(outlines: [Outline], ladder: Ladder, paper: Paper) -> Int {
  behind_higher_edges(Walls.of(outlines), [Row.whole(ladder)], paper).all.size
}

// Returns how many of an outline's sides a slope makes way for. Its crest runs from 0 0 to 40 0,
// and its toe is to the south.
fn walls_behind(corners: Str, is_toe_higher: Bool = false) -> Int {
  toe = if is_toe_higher { "0 -8 9, 40 -8 9" } else { "0 -8 0, 40 -8 0" }
  ladder = pairing.pair(slope_of("0 0 4, 40 0 4", toe))
  outline = parse("ramp, {corners}".replace(", ", "\n")).ramps[0].outline
  count = count_behind([outline], ladder, standard)
  expect count_behind([outline.reversed()], ladder, standard) == count
  count
}

test "a side on the higher edge counts, and so do those that leave it for the ground behind" {
  expect walls_behind("10 0, 30 0, 30 4, 10 4") == 3
  expect walls_behind("-10 0, 50 0, 50 4, -10 4") == 1
  expect walls_behind("10 -8, 30 -8, 30 -12, 10 -12", is_toe_higher: true) == 3

  // Its arm across the slope is in the way, like any other ramp.
  expect walls_behind("10 0, 26 0, 26 -8, 30 -8, 30 4, 10 4") == 2
}

test "the sides of a corner that only touches the edge count" {
  expect walls_behind("20 0, 30 4, 10 4") == 2
}

test "a side may be a centimeter in front of the edge, or ten behind it" {
  (y, count) = each((-0.011, 0), (-0.01, 3), (0.099, 3), (0.101, 0))
  expect walls_behind("10 {y}, 30 {y}, 20 4") == count
}

test "nothing counts that's on the slope, crosses the edge, or is at the foot" {
  corners = each(
    "5 0, 9 0, 15 -8, 11 -8",
    "10 0.05, 30 0.05, 30 -4, 10 -4",
    "10 0.5, 30 -0.5, 30 4, 10 4",
    "10 -8, 30 -8, 30 -12, 10 -12",
    "41 0, 50 0, 50 4",
  )
  expect walls_behind(corners) == 0
}

expect walls_behind("10 0, 30 0, 30 4, 10 4", is_toe_higher: true) == 0

test "a side may be two pixels behind the edge, unless a pixel is wider than the slope" {
  // At 254 dpi, these scales have pixels of 1 m and 10 m.
  (scale, north, count): (Scale, F64, Int) =
    each((10_000, 1.9, 3), (10_000, 2.1, 0), (100_000, 1.9, 0))
  ladder = pairing.pair(slope_of("0 0 4, 40 0 4", "0 -8 0, 40 -8 0"))
  corners: Outline = [vec2(10.0, north), vec2(30.0, north), vec2(20.0, 9.0)]
  expect count_behind([corners], ladder, Paper { scale, dpi: 254 }) == count
}

test "every ramp along a long slope is found, in whatever order they're given" (seed: u32) {
  var rng = random.new(seed)
  var ramps = List.filled_by(100, at => {
    x = F64(10 * at - 500) + 5.0 * rng.float()
    corners: Outline = [vec2(x, 0.0), vec2(x + 0.1, 0.0), vec2(x, 4.0)]
    corners
  })

  rng.shuffle(edit ramps)
  ladder = pairing.pair(slope_of("-500 0 4, 500 0 4", "-500 -2 0, 500 -2 0"))
  expect count_behind(ramps, ladder, standard) == 300
}
