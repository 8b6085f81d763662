// Mounds and pits have ticks all around, and none on a top or a floor.
import random
import vectors { vec2 }
import ../edge { Edge }
import ../nesting
import ../plain_geometry { closed, is_inside }
import ../samples { Edges, any_edges, nested_rings, reversed_if, slope_of, surveyed }
import ../survey { Slope }
import ./checks { expect_no_ticks_on, expect_ticks_along, listed }

fn expect_ticks_all_around(ring: Slope, reach: F64) {
  expect_ticks_along(ring, ring.crest, reach, [ring.crest, ring.toe])
}

test "a mound whose top is off center has ticks on every side, and isn't listed" {
  mound = slope_of(
    "1 -2 3, 3 -3 3, 6 -2 3, 7 0 3, 6 2 3, 3 3 3, 1 2 3, 1 -2 3",
    "14 -6 0, 14 6 0, 6 14 0, -6 14 0, -14 6 0, -14 -6 0, -6 -14 0, 6 -14 0, 14 -6 0",
  )
  expect listed(mound) == []
  expect_ticks_all_around(mound, 1.0)
}

const wide_square = "-25 -25 0, 25 -25 0, 25 25 0, -25 25 0, -25 -25 0"

test "a knoll whose top is close to one side has ticks on the others too" {
  knoll = slope_of("18 -2 3, 22 -2 3, 22 2 3, 18 2 3, 18 -2 3", wide_square)
  expect listed(knoll) == []
  expect_ticks_all_around(knoll, 1.0)
}

test "any mound or pit has ticks all around, and is only listed if its edges turn opposite ways" (
  seed: u32,
  is_pit: Bool,
  is_crest_clockwise: Bool,
  is_toe_clockwise: Bool,
) {
  var rng = random.new(seed)
  Edges { crest, toe, .. } = any_edges(edit rng, if is_pit { :pit } else { :mound })
  ring = surveyed(reversed_if(is_crest_clockwise, crest), reversed_if(is_toe_clockwise, toe))
  expect listed(ring).size == Int(is_crest_clockwise != is_toe_clockwise)

  // A pit's ticks don't fan out, and those that slant toward its floor start further apart.
  expect_ticks_all_around(ring, if is_pit { 3.0 } else { 1.0 })
}

test "a mound has ticks all around if its top is bent, has no width, or reaches the toe" {
  (crest, reach) = each(
    ("-15 -15 3, 15 -15 3, 15 -10 3, -10 -10 3, -10 15 3, -15 15 3, -15 -15 3", 2.0),
    ("-10 5 3, 10 5 3, -10 5 3", 1.0),
    ("10 5 3, -10 5 3, 10 5 3", 1.0),
    ("25 0 3, 19 4 3, 19 -4 3, 25 0 3", 2.0),
    ("25.1 0 3, 19 4 3, 19 -4 3, 25.1 0 3", 2.0),
  )
  mound = slope_of(crest, wide_square)
  expect listed(mound) == []
  expect_ticks_all_around(mound, reach)
}

test "a ring that misses closing by a little has ticks on every side, and isn't listed" {
  (crest, toe) = each(
    (
      "-5 -5 3, 5 -5 3, 5 5 3, -5 5 3, -5 -5 3",
      "13 -13 0, 13 13 0, -13 13 0, -13 -13 0, 12.98 -13 0",
    ),
    (
      "13 13 2, -13 13 2, -13 -13 2, 13 -13 2, 13 12.5 2",
      "-5 -5 0, 5 -5 0, 5 5 0, -5 5 0, -5.03 -5.04 0",
    ),
  )
  slope = slope_of(crest, toe)
  expect listed(slope) == []
  expect_ticks_along(
    slope,
    slope.crest,
    1.5,
    [slope.crest, slope.toe].map(edge => edge + [edge[0]]),
  )
}

test "a top that was surveyed a little past its toe has no ticks" {
  mound = slope_of("26 -5 3, 26 5 3, 15 5 3, 15 -5 3, 26 -5 3", wide_square)
  expect_no_ticks_on(mound, mound.crest)
}

test "wherever a top or a floor lies, even partly past the other edge, it has no ticks" (
  seed: u32,
  is_pit: Bool,
) {
  expect_bare_top_or_floor(seed, is_pit)
}

test "a floor is bare even if a tick could cross its own edge to it before its ink begins" {
  expect_bare_top_or_floor(2_465_690_604, true)
}

fn expect_bare_top_or_floor(seed: u32, is_pit: Bool) {
  var rng = random.new(seed)
  (inner, outer) = nested_rings(edit rng)

  // This moves the inner edge east until a corner is outside, and then up to a meter more.
  var east = 0.0
  while inner.all(place => is_inside(place + vec2(east, 0.0), closed(outer))) { east += 0.1 }
  east += rng.float()
  moved = inner.map(place => place + vec2(east, 0.0))
  ring = if is_pit { surveyed(outer, moved) } else { surveyed(moved, outer) }
  if nesting.find(Edge.new(ring.crest), Edge.new(ring.toe)) is none { return }
  expect_no_ticks_on(ring, if is_pit { ring.toe } else { ring.crest })
}
