// Dikes and groynes have ticks all along them, and none on a crown.
import random
import vectors { vec3 }
import ../layout { drawn }
import ../pairing
import ../places { Point }
import ../plain_geometry { at_height, closed, distance_to_line, is_inside }
import ../samples {
  any_groyne, detailed, raise_toe, reversed_if, slope_of, stated, surveyed, winding_dike, with_knot,
}
import ../survey { Slope, Survey }
import ./checks { expect_no_ticks_on, expect_ticks_along, ink_of, listed }

// Takes a groyne whose edges go the same way, and tries it with its toe in the opposite order
// too. Only that one may be listed, and both have to have the same plan.
fn expect_groyne(groyne: Slope, ticked: [Point], reach: F64) {
  backward = Slope { ..groyne, toe: groyne.toe.reversed() }
  start = "{groyne.crest[0].x.to_fixed(2)} {groyne.crest[0].y.to_fixed(2)}"
  expect listed(groyne) == []
  expect listed(backward) == ["slope 1: the toe runs against the crest, which starts at {start}"]
  expect drawn(Survey { slopes: [groyne] }) == drawn(Survey { slopes: [backward] })
  expect_ticks_along(groyne, ticked, reach, [groyne.crest + backward.toe + [groyne.crest[0]]])
}

test "a groyne whose edges end at different places has ticks on its flanks, and not its crown" {
  groyne = slope_of(
    "0 2 4, 40 2 4, 42 0 4, 40 -2 4, 18 -2 4",
    "18 12 0, 40 12 0, 48 8 0, 52 0 0, 48 -8 0, 40 -12 0, 0 -12 0",
  )
  expect_groyne(groyne, [vec3(18.0, 2.0, 4.0)] + groyne.crest[1..], 1.0)
}

test "any groyne has ticks on its flanks and not its crown, wherever its edges end" (
  seed: u32,
  is_stub: Bool,
) {
  expect_generated_groyne(seed, is_stub)
}

test "a stub whose ticks graze its head has ticks on its flanks, and not its crown" {
  expect_generated_groyne(each(3579, 233_813_123, 816_928_032, 3_589_297_248), true)
}

fn expect_generated_groyne(seed: u32, is_stub: Bool) {
  var rng = random.new(seed)
  groyne = any_groyne(edit rng, is_stub)
  expect_groyne(surveyed(groyne.crest, groyne.toe), at_height(groyne.flanked, 3.0), 2.0)
}

test "a short head that's close to one side of its toe has ticks around it, and not on its crown" {
  head = slope_of(
    "-4 0.7 3, 0 0.7 3, 0.7 0 3, 0 -0.7 3, -4 -0.7 3",
    "-4 2.6 0, 17 2 0, 24 0 0, 17 -17 0, 0 -24 0, -4 -24 0",
  )
  expect_groyne(head, head.crest, 1.0)
}

test "a knoll whose edges are left open has ticks around it, and not on its top" {
  knoll = slope_of(
    "22 0.5 3, 22 2 3, 18 2 3, 18 -2 3, 22 -2 3, 22 -0.5 3",
    "25 0.5 0, 25 25 0, -25 25 0, -25 -25 0, 25 -25 0, 25 -0.5 0",
  )
  expect_groyne(knoll, knoll.crest, 1.0)
}

test "any winding dike has ticks all along it, that reach down its slope and stay in it" (
  seed: u32,
  is_toe_backward: Bool,
  is_toe_higher: Bool,
) {
  var rng = random.new(seed)
  dike = winding_dike(edit rng)
  var slope = surveyed(dike.crest, reversed_if(is_toe_backward, dike.toe))
  if is_toe_higher { raise_toe(edit slope) }
  expect listed(slope).size == Int(is_toe_backward) + Int(is_toe_higher)

  // It's no flatter than 1 in 4, so its ticks are at most 1.25 m apart, square to themselves.
  flanked = at_height(dike.flanked[Int(is_toe_higher)], 0.0)
  expect_ticks_along(slope, flanked, 0.8, [closed(dike.crest + dike.toe.reversed())])

  // The ticks go halfway down and all the way in turn, but for a few in a fan or at a hooked end.
  lower = if is_toe_higher { slope.crest } else { slope.toe }
  found = drawn(Survey { slopes: [slope] }, detailed)
  stunted = found.count(one => {
    head = one.start()
    (one.tip() - head).length() < 0.4 * distance_to_line(head, lower)
  })

  long = found.count(one => distance_to_line(one.tip(), lower) < 0.4)
  expect stunted <= 2 and 0.4 < F64(long) / F64(found.size) < 0.55
}

test "a crest that goes on around a bend after its toe has ended has no ticks behind it" {
  dike = slope_of("0 0 4, 60 0 4, 60 50 4", "0 -8 0, 40 -8 0")
  expect_no_ticks_on(dike, dike.crest + dike.crest[..1])
}

test "a groyne whose toe ends at its head has a bare crown" {
  groyne = slope_of("0 2 4, 40 2 4, 42 0 4, 40 -2 4, 0 -2 4", "0 12 0, 45 12 0, 52 0 0")
  expect_no_ticks_on(groyne, groyne.crest + groyne.crest[..1])
}

test "a groyne whose toe is on one flank has a bare crown, if its direction is stated" {
  groyne = slope_of("0 2 4, 40 2 4, 42 0 4, 40 -2 4, 0 -2 4", "0 12 0, 40 12 0", "forward")
  expect listed(groyne) == []
  expect_no_ticks_on(groyne, groyne.crest + groyne.crest[..1])
}

test "a groyne with a knot in its crest has a bare crown, and ticks all around it" {
  crest = "0 2 4, 20 2 4, 20.02 2.02 4, 20 2.02 4, 20.02 2 4, 40 2 4, 42 0 4, 40 -2 4, 18 -2 4"
  forward =
    slope_of(crest, "18 12 0, 40 12 0, 48 8 0, 52 0 0, 48 -8 0, 40 -12 0, 0 -12 0", "forward")
  backward =
    slope_of(crest, "0 -12 0, 40 -12 0, 48 -8 0, 52 0 0, 48 8 0, 40 12 0, 18 12 0", "backward")
  expect listed(forward) == [] and listed(backward) == []
  expect drawn(Survey { slopes: [forward] }) == drawn(Survey { slopes: [backward] })
  expect_no_ticks_on(forward, forward.crest + forward.crest[..1])
  outline = forward.crest + backward.toe + forward.crest[..1]
  expect_ticks_along(forward, forward.crest[1..], 1.0, [outline])
}

test "with its direction stated, a knotted groyne has ticks on its flanks, and a bare crown" (
  seed: u32,
  is_stub: Bool,
  is_toe_backward: Bool,
) {
  var rng = random.new(seed)
  groyne = any_groyne(edit rng, is_stub)
  crest = with_knot(edit rng, groyne.crest)
  slope = stated(surveyed(crest, reversed_if(is_toe_backward, groyne.toe)), is_toe_backward)
  expect listed(slope) == []
  outline = closed(groyne.crest + groyne.toe.reversed())
  expect ink_of(slope).all(place => is_inside(place, outline))

  // A knot keeps ticks from being squared to the edges, so part of a stub's head may have none.
  if not is_stub {
    expect_ticks_along(slope, at_height(groyne.flanked, 3.0), 2.0, [outline])
  }
}

test "with its direction stated, a groyne has a bare crown wherever its toe starts and stops" (
  seed: u32,
  is_toe_backward: Bool,
) {
  var rng = random.new(seed)
  groyne = any_groyne(edit rng, false)
  first = rng.below(groyne.toe.size - 1)
  toe = groyne.toe[first..first + 2 + rng.below(groyne.toe.size - first - 1)]
  slope = stated(surveyed(groyne.crest, reversed_if(is_toe_backward, toe)), is_toe_backward)
  expect listed(slope) == []

  // The end lines may cut off all of the slope, and then it's blank.
  expect ink_of(slope).all(place => not is_inside(place, closed(groyne.flanked)))
}

test "a crown is bare even if a tick starts at the very corner of one of its pixels" {
  groyne = slope_of(
    "-34.787 3.921 3, 0 3.921 3, 2.773 2.773 3, 3.921 0 3, 2.773 -2.773 3, 0 -3.921 3, -17.688 -3.921 3",
    "7.984 -8.007 0, 0 -11.323 0",
    "forward",
  )
  expect_no_ticks_on(groyne, groyne.crest + groyne.crest[..1])
}

test "wherever a dike's lower edge stops, its ticks head down the slope that's really there" (
  seed: u32,
  is_toe_higher: Bool,
) {
  expect_ticks_down_the_real_slope(seed, is_toe_higher)
}

test "a tick heads down the real slope even if it would pass behind a corner near its start" {
  expect_ticks_down_the_real_slope(each(691_127_533, 755_736_671), true)
}

fn expect_ticks_down_the_real_slope(seed: u32, is_toe_higher: Bool) {
  var rng = random.new(seed)
  dike = winding_dike(edit rng)
  higher = dike.flanked[Int(is_toe_higher)]
  whole = if is_toe_higher { dike.crest } else { dike.toe }
  lower = whole[rng.below(whole.size / 2)..whole.size - rng.below(whole.size / 2)]
  var slope = if is_toe_higher { surveyed(lower, higher) } else { surveyed(higher, lower) }
  if is_toe_higher { raise_toe(edit slope) }

  // README.md gives the limit on guessing which way the toe runs, and this is its remedy.
  if pairing.pair(slope).is_toe_backward { slope = stated(slope, false) }

  // A tick's ink is in one piece and never crosses an edge, so its first pixel gives its side.
  ground = closed(dike.crest + dike.toe.reversed())
  found = drawn(Survey { slopes: [slope] }, detailed)
  expect found.size > 0
  for one in found {
    head = one.ink().min_by(place => (place - one.start()).length()) else panic("it has ink")
    is_at_an_end = [higher[0], higher[higher.size - 1]].any(end => (head - end).length() < 1.0)
    expect is_inside(head, ground) or is_at_an_end
  }
}
