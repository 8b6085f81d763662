import random
import ./plain_geometry { distance_to_line }
import ./samples { slope_of, tangled_slope }

fn length_of(line: [Point]) -> F64 { Edge.new(line).length() }

test "rungs follow both edges from end to end, and never go back" (seed: u32) {
  var rng = random.new(seed)
  slope = tangled_slope(edit rng)
  rungs = pair(slope).rungs
  for (surveyed, followed) in [
    (slope.crest, rungs.map(r => r.crest)),
    (slope.toe, rungs.map(r => r.toe)),
  ] {
    expect followed.all(point => distance_to_line(point.xy(), surveyed) < 1e-6)
    expect surveyed.all(point => followed.has(point))
    expect length_of(followed).is_near(length_of(surveyed), 1e-6)
  }
}

test "between parallel edges, rungs are square to them, wherever the points are" {
  rungs = pair(slope_of("0 0 4, 13 0 4, 100 0 4", "-7.3 -8 0, 61 -8 0, 104 -8 0")).rungs
  for rung in rungs {
    if 15.0 < rung.crest.x < 85.0 { expect rung.span().x.abs() < 0.01 }
  }
}

test "a toe that was surveyed backward gives the same rungs" {
  forward = pair(slope_of("0 0 4, 40 0 4, 40 30 4", "0 -8 0, 48 -8 0, 48 30 0"))
  backward = pair(slope_of("0 0 4, 40 0 4, 40 30 4", "48 30 0, 48 -8 0, 0 -8 0"))
  expect backward.rungs == forward.rungs
  expect backward.is_toe_backward and not forward.is_toe_backward
}

test "rungs fan out around a corner, and don't meet in it" {
  rungs = pair(slope_of("0 0 4, 40 0 4, 40 40 4", "0 -8 0, 48 -8 0, 48 40 0")).rungs
  for at in 1..rungs.size {
    (before, after) = (rungs[at - 1], rungs[at])
    expect (after.crest - before.crest).length() >= 0.1 * (after.toe - before.toe).length()
    expect before.span().cross(after.span()) > -0.1  // They only turn left.
  }
}

test "rings are paired wherever they start, and whichever way they run" {
  toe = each(
    "-5 -5 0, 25 -5 0, 25 25 0, -5 25 0, -5 -5 0",
    "25 25 0, 25 -5 0, -5 -5 0, -5 25 0, 25 25 0",
  )
  ladder = pair(slope_of("0 0 3, 20 0 3, 20 20 3, 0 20 3, 0 0 3", toe))
  expect ladder.is_ring() and ladder.rungs.all(rung => rung.span().length() < 7.2)
}

test "no rung jumps to the next lap of a road with many hairpins" {
  var crest = List<Text>(), toe = List<Text>()
  for lap in 0..60 {
    (y, out) = (lap * 24, 7 + lap % 5 * 20)
    crest.push("0 {y} 3, {60 + out} {y} 3, {60 + out} {y + 12} 3, 0 {y + 12} 3")
    toe.push("4 {y - 4} 0, {64 + out} {y - 4} 0, {64 + out} {y + 16} 0, 4 {y + 16} 0")
  }

  expect pair(slope_of(crest.join(", "), toe.join(", "))).rungs
    .all(rung => rung.span().length() < 6.0)
}

test "the longest slope that a survey can hold needs few rungs" {
  expect pair(slope_of("-1e8 0 1, 1e8 0 1", "-1e8 0 0, 1e8 0 0")).rungs.size < 5000
}

test "a top that shares most of its length with the toe still goes by its turning" {
  toe = "0 0 0, 60 0 0, 60 60 0, 0 60 0, 0 0 0"
  expect not pair(slope_of("60 60 3, 52 60 3, 60 52 3, 60 60 3", toe)).is_toe_backward
  expect pair(slope_of("60 60 3, 60 52 3, 52 60 3, 60 60 3", toe)).is_toe_backward
}

test "closed edges that lie side by side are paired as mirror images" {
  crest = "0 0 3, 20 0 3, 20 9 3, 0 9 3, 0 0 3"
  expect pair(slope_of(crest, "0 -15 0, 20 -15 0, 20 -5 0, 0 -5 0, 0 -15 0")).is_toe_backward
}

test "a ring with a wide gap in one edge is joined so that it only touches itself" {
  crest = "-5 -5 3, 5 -5 3, 5 5 3, -5 5 3, -5 -5 3"
  slope = slope_of(crest, "13 -13 0, 13 13 0, -13 13 0, -13 -13 0, 12 -13 0")
  expect not pair(slope).is_toe_backward
  expect pair(Slope { ..slope, toe: slope.toe.reversed() }).is_toe_backward
}

test "a wrong join is noticed even if it crosses the crest at a surveyed point" {
  crest = "0 2 4, 18 2 4, 40 2 4, 42 0 4, 40 -2 4, 18 -2 4"
  expect not pair(slope_of(crest, "18 12 0, 52 12 0, 52 -12 0, 0 -12 0")).is_toe_backward
}

test "where the outline doesn't settle it, the toe goes the way that keeps it closer" (seed: u32) {
  var rng = random.new(seed)
  slope = tangled_slope(edit rng)
  (crest, toe) = (Edge.new(slope.crest), Edge.new(slope.toe))
  ladder = pair(slope)
  if ladder.is_ring() { return }
  chosen = tangle_of(outline_of(slope, ladder.is_toe_backward))
  other = tangle_of(outline_of(slope, not ladder.is_toe_backward))
  if chosen == other {
    expect ladder.is_toe_backward == (separation(crest, toe.reversed()) < separation(crest, toe))
  } else {
    expect chosen.is_better_than(other)
  }
}

test "a groyne whose shortest rungs stay in its slope keeps them" {
  slope =
    slope_of("0 2 4, 40 2 4, 42 0 4, 40 -2 4, 0 -2 4", "0 8 0, 44 8 0, 52 0 0, 40 -12 0, 9 -12 0")
  expect pair(slope).rungs == rungs_between(Edge.new(slope.crest), Edge.new(slope.toe), :shortest)
}
