import random
import vectors { vec2 }
import ./pairing
import ./places { Point }
import ./samples {
  Edges, Shape, any_edges, nested_rings, raise_toe, reversed_if, slope_of, stated, surveyed,
  tangled_slope, winding_dike, with_waves,
}
import ./survey { Slope }

fn lines_for(slope: Slope) -> List<Text> { report(slope, pairing.pair(slope)) }

fn listed(crest: Str, toe: Str) -> List<Text> {
  lines_for(slope_of(crest, toe)).map(line => "{line.trim_prefix("slope 1: the toe ")}")
}

test "a slope that's upright, or level to within 5 mm, isn't listed" {
  expect listed("0 0 1, 50 0 3", each("0 5 0, 50 5 0", "0 5 1, 50 5 3", "0 5 1.004, 50 5 3")) == []
}

expect listed("0 0 4.1, 100 0 4.1", "0 5 4.105, 100 5 4.105") == []

expect listed("0 0 1, 50 0 1", "0 5 1.01, 50 5 1.01")
  == ["is up to 0.01 m above the crest from 0.00 0.00 to 50.00 0.00"]

test "each stretch is listed, with the places where the heights cross" {
  expect listed("0 0 1, 90 0 1", "0 5 2.005, 20 5 0.005, 40 5 0.005, 80 5 4.005, 90 5 4.2") == [
    "is up to 1.00 m above the crest from 0.00 0.00 to 10.00 0.00",
    "is up to 3.20 m above the crest from 50.00 0.00 to 90.00 0.00",
  ]
}

test "one low point is found, though it's far narrower than the samples" {
  expect listed("0 0 2.995, 50.3 0 2.995, 50.34 0 -3.005, 50.38 0 2.995, 99 0 3", "0 40 0, 99 40 0")
    == ["is up to 3.00 m above the crest from 50.32 0.00 to 50.36 0.00"]
}

test "a stretch that passes a ring's first rung is listed once" {
  crest = "0 0 -1.005, 40 0 -1.005, 40 20 0.995, 0 20 0.995, 0 0 -1.005"
  expect listed(crest, "-5 -5 0, 45 -5 0, 45 25 0, -5 25 0, -5 -5 0")
    == ["is up to 1.00 m above the crest from 0.00 10.00 to 40.00 10.00"]
}

test "a ring is listed by the middle of its crest's longest side, wherever its toe is" {
  expect listed(
    "0 0 3, 8 0 3, 6 4 3, 0 4 3, 0 0 3",
    "-1 -20 0, -1 20 0, 30 20 0, 30 -20 0, -1 -20 0",
  ) == ["runs against the crest, which passes 4.00 0.00"]
}

test "a mound whose toe misses closing by a meter is listed as that" {
  terp = slope_of(
    "-5 -5 3, 5 -5 3, 5 5 3, -5 5 3, -5 -5 3",
    "15 15 0, -15 15 0, -15 -15 0, 15 -15 0, 15 14 0",
  )
  expect lines_for(terp) == ["slope 1: only the crest is closed"]
}

table Gap | meters: F64 | is_closed: Bool {
  shut    | 0.0         | true
  slight  | 0.02        | true
  limit   | 0.5         | true
  over    | 0.501       | false
  wide    | 2.0         | false
}

fn with_gap(gap: Gap, ring: [Place]) -> List<Place> {
  start = ring[0].map(F64.round)
  [start] + ring[1..ring.size - 1] + [start + vec2(gap.meters, 0.0)]
}

test "an edge that's closed alone is named, before the stretches, unless a direction is stated" (
  seed: u32,
  crest_gap: Gap,
  toe_gap: Gap,
  is_toe_backward: Bool,
  is_toe_higher: Bool,
) {
  var rng = random.new(seed)
  (inner, outer) = nested_rings(edit rng)
  var slope =
    surveyed(with_gap(crest_gap, inner), with_gap(toe_gap, reversed_if(is_toe_backward, outer)))
  if is_toe_higher { raise_toe(edit slope) }
  lines = lines_for(slope)
  if crest_gap.is_closed == toe_gap.is_closed {
    expect not lines.any(line => line.contains("closed"))
    return
  }

  expect lines[0]
    == "slope 1: only the {if crest_gap.is_closed { "crest" } else { "toe" }} is closed"
  expect lines.size == 1 + Int(is_toe_higher)
  expect lines[1..] == lines_for(stated(slope, pairing.pair(slope).is_toe_backward))
}

test "a name can't send control codes to the terminal" {
  lines = lines_for(Slope { ..slope_of("0 0 0, 9 0 0", "0 5 1, 9 5 1"), name: "\u{1b}[2J" })
  expect lines.size == 1 and not lines[0].contains("\u{1b}")
}

type Height = Int where 0 <= it <= 3
type Sections = List<(Height, Height)> where 2 <= it.size <= 12

test "a surveyed section is in a listed stretch exactly if its toe is higher" (sections: Sections) {
  crest = List.filled_by(sections.size, at => "{at * 10} 0 {sections[at].0}")
  toe = List.filled_by(sections.size, at => "{at * 10} 6 {sections[at].1}")
  ladder = pairing.pair(slope_of(crest.join(", "), toe.join(", ")))
  found = stretches_of(ladder).map(stretch => measure(ladder.rungs, stretch))
  for at, (crest_height, toe_height) in sections {
    count = found.count(reversal => reversal.from.x <= F64(at * 10) <= reversal.to.x)
    expect count == Int(toe_height > crest_height)
  }
}

// Reads the stretches back from the printed list.
fn printed(slope: Slope) -> List<Reversal> {
  lines_for(slope).filter_map(line => {
    [depth, x, y, to_x, to_y] = line.words().filter_map(word => word.to_float()) else return none
    Reversal { from: vec2(x, y), to: vec2(to_x, to_y), depth }
  })
}

// The plain version, for a line and a level. It gives the stretches where the line is lower.
fn plain_dips(line: [Point], level: F64, is_ring: Bool) -> List<Reversal> {
  limit = level - 0.005
  var dips = List<Reversal>()
  for at, point in line {
    previous = line[max(at - 1, 0)]
    crossing = if (previous.z < limit) == (point.z < limit) {
      point.xy()
    } else {
      previous.mix(point, (limit - previous.z) / (point.z - previous.z)).xy()
    }

    if point.z < limit and (at == 0 or previous.z >= limit) {
      dips.push(Reversal { from: crossing, to: point.xy(), depth: level - point.z })
    } else if previous.z < limit {
      edit dip = dips[dips.size - 1]
      dip.to = crossing
      dip.depth = dip.depth.max_ignoring_nan(level - point.z)
    }
  }

  if is_ring and dips.size > 1 and line[0].z < limit and line[line.size - 1].z < limit {
    last = dips.remove(dips.size - 1)
    dips[0].from = last.from
    dips[0].depth = dips[0].depth.max_ignoring_nan(last.depth)
  }

  dips
}

// Every point has its own height, from 0 to 4 m. With no shape, it's a tangle.
fn bumpy_slope(edit rng: random.Rng, shape: Shape?, is_toe_backward: Bool) -> Slope {
  Edges { crest, toe, .. } = any_edges(edit rng, shape else return tangled_slope(edit rng))
  var slope = surveyed(crest, reversed_if(is_toe_backward, toe))
  for edit point in slope.crest { point.z = F64(rng.below(5)) }
  for edit point in slope.toe { point.z = F64(rng.below(5)) }
  slope
}

fn is_ring(slope: Slope) -> Bool {
  [slope.crest, slope.toe].all(edge => edge[0].xy() == edge[edge.size - 1].xy())
}

// If one edge is level, the right answer doesn't depend on the pairing.
test "beside a level toe, the list has exactly the dips in the crest" (
  seed: u32,
  shape: Shape?,
  is_toe_backward: Bool,
) {
  var rng = random.new(seed), slope = bumpy_slope(edit rng, shape, is_toe_backward)
  for edit point in slope.toe { point.z = 2.0 }
  var unmatched = printed(slope)
  for dip in plain_dips(slope.crest, 2.0, is_ring(slope)) {
    // A stretch that goes all the way around may be said to start anywhere.
    is_all_around = is_ring(slope) and slope.crest.all(point => point.z < 2.0)
    at = unmatched.find_where(found => {
      (from, to) = if is_all_around { (found.to, found.from) } else { (dip.from, dip.to) }
      found.depth == dip.depth and (found.from - from).length() + (found.to - to).length() < 0.015
    }) else panic("{dip} isn't listed")

    _ = unmatched.remove(at)
  }

  expect unmatched == []
}

test "beside a level crest, it has each hump in the toe, and its height" (
  seed: u32,
  shape: Shape?,
  is_toe_backward: Bool,
) {
  var rng = random.new(seed), slope = bumpy_slope(edit rng, shape, is_toe_backward)
  for edit point in slope.crest { point.z = 2.0 }
  humps = plain_dips(slope.toe.map(point => Point { ..point, z: -point.z }), -2.0, is_ring(slope))
  expect printed(slope).map(found => found.depth).sorted_by(depth => depth)
    == humps.map(hump => hump.depth).sorted_by(depth => depth)
}

// A point of an edge, and how many meters along the dike it is.
data Sample { point: Point, chainage: F64 }

// Returns samples that are at most half a meter apart.
fn samples_of(line: [Point], chainages: [F64]) -> List<Sample> {
  var samples: List<Sample> = [Sample { point: line[0], chainage: chainages[0] }]
  for at in 1..line.size {
    parts = ((line[at] - line[at - 1]).xy().length() * 2.0).to_int_clamped(0, 999) + 1
    for part in 1..=parts {
      fraction = F64(part) / F64(parts)
      chainage = chainages[at - 1] + (chainages[at] - chainages[at - 1]) * fraction
      samples.push(Sample { point: line[at - 1].mix(line[at], fraction), chainage })
    }
  }

  samples
}

fn nearest_index(samples: [Sample], place: Place) -> Int {
  samples.find_min_by(sample => (sample.point.xy() - place).length()) else panic("there are some")
}

test "on a winding dike, a place is listed if the toe within 8 m is higher, and not if lower" (
  seed: u32,
  is_toe_backward: Bool,
) {
  var rng = random.new(seed)
  dike = winding_dike(edit rng)
  var slope = with_waves(edit rng, surveyed(dike.crest, dike.toe))
  crest = samples_of(slope.crest, dike.chainages[0])
  toe = samples_of(slope.toe, dike.chainages[1])
  if is_toe_backward { slope.toe.reverse() }
  stretches = printed(slope)
    .map(found => (nearest_index(crest, found.from), nearest_index(crest, found.to), found.depth))
  for at, here in crest {
    rises = toe
      .filter(near => (near.chainage - here.chainage).abs() < 8.0)
      .map(near => near.point.z - here.point.z)
    if rises.all(rise => rise > 0.1) {
      expect stretches.any(((from, to, depth)) => {
        from <= at <= to and rises.any(rise => depth > rise - 0.05)
      })
    }

    if rises.all(rise => rise < -0.1) {
      expect not stretches.any(((from, to, _)) => from <= at <= to)
    }
  }
}
