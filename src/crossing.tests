import random
import vectors { vec3 }
import ./outlines { is_across }
import ./plain_geometry { distance_to_line }
import ./survey { parse, parse_meters }
import ./samples

fn tangle_in(corners: Str) -> Tangle {
  tangle_of(corners.split(',').map(corner => {
    numbers = corner.words().map(word => parse_meters(word) else panic("{word} isn't a number"))
    vec3(numbers[0], numbers[1], 0.0)
  }))
}

test tangle_in {
  "0 0, 4 0, 4 4, 0 4"                   => :clear
  "0 0, 0 0, 2 0, 4 0, 4 4, 0 0"         => :clear
  "0 0, 4 0, 4 4, 2 0, 0 4"              => :clear
  "0 0, 2 2, 4 0, 4 4, 2 2, 0 4"         => :clear
  "0 0, 4 4, 4 0, 0 4"                   => :crossed
  "0 0, 2 2, 4 4, 4 0, 0 4"              => :crossed
  "0 0, 2 2, 4 4, 4 0, 2 2, 0 4"         => :crossed
  "0 0, 4 0"                             => :retraced
  "0 0, 6 0, 6 4, 4 0, 2 0, 0 4"         => :retraced
  "0 0, 3 0, 2 0, 4 0, 4 4"              => :retraced
  "0 0, 3 0, 2 0, 4 0, 0 4, 4 4"         => :crossed
  "-1e8 -1e8, 1e8 1e8, 0 1e8, 0.1 0.101" => :clear
  "-1e8 -1e8, 1e8 1e8, 0 1e8, 0.1 0.099" => :crossed
}

fn sides_of(outline: [Point]) -> List<[Point; 2]> {
  List.filled_by(outline.size, at => [outline[at], outline[(at + 1) % outline.size]])
}

// An outline that doesn't cross itself goes around each place once at most, and all the same way.
fn winds_once(outline: [Point]) -> Bool {
  var windings = Set.of([0])
  for row in 0..90 {
    y = F64(row) / 30.0 + 0.0013
    cuts = sides_of(outline)
      .filter(([a, b]) => (a.y < y) != (b.y < y))
      .map(([a, b]) => (a.mix(b, (y - a.y) / (b.y - a.y)).x, if a.y < y { 1 } else { -1 }))
    for (x, _) in cuts {
      windings.add(cuts.sum(cut => if cut.0 < x + 1e-9 { cut.1 } else { 0 }))
    }
  }

  windings.size <= 2
}

fn has_sides_that_cut(outline: [Point]) -> Bool {
  sides = sides_of(outline)
  sides.any(one => sides.any(other => is_across(one, other) and is_across(other, one)))
}

fn has_sides_that_overlap(outline: [Point]) -> Bool {
  sides = sides_of(outline).filter(([a, b]) => a != b)
  probes = sides.flat_map(([a, b]) => [a.mix(b, 0.013), b.mix(a, 0.013)])
  probes.any(probe => sides.count(side => distance_to_line(probe.xy(), side) < 1e-9) > 1)
}

type Count = Int where 1 <= it <= 7

test "on a small grid, plain geometry bears out each answer" (seed: u32, count: Count) {
  var rng = random.new(seed)
  var outline: List<Point> = [vec3(1.0, 1.0, 0.0), vec3(2.0, F64(rng.below(4)), 0.0)]
  for _ in 0..count {
    outline.push(vec3(F64(rng.below(4)), F64(rng.below(4)), 0.0))
  }

  // Moving the corners a little can undo a touch, but never a crossing.
  nudged = outline.map(corner => corner + vec3(rng.float(), rng.float(), 0.0) / 1000.0)
  match tangle_of(outline) {
    :clear => expect winds_once(outline) and not has_sides_that_overlap(outline)
    :retraced => expect has_sides_that_overlap(outline) and not has_sides_that_cut(outline)
    :crossed => expect has_sides_that_cut(nudged)
  }
}

test "a label or a ramp is read if it goes once around some ground, and only refused if tangled" (
  seed: u32,
  count: Count,
  is_label: Bool,
) {
  // On so small a grid, corners often repeat or lie on another side.
  var rng = random.new(seed)
  size = 1 + rng.below(4)
  outline = List.filled_by(count + 2, _ => vec3(F64(rng.below(size)), F64(rng.below(size)), 0.0))
  corners = outline.map(corner => "{corner.x} {corner.y}").join("\n")
  nudged = outline.map(corner => corner + vec3(rng.float(), rng.float(), 0.0) / 1000.0)
  is_one_place = outline.all(corner => corner == outline[0])
  _ = parse("# km 3\n{if is_label { "label" } else { "ramp" }}\n{corners}") catch e {
    expect e.line == 2
    expect is_one_place or has_sides_that_overlap(outline) or has_sides_that_cut(nudged)
    return
  }

  expect not is_one_place and not has_sides_that_overlap(outline)
  expect winds_once(outline) and not has_sides_that_cut(outline)
}

test "one crossing is found wherever it is in a long outline" {
  var outline = List.filled_by(70, at => vec3(F64(at), F64(at % 2), 0.0))
  outline.extend([vec3(69.0, 5.0, 0.0), vec3(0.0, 5.0, 0.0)])
  expect tangle_of(outline) == :clear
  outline[each(1..69)].y = 6.0
  expect tangle_of(outline) == :crossed
}

fn is_blocked_by(edge: Str) -> Bool {
  slope = samples.slope_of("0 0 0, 10 0 0", edge)
  is_line_blocked(slope.crest[0], slope.crest[1], slope.toe)
}

test is_blocked_by {
  "5 -1 0, 5 1 0"         => true
  "5 -1 0, 5 0 0, 6 1 0"  => true
  "5 1 0, 5 0.001 0"      => false
  "11 -1 0, 11 1 0"       => false
  "5 -5 0, 10 0 0, 5 5 0" => false
}
