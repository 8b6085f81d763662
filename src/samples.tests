// Slopes and measurements that several modules' tests share.
import math { pi, tau }
import random
import vectors { Vec3, vec2, vec3 }
import ./paper { Dpi, Paper, floor }
import ./places { Outline, Place, Point }
import ./plain_geometry { distance_to_side }
import ./survey { Ramp, Slope, Survey, parse }

// Takes each edge as in "0 0 4, 40 0 4", and any word that follows `toe`.
pub fn slope_of(crest: Str, toe: Str, direction: Str = "") -> Slope {
  parse("slope\ncrest\n{crest}\ntoe {direction}\n{toe}".replace(", ", "\n")).slopes[0]
}

// Returns the slope as it would be read if its survey said `toe forward` or `toe backward`.
pub fn stated(slope: Slope, is_toe_backward: Bool) -> Slope {
  slope_of(
    text_of(slope.crest),
    text_of(slope.toe),
    if is_toe_backward { "backward" } else { "forward" },
  )
}

pub fn text_of(edge: [Point]) -> Text {
  edge.map(point => "{point.x} {point.y} {point.z}").join(", ")
}

// Points anywhere in a square of 30 m, so the edges may cross, double back, repeat a point or
// close.
pub fn tangled_slope(edit rng: random.Rng) -> Slope {
  is_ring = rng.below(4) == 0
  crest = tangled_edge(edit rng, is_ring)
  Slope { name: "tangled", crest, toe: tangled_edge(edit rng, is_ring) }
}

fn tangled_edge(edit rng: random.Rng, is_ring: Bool) -> List<Point> {
  var points = List<Point>()
  while points.size < 2 or points.all(point => point.xy() == points[0].xy()) or rng.below(3) > 0 {
    points.push(vec3(F64(rng.below(6) * 6), F64(rng.below(6) * 6), F64(rng.below(5))))
  }

  if is_ring { points + [points[0]] } else { points }
}

// Returns the slope as it would be read from a survey, with its crest 3 m above its toe.
pub fn surveyed(crest: [Place], toe: [Place]) -> Slope {
  slope_of(
    crest.map(place => "{place.x} {place.y} 3").join(", "),
    toe.map(place => "{place.x} {place.y} 0").join(", "),
  )
}

fn between(edit rng: random.Rng, low: F64, high: F64) -> F64 { low + (high - low) * rng.float() }

fn heading(angle: F64) -> Place { vec2(angle.cos(), angle.sin()) }

// Returns two closed lines that go counterclockwise, and start anywhere. The first is somewhere
// inside the second, and may come within half a meter of it.
pub fn nested_rings(edit rng: random.Rng) -> (List<Place>, List<Place>) {
  outer_radius = between(edit rng, 8.0, 25.0)
  room = 0.6 * outer_radius - 0.5
  radius = 1.5 + (0.8 * room - 1.5) * rng.float().powi(2)  // Small ones are the hardest.
  offset = (room - radius) * rng.float().sqrt()
  center = heading(tau * rng.float()) * offset
  inner = oval(edit rng, radius, 3).map(place => place + center)
  (inner, oval(edit rng, outer_radius, 6))
}

fn oval(edit rng: random.Rng, radius: F64, fewest_corners: Int) -> List<Place> {
  (count, squeeze) = (fewest_corners + rng.below(12), between(edit rng, 0.7, 1.0))
  (start, turn) = (tau * rng.float(), heading(tau * rng.float()))
  List.filled_by(count + 1, at => {
    heading(start + tau * F64(at % count) / F64(count)).times(vec2(1.0, squeeze)).rotate(turn)
      * radius
  })
}

// Both edges go the same way. The last field is the part of the crest that has the toe beside it.
pub data Edges { crest: List<Place>, toe: List<Place>, flanked: List<Place> }

// Each flank has its own width, and each end of each edge is its own distance from the head.
// A stub is little more than a narrow head, in a toe that may be far from it on any side.
pub fn any_groyne(edit rng: random.Rng, is_stub: Bool) -> Edges {
  (widest_crown, widest_flank, longest) = if is_stub { (1.5, 30.0, 6.0) } else { (4.0, 14.0, 60.0) }
  crown = between(edit rng, 0.8, widest_crown)
  [left, right, front] = List.filled_by(3, _ => crown + between(edit rng, 2.0, widest_flank))
    else panic("there are three")
  ends = List.filled_by(4, _ => between(edit rng, 2.0, longest))
  (mirror, turn) = (vec2(1.0, if rng.below(2) == 0 { 1.0 } else { -1.0 }), tau * rng.float())
  lines = [
    around_head(ends[0], ends[1], crown, crown, crown),
    around_head(ends[2], ends[3], left, right, front),
    around_head(
      ends[0].min_ignoring_nan(ends[2]),
      ends[1].min_ignoring_nan(ends[3]),
      crown,
      crown,
      crown,
    ),
  ].map(line => line.map(place => place.times(mirror).rotate(heading(turn))))
  Edges { crest: lines[0], toe: lines[1], flanked: lines[2] }
}

fn around_head(start: F64, end: F64, left: F64, right: F64, front: F64) -> List<Place> {
  head = List.filled_by(5, at => {
    heading(tau * F64(2 - at) / 8.0).times(vec2(front, if at < 2 { left } else { right }))
  })

  [vec2(-start, left)] + head + [vec2(-end, -right)]
}

// Ties a knot of 2 cm in one of the line's sides, so that it crosses itself.
pub fn with_knot(edit rng: random.Rng, line: [Place]) -> List<Place> {
  at = 1 + rng.below(line.size - 1)
  start = line[at - 1].mix(line[at], between(edit rng, 0.2, 0.8))
  along = (line[at] - line[at - 1]).normalize_or_zero() * 0.02
  across = along.perpendicular() * if rng.below(2) == 0 { 1.0 } else { -1.0 }
  line[..at] + [start, start + along + across, start + across, start + along] + line[at..]
}

// A cut across a slope, from its crest to its toe, and the angle that the slope runs at there.
data Section { crest: Place, toe: Place, angle: F64 }

// Both edges go the same way, and never meet. Each has its own points, and ends in its own places.
pub data Dike {
  crest: List<Place>,
  toe: List<Place>,
  flanked: [List<Place>; 2],  // the part of each edge that has the other beside it
  chainages: [List<F64>; 2],  // how many meters along the dike each edge's points are
}

// It's 3 to 12 m wide, and may have straights, corners, meanders and hairpins.
pub fn winding_dike(edit rng: random.Rng) -> Dike {
  var sections = winding_sections(edit rng)
  while runs_into_itself(sections) { sections = winding_sections(edit rng) }
  on_crest = stations_along(edit rng, sections.map(section => section.crest))
  on_toe = stations_along(edit rng, sections.map(section => section.toe))
  (first, last) =
    (max(on_crest[0], on_toe[0]), min(on_crest[on_crest.size - 1], on_toe[on_toe.size - 1]))
  (crest, toe) = (on_crest.map(at => sections[at].crest), on_toe.map(at => sections[at].toe))
  Dike {
    crest,
    toe,
    flanked: [
      on_crest.filter(at => first <= at <= last).map(at => sections[at].crest),
      on_toe.filter(at => first <= at <= last).map(at => sections[at].toe),
    ],
    chainages: [on_crest.map(at => F64(at) / 2.0), on_toe.map(at => F64(at) / 2.0)],
  }
}

// The sections are half a meter apart, halfway down the slope.
fn winding_sections(edit rng: random.Rng) -> List<Section> {
  var sections = List<Section>(), middle = vec2(0.0, 0.0)
  var angle = tau * rng.float(), width = between(edit rng, 3.0, 12.0)
  side = if rng.below(2) == 0 { 0.5 } else { -0.5 }
  while sections.size < 200 {
    steps = 8 + rng.below(50)
    widening = (between(edit rng, 3.0, 12.0) - width).clamp(-0.1 * F64(steps), 0.1 * F64(steps))

    // The tightest bend has a corner on its inside, and none turns by more than a hairpin.
    radius = 0.55 * width.max_ignoring_nan(width + widening)
    turn = (0.5 / radius).min_ignoring_nan(pi / F64(steps)) * F64(rng.below(7) - 3) / 3.0
    for _ in 0..steps {
      across = heading(angle).perpendicular() * (side * width)
      sections.push(Section { crest: middle + across, toe: middle - across, angle })
      middle += heading(angle) * 0.5
      angle += turn
      width += widening / F64(steps)
    }
  }

  sections
}

// Whether it curls into a loop within 25 m, or later comes back to within a meter of itself.
fn runs_into_itself(sections: [Section]) -> Bool {
  sections.size.any_below(at => {
    (one, far) = (sections[at], min(at + 50, sections.size))
    if sections[at..far].any(other => (other.angle - one.angle).abs() > 1.2 * pi) { return true }
    sections[far..].any(other => {
      widths = (one.toe - one.crest).length() + (other.toe - other.crest).length()
      (one.crest + one.toe - other.crest - other.toe).length() < widths + 2.0
    })
  })
}

// Returns the indexes of the places that a surveyor takes: one every 15 m at most, and enough in
// the bends to stay within half a meter of the line.
fn stations_along(edit rng: random.Rng, line: [Place]) -> List<Int> {
  var stations: List<Int> = [rng.below(16)], at = stations[0]
  last = line.size - 1 - rng.below(16)
  while at < last {
    var next = min(at + 1 + rng.below(30), last)
    while line[at..next].any(place => distance_to_side(place, line[at], line[next]) > 0.5) {
      next -= 1
    }

    stations.push(next)
    at = next
  }

  stations
}

// Gives each edge heights of its own, that rise and fall around 3 m, so they cross here and there.
pub fn with_waves(edit rng: random.Rng, take slope: Slope) -> Slope {
  add_wave(edit rng, edit slope.crest)
  add_wave(edit rng, edit slope.toe)
  slope
}

fn add_wave(edit rng: random.Rng, edit edge: List<Point>) {
  (phase, per_meter) = (tau * rng.float(), heading(tau * rng.float()) * 0.06)
  for edit point in edge {
    point.z = 3.0 + 2.0 * (phase + per_meter.dot(point.xy())).sin()
  }
}

pub fn reversed_if(is_reversed: Bool, line: [Place]) -> List<Place> {
  if is_reversed { line.reversed() } else { line }
}

pub fn without_heights(take outline: Outline) -> Ramp { Ramp { name: "plain", outline } }

// Returns one to three ramps with heights from 0 to 3 m, each around a place on the slope. They may
// overlap each other or the edges, and may have bays, or be as thin as a few centimeters.
pub fn ramps_on(edit rng: random.Rng, slope: Slope) -> List<Ramp> {
  List.filled_by(1 + rng.below(3), number => {
    on_crest = slope.crest[rng.below(slope.crest.size)].xy()
    on_toe = slope.toe.min_by(point => (point.xy() - on_crest).length()) else panic("it has points")
    center = on_crest.mix(on_toe.xy(), rng.float())
    size = vec2(between(edit rng, 2.0, 20.0), 0.05 + 5.0 * rng.float().powi(2))
    (count, turn) = (4 + rng.below(5), heading(tau * rng.float()))
    outline = List.filled_by(count, at => {
      corner = heading(tau * F64(at) / F64(count)).times(size) * between(edit rng, 0.3, 1.0)
      to_millimeters(center + corner.rotate(turn))
    })

    Ramp {
      name: "{number + 1}",
      outline: reversed_if(rng.below(2) == 0, outline),
      heights: List.filled_by(count, _ => F64(rng.below(3001)) / 1000.0),
    }
  })
}

// Returns a mound or a pit that's 8 to 25 m across, and its outer edge. That passes through the
// place, and is on any side of it.
pub fn ring_through(edit rng: random.Rng, place: Place) -> (Slope, List<Point>) {
  (inner, outer) = nested_rings(edit rng)
  touch = outer[0].mix(outer[1], rng.float())
  [small, large] = [inner, outer].map(
    edge => reversed_if(rng.below(2) == 0, edge.map(corner => place + (corner - touch) / 2.0))
  ) else panic("there are two")
  is_pit = rng.below(2) == 0
  ring = if is_pit { surveyed(large, small) } else { surveyed(small, large) }
  (ring, if is_pit { ring.crest } else { ring.toe })
}

pub fn to_millimeters(place: Place) -> Place { (place * 1000.0).map(F64.round) / 1000.0 }

// Returns a ramp's corners with their heights, and its first one again.
pub fn border_of(ramp: Ramp) -> List<Point> {
  corners = List.filled_by(ramp.outline.size, at => Vec3.of(ramp.outline[at], ramp.heights[at]))
  corners + corners[..1]
}

pub type Shape = dike | groyne | mound | pit

pub fn any_edges(edit rng: random.Rng, shape: Shape) -> Edges {
  match shape {
    :dike => {
      dike = winding_dike(edit rng)
      Edges { crest: dike.crest, toe: dike.toe, flanked: dike.flanked[0] }
    }
    :groyne => any_groyne(edit rng, false)
    :mound | :pit => {
      (inner, outer) = nested_rings(edit rng)
      (crest, toe) = if shape is :pit { (outer, inner) } else { (inner, outer) }
      Edges { crest, toe, flanked: crest }
    }
  }
}

// Its crest is at 3 m and its toe at 0.
pub fn any_slope(edit rng: random.Rng, shape: Shape) -> Slope {
  edges = any_edges(edit rng, shape)
  surveyed(edges.crest, edges.toe)
}

// Puts it at 6 m, which is above the crest that `surveyed` gives.
pub fn raise_toe(edit slope: Slope) {
  for edit point in slope.toe { point.z = 6.0 }
}

pub type Degrees = Int where 0 <= it < 360

// Turns the places around 0 0.
fn turned(degrees: Degrees, places: [Place]) -> List<Place> {
  places.map(place => place.rotate(heading(F64(degrees).to_radians())))
}

// Returns a line that ran from easting 0 to 20 along a northing, before it was turned.
pub fn turned_line(degrees: Degrees, northing: F64) -> List<Place> {
  turned(degrees, [vec2(0.0, northing), vec2(20.0, northing)])
}

// Its crest and its toe are such lines, at 3 m and 0.
pub fn turned_bank(degrees: Degrees, crest_northing: F64, toe_northing: F64) -> Slope {
  surveyed(turned_line(degrees, crest_northing), turned_line(degrees, toe_northing))
}

// Returns the corners of a strip between two northings. It goes this many meters beyond both ends
// of a bank that's turned the same way.
pub fn turned_strip(degrees: Degrees, from: F64, to: F64, beyond: F64) -> Outline {
  (west, east) = (-beyond, 20.0 + beyond)
  turned(degrees, [vec2(west, from), vec2(east, from), vec2(east, to), vec2(west, to)])
}

// A meter of ground is a millimeter of paper, and five pixels.
pub const coarse = Paper { scale: 1000, dpi: 127 }
pub const pixel_size = 0.2  // in meters, on the coarse paper

// At this scale, ticks are at most 2 m apart, and a fan's heads are 0.45 m apart.
pub const detailed = Paper { scale: 500, dpi: 150 }

pub const standard = Paper { scale: 500, dpi: 300 }

// From 1:1 to 1:50,000, with pixels from a hundredth of a millimeter to 25 m.
pub fn any_paper(edit rng: random.Rng) -> Paper {
  resolutions: [Dpi; 5] = [50, 150, 300, 600, 2400]
  Paper { scale: floor(50_000.0.pow(rng.float())), dpi: resolutions[rng.below(5)] }
}

// Returns a slope with gentle bends and room for about ten ticks, and a ramp or a label behind its
// higher edge. That may follow the edge, or have sides and corners of its own. At most it's
// `overlap` meters in front of the edge, which is negative for a gap.
pub fn backed_bank(edit rng: random.Rng, paper: Paper, overlap: F64) -> Survey {
  unit = paper.pen(1.0) / paper.pixels_per_meter()  // a millimeter of paper
  width = between(edit rng, 1.0, 6.0) * unit + 0.04
  (bend, roughness) = (F64(rng.below(3)) * 0.4 * unit, 4.0 * rng.float().powi(3) * unit)
  high = List.filled_by(4, at => vec2(5.0 * unit * F64(at), bend * rng.float()))
  eastings = List.filled_by(2 + rng.below(6), _ => between(edit rng, -2.0, 17.0) * unit)
  var side = if rng.below(3) == 0 {
    copy high
  } else {
    eastings.sorted_by(x => x).map(x => vec2(x, roughness * rng.float()))
  }

  edge = [high[0] - vec2(2.0 * unit, 0.0)] + high + [high[3] + vec2(2.0 * unit, 0.0)]
  deepest = (side + edge)
      .filter_map(place => try northing_at(place.x, edge) - try northing_at(place.x, side))
      .max_by(depth => depth)
    else panic("the side is beside the edge")
  for edit corner in side { corner.y += deepest - overlap }
  back = [side[side.size - 1].x + 0.002, side[0].x - 0.002].map(x => vec2(x, 6.0 * unit + 0.04))
  (origin, turn) = (vec2(rng.float(), rng.float()) * unit, heading(tau * rng.float()))
  [top, foot, outline] = [high, high.map(place => place - vec2(0.0, width)), side + back].map(
    line => line.map(place => origin + place.rotate(turn))
  ) else panic("there are three")
  (upper, lower) = (top.map(place => Vec3.of(place, width)), foot.map(place => Vec3.of(place, 0.0)))
  (crest, toe) = if rng.below(2) == 0 { (upper, lower) } else { (lower, upper) }
  slopes: List<Slope> = [Slope { name: "bank", crest, toe }]
  corners = reversed_if(rng.below(2) == 0, outline)
  match rng.below(3) {
    0 => Survey { slopes, labels: [corners] }
    1 => Survey { slopes, ramps: [without_heights(corners)] }
    else => Survey {
      slopes,
      ramps: [Ramp { name: "road", outline: corners, heights: corners.map(_ => width) }],
    }
  }
}

// The line has to run eastward.
fn northing_at(easting: F64, line: [Place]) -> F64? {
  at = try line[1..].find_where(place => place.x >= easting)
  (from, to) = (line[at], line[at + 1])
  if easting < from.x { none } else { from.mix(to, (easting - from.x) / (to.x - from.x)).y }
}

// Takes a survey with commas between its lines.
pub fn survey_of(text: Str) -> Survey { parse(text.replace(", ", "\n")) }

pub const land_side = "slope land side, crest, 0 0 4, 120 0 4, toe, 0 -14 0, 120 -14 0"

// These two lie on the land side.
pub const farm = "ramp farm, 10 0 4, 22 0 4, 62 -14 0, 50 -14 0"
pub const berm = "ramp berm road, -5 -6 3, 125 -6 3, 125 -9 3, -5 -9 3"

pub const terp = "slope terp, crest, -30 -10 4, 30 -10 4, 30 10 4, -30 10 4, -30 -10 4, "
  + "toe, -42 -22 0, 42 -22 0, 42 22 0, -42 22 0, -42 -22 0"

pub const terp_ramp = "ramp, -25 -10 4, -15 -10 4, 21 -22 0, 11 -22 0"

pub const stairs_past_toe =
  "slope land side, crest, 0 0 4, 99.28 11.99 4, toe, 1.44 -11.91 0, 100.72 0.07 0, "
    + "ramp stairs, 29.78 3.60 4, 33.75 4.08 4, 35.91 -13.79 -2, 31.94 -14.27 -2"

pub const stairs_past_crest =
  "slope land side, crest, 0 0 4, 96.29 26.99 4, toe, 3.24 -11.55 0, 99.53 15.43 0, "
    + "ramp stairs, 27.27 13.87 6, 31.12 14.95 6, 35.98 -2.38 0, 32.13 -3.46 0"

// Two tangled slopes, a ramp and a label, all on top of each other.
pub fn tangled_survey(seed: u32) -> Survey {
  var rng = random.new(seed)
  first = tangled_slope(edit rng)
  second = tangled_slope(edit rng)
  ramp = without_heights(small_outline(edit rng))
  Survey { slopes: [first, second], ramps: [ramp], labels: [small_outline(edit rng)] }
}

// The same, with ramps that have heights as well.
pub fn divided_survey(seed: u32) -> Survey {
  var rng = random.new(seed), survey = tangled_survey(seed)
  survey.ramps.append(ramps_on(edit rng, survey.slopes[0]))
  survey
}

// Moves each point of the slopes by whole millimeters, so that their sides seldom just touch.
pub fn off_grid(take survey: Survey, seed: u32) -> Survey {
  var rng = random.new(seed)
  for edit slope in survey.slopes {
    nudge(edit rng, edit slope.crest)
    nudge(edit rng, edit slope.toe)
  }

  survey
}

fn nudge(edit rng: random.Rng, edit edge: List<Point>) {
  is_closed = edge[0] == edge[edge.size - 1]
  for edit point in edge {
    point += vec3(F64(rng.below(3000)), F64(rng.below(3000)), 0.0) / 1000.0
  }

  if is_closed { edge[edge.size - 1] = edge[0] }
}

fn small_outline(edit rng: random.Rng) -> List<Place> {
  corner = vec2(rng.float(), rng.float()) * 22.0
  List.filled_by(4, _ => corner + vec2(rng.float(), rng.float()) * 8.0)
}
