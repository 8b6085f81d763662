// Divides the lines between a slope's pairs where they pass through ramps with heights. Each piece
// outside those ramps is a part. Like pairing, this works on the ground.
import vectors { Vec3 }
import ./areas { Areas }
import ./backing
import ./bounds { Bounds }
import ./ground { Ground, Portion, whole_line }
import ./pairing { Ladder, Rung }
import ./places { Place, Point, fraction_to_line }
import ./row { End, Ends }
import ./survey { Ramp, Slope }
import ./tolerances { deepest_overlap, speck }
import ./walls { Wall, Walls }

// A part's rung is mixed from those at its slice's ends. In a fan, that leaves the line between its
// pair, so the slice is halved until it's within this many meters of it.
const widest_bow = 0.005
const most_halvings = 6

// As a share of the slope's width. Most pairs are about 25 times as far apart.
const closest_pairs = 0.005

// A ramp with heights, and its index in the survey.
data Divider { ramp: Int, heights: List<F64> }

// The ramps that divide slopes. A side is known by its index among their walls.
pub type Dividers {
  pub readonly areas: Areas,
  by_outline: List<Divider>,
  meetings: Map<Int, List<Place>>,  // where other ramps cross a side
}

// A part where a slice starts, and where it ends. In its rungs too, the `crest` is the end that's
// nearer the crest.
pub data Part { from: Rung, to: Rung, ends: Ends }

// The pairs from one to another, whose lines all cross the same sides in the same order. Its parts
// go from the crest to the toe. It's only divided if a ramp lies on the slope there.
pub data Slice { from: Rung, to: Rung, parts: List<Part>, is_divided: Bool }

pub fn Dividers.new(ramps: [Ramp]) -> Dividers {
  claim ramps.any(ramp => ramp.has_every_height()) or result.is_empty()

  dividing = List.filled_by(ramps.size, at => at).filter(at => ramps[at].has_every_height())
  areas = Areas.new(dividing.map(at => ramps[at].outline))
  Dividers {
    meetings: meetings_of(areas.walls),
    by_outline: dividing.map(at => Divider { ramp: at, heights: ramps[at].heights }),
    areas,
  }
}

fn meetings_of(walls: Walls) -> Map<Int, List<Place>> {
  var meetings = Map<Int, List<Place>>()
  for at, side in walls.all {
    (start, end) = side.as_surveyed()
    for other in walls.near(Bounds.around(start, end)) {
      if walls.all[other].outline > side.outline
          and crossing(walls.all[other], start, end) is some(place) {
        meetings.get_or_insert(at, []).push(place)
      }
    }
  }

  meetings
}

pub fn Dividers.is_empty(self) -> Bool { @by_outline.is_empty() }

// Returns the index in the survey of the ramp that has this side.
pub fn Dividers.ramp_of(self, side: Int) -> Int { @by_outline[@wall(side).outline].ramp }

pub fn Dividers.wall(self, side: Int) -> Wall { @areas.walls.all[side] }

// The slope that's being divided, and the indexes of the sides that are on its edges.
data Site { ground: Ground, on_edges: Set<Int> }

// Visits a slope's slices in order. Each starts with the pair that the last one ended with.
pub fn Dividers.each_slice(self, slope: Slope, ladder: Ladder, visit: fn(Slice)) {
  rungs = ladder.rungs
  site = Site {
    ground: Ground.new(slope, ladder),
    on_edges: backing.lining_either_edge(@areas.walls, rungs),
  }

  var first = rungs[0]
  for at in 1..rungs.size {
    last = rungs[at]
    if rungs.get(at + 1) is some(next) and adds_nothing(first, last, next) { continue }
    near = @areas.walls.near(
      Bounds.around(first.crest.xy(), first.toe.xy())
        .joined(Bounds.around(last.crest.xy(), last.toe.xy()))
    )
    var from = first
    for fraction in @changes(first, last, near) {
      to = first.mix(last, fraction)
      @visit_straight(from, to, near, site, most_halvings, visit)
      from = to
    }

    @visit_straight(from, last, near, site, most_halvings, visit)
    first = last
  }
}

// One mistyped point can make millions of pairs that are nearly one line, along a dike and through
// all its ramps. So a pair is mixed from its neighbors if they're close, and no edge turns at it.
fn adds_nothing(before: Rung, pair: Rung, after: Rung) -> Bool {
  close = pair.span().length() * closest_pairs
  [(before.crest, pair.crest, after.crest), (before.toe, pair.toe, after.toe)].all(
    ((from, middle, to)) => {
      way = (to - from).length()
      way < close
        and (middle - from).cross(to - middle).length() <= speck * way
        and (middle - from).dot(to - middle) >= 0.0
    }
  )
}

// Returns the fractions of the way from one pair to the next at which the parts may change.
fn Dividers.changes(self, from: Rung, to: Rung, near: [Int]) -> List<F64> {
  var found = List<F64>()
  for at in near {
    (start, end) = @wall(at).as_surveyed()
    found.extend(passes(from, to, start))
    found.extend(passes(from, to, end))
    if @meetings.get(at) is some(places) {
      for place in places { found.extend(passes(from, to, place)) }
    }

    for (one, next) in [(from.crest, to.crest), (from.toe, to.toe)] {
      if fraction_to_line(one.xy(), next.xy(), start, end) is some(fraction) {
        found.push(fraction)
      }
    }
  }

  least = speck
    / (to.crest - from.crest).xy().length().max_ignoring_nan((to.toe - from.toe).xy().length())
  found.retain(fraction => least < fraction < 1.0 - least)
  found.sort_by(fraction => fraction)
  var apart = List<F64>()
  for fraction in found {
    if fraction - (apart.last() else 0.0) > least { apart.push(fraction) }
  }

  apart
}

// Returns the fractions at which a pair is in line with the place. Both of its ends move, so
// they're the roots of a quadratic. One that doesn't exist is infinite or NaN.
fn passes(from: Rung, to: Rung, place: Place) -> [F64; 2] {
  (offset, step) = (place - from.crest.xy(), (to.crest - from.crest).xy())
  (span, growth) = (from.span(), to.span() - from.span())
  (a, b, c) = (step.cross(growth), growth.cross(offset) - span.cross(step), span.cross(offset))
  root = (b * b - 4.0 * a * c).sqrt()
  larger = -(if b < 0.0 { b - root } else { b + root }) / 2.0
  [larger / a, c / larger]
}

fn Dividers.visit_straight(
  self,
  from: Rung,
  to: Rung,
  near: [Int],
  site: Site,
  halvings: Int,
  visit: fn(Slice),
) {
  middle = from.mix(to, 0.5)
  slice = @slice_between(from, to, near, site)
  if slice.is_divided and halvings > 0 and slice.parts.any(part => part.bows_from(middle)) {
    @visit_straight(from, middle, near, site, halvings - 1, visit)
    @visit_straight(middle, to, near, site, halvings - 1, visit)
  } else {
    visit(slice)
  }
}

fn Part.bows_from(self, pair: Rung) -> Bool {
  (mixed, along) = (@from.mix(@to, 0.5), pair.span().normalize_or_zero())
  [mixed.crest, mixed.toe].any(end => along.cross((end - pair.crest).xy()).abs() > widest_bow)
}

// A part's end, as a fraction of the way from the crest to the toe.
data Stop { depth: F64, end: End }

// Nothing changes between these two pairs, so the one that's halfway speaks for all of them.
fn Dividers.slice_between(self, from: Rung, to: Rung, near: [Int], site: Site) -> Slice {
  middle = from.mix(to, 0.5)
  var stops = @stops_on(middle, near, site.on_edges)
  if stops.size == 2 and @areas.count_around(middle.place_at(0.5)) == 0 {
    return Slice {
      from,
      to,
      parts: [Part { from, to, ends: Ends { crest: :edge, toe: :edge } }],
      is_divided: false,
    }
  }

  reached = site.ground.reached_by(from, middle)
  for edit stop in stops {
    if stop.end is :side(at) and not @is_met(at, stop.depth, middle, reached, site.on_edges) {
      stop.end = :bare_side(at)
    }
  }

  parts = @gaps_between(stops, middle).map(((first, last)) => Part {
    from: @part_on(from, first, last),
    to: @part_on(to, first, last),
    ends: Ends { crest: first.end, toe: last.end },
  })

  is_divided = reached == [whole_line] or stops.any(stop => stop.end is :side(_))
  Slice { from, to, parts, is_divided }
}

// Returns each two neighboring stops that have no ramp between them.
fn Dividers.gaps_between(self, stops: [Stop], pair: Rung) -> List<(Stop, Stop)> {
  List.filled_by(stops.size - 1, at => (stops[at], stops[at + 1])).filter(((first, last)) => {
    (last.depth - first.depth) * pair.span().length() > speck
      and @areas.count_around(pair.place_at((first.depth + last.depth) / 2.0)) == 0
  })
}

// Whether a line meets a side in one of the portiones, and not just on the edge where that ends.
fn Dividers.is_met(
  self,
  side: Int,
  depth: F64,
  pair: Rung,
  reached: [Portion],
  on_edges: Set<Int>,
) -> Bool {
  reached.any(portion => {
    ends = [portion.from, portion.to].map(end => pair.place_at(end))
    portion.from < depth < portion.to and not @is_on_edge(side, ends, on_edges)
  })
}

// Whether a side lies behind an edge at one of these places, or overlaps it by too little to count.
fn Dividers.is_on_edge(self, side: Int, places: [Place], on_edges: Set<Int>) -> Bool {
  on_edges.has(side) and places.any(place => offset_of(@wall(side), place) <= deepest_overlap)
}

// Returns the crest, each side that the line to the toe crosses, and the toe.
fn Dividers.stops_on(self, pair: Rung, near: [Int], on_edges: Set<Int>) -> List<Stop> {
  (crest, toe, width) = (pair.crest.xy(), pair.toe.xy(), pair.span().length())
  var stops: List<Stop> = [Stop { depth: 0.0, end: :edge }, Stop { depth: 1.0, end: :edge }]
  for at in near {
    place = crossing(@wall(at), crest, toe) else continue
    distance = (place - crest).dot(toe - crest) / width
    if speck < distance < width - speck and not @is_on_edge(at, [crest, toe], on_edges) {
      stops.push(Stop { depth: distance / width, end: :side(u32(at)) })
    }
  }

  stops.sort_by(stop => stop.depth)
  stops
}

fn Dividers.part_on(self, pair: Rung, first: Stop, last: Stop) -> Rung {
  Rung { crest: @point_at(first, pair) else pair.crest, toe: @point_at(last, pair) else pair.toe }
}

fn Dividers.point_at(self, stop: Stop, pair: Rung) -> Point? {
  match stop.end {
    :edge => none
    :side(at) | :bare_side(at) =>
      @point_on(@wall(at), meeting_fraction(@wall(at), pair, stop.depth))
  }
}

// Returns the point that's a fraction of the way along a side, as it was surveyed.
fn Dividers.point_on(self, side: Wall, fraction: F64) -> Point {
  ((from, to), heights) = (side.as_surveyed(), @by_outline[side.outline].heights)
  next = (Int(side.corner) + 1) % heights.size
  Vec3.of(from, heights[side.corner]).mix(Vec3.of(to, heights[next]), fraction)
}

// Returns where a side crosses the line through two places.
fn crossing(side: Wall, start: Place, end: Place) -> Place? {
  (from, to) = side.as_surveyed()
  from.mix(to, try fraction_to_line(from, to, start, end))
}

// Returns a place's distance from a side's line.
fn offset_of(side: Wall, place: Place) -> F64 {
  (from, to) = side.as_surveyed()
  (to - from).normalize_or_zero().cross(place - from).abs()
}

// Returns how far along a side it meets a pair at a slice's end, which may be at its very corner.
// If that pair has no width, or runs along it, it's where it comes nearest to the given depth.
fn meeting_fraction(side: Wall, pair: Rung, depth: F64) -> F64 {
  (from, to) = side.as_surveyed()
  (along, span) = (to - from, pair.span())
  is_across =
    span.length() > speck and span.cross(along).abs() > 1e-8 * span.length() * along.length()
  if not is_across { return nearest_fraction(side, pair.place_at(depth)) }
  fraction = (span.cross(pair.crest.xy() - from) / span.cross(along)).clamp(0.0, 1.0)

  // Changes that are only a speck apart count as one. If the side is nearly along the pair, it may
  // pass an edge in that speck, and only meet the pair's line far beyond it.
  distance = (from.mix(to, fraction) - pair.crest.xy()).dot(span) / span.length()
  if distance < -speck { return nearest_fraction(side, pair.crest.xy()) }
  if distance > span.length() + speck { return nearest_fraction(side, pair.toe.xy()) }
  fraction
}

fn nearest_fraction(side: Wall, place: Place) -> F64 {
  (from, to) = side.as_surveyed()
  ((to - from).dot(place - from) / (to - from).length_squared()).clamp(0.0, 1.0)
}
