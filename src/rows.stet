// Joins the parts of a divided slope into rows, which get ticks as a whole slope does.
import ./pairing { Ladder, Rung }
import ./parts { Dividers, Part, Slice }
import ./places { Point }
import ./row { End, Ends, Row }
import ./side_slopes { SideSlopes }
import ./survey { Survey }
import ./tolerances { speck }

// All that decides a survey's rows.
pub type Splitter { dividers: Dividers, side_slopes: SideSlopes }

pub fn Splitter.new(survey: Survey, ladders: [Ladder]) -> Splitter {
  dividers = Dividers.new(survey.ramps)
  Splitter { side_slopes: SideSlopes.new(dividers.areas.walls, ladders), dividers }
}

// Returns just the whole slope's row if no ramp divides it.
pub fn Splitter.rows_of(self, survey: Survey, slope: Int, take ladder: Ladder) -> List<Row> {
  claim if @dividers.is_empty() { identical(result, [Row.whole(old ladder)]) }

  if @dividers.is_empty() { return [Row.whole(ladder)] }
  var chains = Chains {}, first_count: Int? = none, is_divided = false
  @dividers.each_slice(survey.slopes[slope], ladder, slice => {
    chains.open_for(slice)
    for at, part in slice.parts { @add_part(edit chains.all[chains.open[at]], part, slope) }
    if first_count is none { first_count = slice.parts.size }
    if slice.is_divided { is_divided = true }
  })

  if not is_divided { return [Row.whole(ladder)] }
  if ladder.is_ring() and first_count is some(count) { chains.close(count, ladder.rungs[0]) }
  var rows = List<Row>()
  for chain in take chains.all {
    Chain { rungs, ends, is_ring } = take chain
    rows.push(Row { rungs, reach: :parts(ends), is_ring, toe_side: ladder.toe_side })
  }

  rows
}

fn Splitter.add_part(self, edit chain: Chain, part: Part, slope: Int) {
  breaks = @breaks(part.ends.crest, part.from.crest, part.to.crest)
    + @breaks(part.ends.toe, part.from.toe, part.to.toe)
  var from = part.from
  for fraction in breaks.sorted_by(each => each) + [1.0] {
    to = if fraction == 1.0 { part.to } else { part.from.mix(part.to, fraction) }
    middle = from.mix(to, 0.5)
    ends = Ends {
      crest: @bare_if_taken(part.ends.crest, middle.crest, slope),
      toe: @bare_if_taken(part.ends.toe, middle.toe, slope),
    }

    // At a ramp's tip, a part's end jumps along its line. That takes a rung, but no room for ticks.
    if chain.rungs.last() != from {
      chain.rungs.push(from)
      chain.ends.push(ends)
    }

    chain.rungs.push(to)
    chain.ends.push(ends)
    from = to
  }
}

// Returns the fractions of a part's way along a ramp's side at which a side slope starts or ends.
fn Splitter.breaks(self, end: End, from: Point, to: Point) -> List<F64> {
  :side(at) = end else return []
  wall = @dividers.wall(at)
  (first, last) = (wall.station_of(from.xy()), wall.station_of(to.xy()))
  @side_slopes.ends_on(at)
    .map(station => (station - first) / (last - first))
    .filter(each => 0.0 < each < 1.0)
}

// Leaves a side bare at a point where another slope's ticks start.
fn Splitter.bare_if_taken(self, end: End, point: Point, slope: Int) -> End {
  :side(at) = end else return end
  station = @dividers.wall(at).station_of(point.xy())
  if @side_slopes.is_taken(at, station, slope) { :bare_side(at) } else { end }
}

// A row of parts that's still being joined. It has an `Ends` for each rung.
data Chain { rungs: List<Rung> = [], ends: List<Ends> = [], is_ring: Bool = false }

// The open chains are those of the last slice's parts, in order.
data Chains { all: List<Chain> = [], open: List<Int> = [] }

fn Chains.open_for(edit self, slice: Slice) {
  continued = @continued_by(slice.parts.map(part => part.from), slice.from)
  @open.clear()
  for chain in continued {
    if chain is none { @all.push(Chain {}) }
    @open.push(chain else (@all.size - 1))
  }
}

// On a ring, the open chains go on into the first slice's. One that comes back to itself is a ring.
fn Chains.close(edit self, first_count: Int, pair: Rung) {
  var continued = @continued_by(@all[..first_count].map(chain => chain.rungs[0]), pair)
  for at in 0..first_count {
    earlier = continued[at] else continue
    if earlier == at {
      @all[at].is_ring = true
      continue
    }

    chain = replace(edit @all[at], Chain {})
    @all[earlier].rungs.extend(chain.rungs)
    @all[earlier].ends.extend(chain.ends)
    for edit link in continued {
      if link == at { link = earlier }
    }
  }

  @all.retain(chain => not chain.rungs.is_empty())
}

// Returns the open chain that each of a pair's parts goes on from, if any: one that it overlaps on
// that pair's line. Where there's a choice, those that are nearest the higher edge are joined.
fn Chains.continued_by(self, parts: [Rung], pair: Rung) -> List<Int?> {
  last_parts = @open.map(index => @all[index].rungs[@all[index].rungs.size - 1])
  if last_parts == parts { return @open.map(index => some(index)) }
  (before, after) = (extents_of(last_parts, pair), extents_of(parts, pair))
  var continued: List<Int?> = List.filled(parts.size, none), i = 0, j = 0
  while before.get(i) is some(one) and after.get(j) is some(next) {
    if one.far.min_ignoring_nan(next.far) - one.near.max_ignoring_nan(next.near) > speck {
      continued[next.index] = @open[one.index]
      (i, j) = (i + 1, j + 1)
    } else if one.far < next.far {
      i += 1
    } else {
      j += 1
    }
  }

  continued
}

// How many meters a part's ends are from its pair's higher edge.
data Extent { near: F64, far: F64, index: Int }

fn extents_of(parts: [Rung], pair: Rung) -> List<Extent> {
  top = if pair.fall() < 0.0 { pair.toe } else { pair.crest }
  extents = List.filled_by(parts.size, index => {
    (one, other) =
      ((parts[index].crest - top).xy().length(), (parts[index].toe - top).xy().length())
    Extent { near: one.min_ignoring_nan(other), far: one.max_ignoring_nan(other), index }
  })

  if pair.fall() < 0.0 { extents.reversed() } else { extents }
}
