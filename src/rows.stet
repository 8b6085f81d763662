// Joins the parts of a divided slope into rows. A row is a ladder, so it gets ticks as a slope
// does.
import ./pairing { End, Ends, Ladder, Rung }
import ./parts { Dividers, Foot, Part, Slice, speck }
import ./survey { Slope }

// Returns just the slope's own ladder if no ramp divides it.
pub fn of(slope: Slope, take ladder: Ladder, dividers: Dividers) -> List<Ladder> {
  if dividers.sides.is_empty() { return [ladder] }
  empty = Ladder {
    rungs: [],
    is_ring: false,
    is_toe_backward: ladder.is_toe_backward,
    toe_side: ladder.toe_side,
  }

  var rows = Rows { empty }, first_count: Int? = none, is_divided = false
  dividers.each_slice(slope, ladder, slice => {
    rows.add(slice)
    if first_count is none { first_count = slice.parts.size }
    if slice.is_divided { is_divided = true }
  })

  if not is_divided { return [ladder] }
  if ladder.is_ring and first_count is some(count) { rows.close(count, ladder.rungs[0]) }
  take rows.all
}

// The open rows are those that have a part in the last slice. A new one starts as `empty`.
data Rows { empty: Ladder, all: List<Ladder> = [], open: List<Int> = [] }

fn Rows.add(edit self, slice: Slice) {
  continued = @continued_by(slice.parts.map(part => part.from), slice.from)
  @open.clear()
  for at, part in slice.parts {
    if continued[at] is none { @all.push(@empty) }
    index = continued[at] else (@all.size - 1)
    @open.push(index)
    add_part(edit @all[index], part)
  }
}

// At a ramp's tip, a part's end jumps along its line. That takes two rungs, but no room for ticks.
fn add_part(edit row: Ladder, part: Part) {
  ends = Ends { crest: end_on(part.crest), toe: end_on(part.toe) }
  if row.rungs.last() != part.from {
    row.rungs.push(part.from)
    row.ends.push(ends)
  }

  row.rungs.push(part.to)
  row.ends.push(ends)
}

fn end_on(foot: Foot) -> End {
  match foot {
    :edge => :edge
    :side(_) => :ramp
    :stray(_) => :bare_ramp
  }
}

// On a ring, the open rows go on into the first slice's. One that comes back to itself is a ring.
fn Rows.close(edit self, first_count: Int, pair: Rung) {
  var continued = @continued_by(@all[..first_count].map(row => row.rungs[0]), pair)
  for at in 0..first_count {
    earlier = continued[at] else continue
    if earlier == at {
      @all[at].is_ring = true
      continue
    }

    row = replace(edit @all[at], @empty)
    @all[earlier].rungs.extend(row.rungs)
    @all[earlier].ends.extend(row.ends)
    for edit link in continued {
      if link == at { link = earlier }
    }
  }

  @all.retain(row => not row.rungs.is_empty())
}

// Returns the open row that each of a pair's parts goes on from, if any: one that it overlaps on
// that pair's line. Where there's a choice, those that are nearest the higher edge are joined.
fn Rows.continued_by(self, parts: [Rung], pair: Rung) -> List<Int?> {
  last_parts = @open.map(index => @all[index].rungs[@all[index].rungs.size - 1])
  if last_parts == parts { return @open.map(index => some(index)) }
  (before, after) = (extents_of(last_parts, pair), extents_of(parts, pair))
  var continued: List<Int?> = List.filled(parts.size, none), i = 0, j = 0
  while before.get(i) is some(one) and after.get(j) is some(next) {
    if one.far.min_ignoring_nan(next.far) - one.near.max_ignoring_nan(next.near) > speck {
      continued[next.index] = @open[one.index]
      (i, j) = (i + 1, j + 1)
    } else if one.far < next.far {
      i += 1
    } else {
      j += 1
    }
  }

  continued
}

// How many meters a part's ends are from its pair's higher edge.
data Extent { near: F64, far: F64, index: Int }

fn extents_of(parts: [Rung], pair: Rung) -> List<Extent> {
  top = if pair.fall() < 0.0 { pair.toe } else { pair.crest }
  extents = List.filled_by(parts.size, index => {
    (one, other) =
      ((parts[index].crest - top).xy().length(), (parts[index].toe - top).xy().length())
    Extent { near: one.min_ignoring_nan(other), far: one.max_ignoring_nan(other), index }
  })

  if pair.fall() < 0.0 { extents.reversed() } else { extents }
}
