// Places a survey's ticks one at a time, each in the room that the earlier ones have left.
import ./backing
import ./bitmap { Bitmap }
import ./mounds { Mounds }
import ./pairing { Ladder }
import ./paper { Paper }
import ./placer { Placer, Rules }
import ./raster { Interior, Polygon }
import ./rect { Rect, agree_around, covers }
import ./row { Row }
import ./rows { Splitter }
import ./set_back
import ./stroke { Nib }
import ./survey { Slope, Survey }
import ./tick { Tick }
import ./ticks
import ./walls { Walls }

part harms, proofs/layout

const block_size = 64

// All that decides a survey's ticks. No window has any part in it.
pub type Layout {
  rules: Rules,
  grounds: List<Polygon>,
  queue: List<Entry>,  // in the order that they're placed
}

spec fn are_queued(queue: [Entry], slope: Int, row_ticks: [Tick]) -> Bool {
  every tick in row_ticks {
    any entry in queue { entry.slope == slope and entry.tick.is_aimed_like(tick) }
  }
}

// A tick, and the index of its slope.
data Entry { slope: Size, tick: Tick }

// There's a ladder for each slope. Where slopes overlap, the earlier one goes first. A long
// dike's ladders are as large as its ticks, so each is freed as soon as it's been used.
pub fn Layout.new(survey: Survey, take ladders: List<Ladder>, paper: Paper) -> Layout {
  require ladders.size == survey.slopes.size

  // No ramp or label is forgotten, and every tick gets its turn in its own slope.
  claim every ramp in survey.ramps { result.rules.obstacles.has(paper.to_polygon([ramp.outline])) }
  claim every label in survey.labels { result.rules.obstacles.has(paper.to_polygon([label])) }

  claim every slope, ladder in old ladders {
    every row in Splitter.new(survey, old ladders).rows_of(survey, slope, ladder) {
      are_queued(result.queue, slope, ticks.along(row, paper))
    }
  }

  // If no ramp has all its heights, those are the ticks of the whole slope.
  claim if not survey.ramps.any(ramp => ramp.has_every_height()) {
    every slope, ladder in old ladders {
      are_queued(result.queue, slope, ticks.along(Row.whole(ladder), paper))
    }
  }

  // Making way for a ramp or a label never adds to a slope's ground.
  claim every slope, ladder in old ladders {
    result.grounds[slope].is_within(ground_of(survey.slopes[slope], ladder, paper))
  }

  outlines = survey.outlines()
  (walls, splitter) = (Walls.of(outlines), Splitter.new(survey, ladders))
  var mounds = Mounds.new(survey.slopes, ladders)
  var grounds = List<Polygon>(), queue = List<Entry>()
  for slope, ladder in take ladders {
    ground = ground_of(survey.slopes[slope], ladder, paper)
    rows = splitter.rows_of(survey, slope, ladder)
    behind = backing.behind_higher_edges(walls, rows, paper)
    grounds.push(ground.kept_clear_of(behind.lines(paper)))
    add_rows(edit queue, slope, rows, behind, edit mounds, paper)
  }

  rules = Rules {
    nib: Nib.new(paper),
    wide_nib: Nib.with_clearance(paper),
    obstacles: outlines.map(outline => paper.to_polygon([outline])),
    mound_polygons: mounds.outer_edges.map(edge => paper.to_polygon([edge])),
    stop_lists: mounds.stop_lists,
  }

  Layout { rules, grounds, queue }
}

fn add_rows(
  edit queue: List<Entry>,
  slope: Size,
  take rows: List<Row>,
  behind: Walls,
  edit mounds: Mounds,
  paper: Paper,
) {
  claim every row in old rows { are_queued(queue, slope, ticks.along(row, paper)) }
  claim queue.size >= old queue.size and identical(queue[..old queue.size], old queue)

  for row in take rows {
    var marked = set_back.mark(ticks.along(row, paper), behind, paper)
    mounds.mark(edit marked, slope, paper)
    add_to_queue(edit queue, slope, marked)
  }
}

fn add_to_queue(edit queue: List<Entry>, slope: Size, row_ticks: [Tick]) {
  claim are_queued(queue, slope, row_ticks)
  claim queue.size >= old queue.size and identical(queue[..old queue.size], old queue)

  queue.reserve(row_ticks.size)
  for at in ruler_order(row_ticks.size) { queue.push(Entry { slope, tick: row_ticks[at] }) }
}

// Adds the ticks that are in the window, and some beyond it.
pub fn Layout.draw(self, window: Rect, edit ink: Bitmap) {
  claim every x: Int, y: Int {
    not window.has(x, y) or ink.is_black(x, y) == ((old ink).is_black(x, y) or @has_ink(x, y))
  }

  (kept, reach) = @ticks_that_matter(window)
  var placer = Placer.new(@rules, reach), start = 0
  while start < kept.size {
    slope = kept[start].slope
    end = start + (kept[start..].find_where(entry => entry.slope != slope) else (kept.size - start))
    interior = Interior.new(@grounds[slope], @area_around(kept[start..end]))
    for at in start..end {
      invariant @has_drawn(kept[..at], placer, old ink, ink)

      placer.place(kept[at].tick, interior)
      ink.fill_all(placer.runs)
    }

    start = end
  }

  proof kept_ticks_are_enough(self, @queue, window)
}

// Whether a pixel is a tick's in a plan of the whole survey, where no tick is left out.
pub spec fn Layout.has_ink(self, x: Int, y: Int) -> Bool { covers(@ink_of(@queue), x, y) }

// Returns the pixels that the ticks get if they're placed in turn.
spec fn Layout.ink_of(self, entries: [Entry]) -> [Rect] {
  last = entries.last() else return []
  earlier = @ink_of(entries[..entries.size - 1])
  earlier + @placed(last, earlier)
}

spec fn Layout.placed(self, entry: Entry, ink: [Rect]) -> [Rect] {
  ground = @grounds.get(entry.slope) else return []
  @rules.placed(entry.tick, ground, ink)
}

// A tick in the window may be shortened by an earlier one outside it, which may have been shortened
// by another. So this goes from the last tick to the first, keeps each one that comes near the
// window or near a tick that it has kept, and returns them with a rectangle around them all. That
// makes every window agree with a plan of the whole survey. Ruler order keeps the chains short.
fn Layout.ticks_that_matter(self, window: Rect) -> (List<Entry>, Rect) {
  claim identical(result.0, @kept_for(@queue, window))

  var kept = List<Entry>(), reach = window
  for at, entry in reverse @queue {
    invariant identical(@kept_for(@queue[..at], reach) + kept.reversed(), @kept_for(@queue, window))

    area = @rules.area_of(entry.tick)
    if not area.comes_near(reach) { continue }
    kept.push(entry)
    reach = reach.joined(area)
  }

  (kept.reversed(), reach)
}

fn Layout.area_around(self, entries: [Entry]) -> Rect {
  var area = @rules.area_of(entries[0].tick)
  for entry in entries { area = area.joined(@rules.area_of(entry.tick)) }
  area
}

// Puts each short tick after the long ones beside it, and every second long one before those
// between, so that a crowded fan thins out like the marks on a ruler. Once the first tick of every
// block is in, it finishes a block at a time, which keeps that stretch's pixels in the cache.
fn ruler_order(count: Size) -> List<Int> {
  claim every at in 0..count { result.has(at) }

  blocks = ruler_indexes(count.ceil_div(block_size))
  starts = blocks.map(block => block * block_size)
  offsets = ruler_indexes(block_size)
  var order = copy starts
  for done, start in starts {
    for tried, offset in offsets {
      invariant every earlier in starts { order.has(earlier) }
      invariant every earlier in starts[..done], at in earlier..min(earlier + block_size, count) {
        order.has(at)
      }

      invariant every each in offsets[..tried] { start + each >= count or order.has(start + each) }

      if offset > 0 and start + offset < count { order.push(start + offset) }
    }
  }

  prove every at in 0..count { starts.has(at / block_size * block_size) } by {
    prove blocks.has(at / block_size)
  }

  order
}

// Returns the numbers below `count`, sorted as if their bits were reversed.
fn ruler_indexes(count: Size) -> List<Int> {
  claim every index in 0..count { result.has(index) }

  var indexes = List.filled_by(count, index => index)
  indexes.sort_by(index => u64(index).reverse_bits())
  indexes
}

fn ground_of(slope: Slope, ladder: Ladder, paper: Paper) -> Polygon {
  paper.to_polygon(pairing.borders_of(slope, ladder))
}
