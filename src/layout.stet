// Places a survey's ticks one at a time, each in the room that the earlier ones have left.
import ./pairing { Ladder }
import ./paper { Paper }
import ./placer { Placer, Rules }
import ./raster { Interior, Polygon }
import ./rect { Rect }
import ./stroke { Nib }
import ./survey { Point, Slope, Survey }
import ./ticks { Tick }

const block_size = 64

// Visits the ticks that are drawn in the window, and some beyond it, with each one's slope and
// pixels. There's a ladder for each slope. Where slopes overlap, the earlier one goes first.
pub fn place_ticks(
  survey: Survey,
  ladders: [Ladder],
  paper: Paper,
  window: Rect,
  visit: fn(Int, Tick, [Rect]),
) {
  require ladders.size == survey.slopes.size

  obstacles = (survey.ramps + survey.labels).map(outline => paper.to_polygon([outline]))
  (queues, reach) = ticks_that_matter(ladders, paper, window)
  var placer =
    Placer.new(Rules { nib: Nib.new(paper), wide_nib: Nib.with_clearance(paper), obstacles }, reach)
  for queue in queues {
    slope =
      Interior.new(ground_of(survey.slopes[queue.slope], ladders[queue.slope], paper), queue.bounds)
    for tick in queue.ticks {
      placer.place(tick, slope)
      if not placer.runs.is_empty() { visit(queue.slope, tick, placer.runs) }
    }
  }
}

// Ticks of one slope, in the order that they're placed, and all that's looked at to place them.
data Queue { slope: Int, ticks: List<Tick>, bounds: Rect }

// A tick in the window may be shortened by an earlier one outside it, which may have been shortened
// by another. So this goes from the last tick to the first, keeps each one that comes near the
// window or near a tick that it has kept, and returns them with a rectangle around them all. That
// makes every window agree with a plan of the whole survey. Ruler order keeps the chains short.
fn ticks_that_matter(ladders: [Ladder], paper: Paper, window: Rect) -> (List<Queue>, Rect) {
  wide_nib = Nib.with_clearance(paper)
  var queues = List<Queue>(), reach = window
  for slope, ladder in reverse ladders {
    var kept = List<Tick>(), kept_bounds: Rect? = none
    for tick in reverse in_ruler_order(ticks.along(ladder, paper)) {
      bounds = wide_nib.bounds(tick).grown(1)
      if not bounds.overlaps(reach) { continue }
      kept.push(tick)
      kept_bounds = bounds.joined(kept_bounds else bounds)
      reach = reach.joined(bounds)
    }

    if kept_bounds is some(bounds) { queues.push(Queue { slope, ticks: kept.reversed(), bounds }) }
  }

  queues.reverse()
  (queues, reach)
}

// Puts each short tick after the long ones beside it, and every second long one before those
// between, so that a crowded fan thins out like the marks on a ruler. Once the first tick of every
// block is in, it finishes a block at a time, which keeps that stretch's pixels in the cache.
fn in_ruler_order(row: [Tick]) -> List<Tick> {
  starts = ruler_indexes(row.size.ceil_div(block_size)).map(block => block * block_size)
  offsets = ruler_indexes(block_size)
  var ordered = starts.map(start => row[start])
  for start in starts {
    for offset in offsets[1..] {
      if row.get(start + offset) is some(tick) { ordered.push(tick) }
    }
  }

  ordered
}

// Returns the numbers below `count`, sorted as if their bits were reversed.
fn ruler_indexes(count: Size) -> List<Int> {
  List.filled_by(count, index => index).sorted_by(index => u64(index).reverse_bits())
}

fn ground_of(slope: Slope, ladder: Ladder, paper: Paper) -> Polygon {
  borders: List<List<Point>> = if ladder.is_ring {
    [slope.crest, slope.toe]
  } else {
    [pairing.outline_of(slope, ladder.is_toe_backward)]
  }

  paper.to_polygon(borders.map(border => border.map(point => point.xy())))
}
