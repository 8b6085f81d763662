// Places a survey's ticks one at a time, each in the room that the earlier ones have left.
import ./occupancy { Occupancy, longest_fit }
import ./pairing { Ladder }
import ./paper { Paper }
import ./raster { Interior, Ring }
import ./rect { Rect }
import ./stroke { Nib }
import ./survey { Slope, Survey }
import ./ticks { Tick }

// Visits each tick that's drawn, with its slope's index and its pixels. There's a ladder for each
// slope. Where slopes overlap, the earlier one goes first.
pub fn place_ticks(survey: Survey, ladders: [Ladder], paper: Paper, visit: fn(Int, Tick, [Rect])) {
  require ladders.size == survey.slopes.size

  var placer = Placer.new(paper)
  queues = ladders.map(ladder => in_ruler_order(ticks.along(ladder, paper)))
  reach = placer.bounds(queues.flat_map(queue => queue)) else return
  for outline in survey.ramps + survey.labels {
    raster.each_covered_run(paper.to_ring(outline), reach, run => placer.occupancy.reserve(run))
  }

  for index, queue in queues {
    area = placer.bounds(queue) else continue
    slope = Interior.new(rings_of(survey.slopes[index], ladders[index], paper), area)
    for tick in queue {
      if placer.place(tick, slope) { visit(index, tick, placer.runs) }
    }
  }
}

// Sorts by index, with its bits reversed. That puts the long ticks before the short ones, and every
// second long one before those between, so a crowded fan thins out like the marks on a ruler.
fn in_ruler_order(row: [Tick]) -> List<Tick> {
  bits = row.size.bit_width()
  var ordered = List<Tick>()
  for turn in 0..1 << bits {
    if row.get(Int((u64(turn).reverse_bits() >> 1) >> (63 - bits))) is some(tick) {
      ordered.push(tick)
    }
  }

  ordered
}

fn rings_of(slope: Slope, ladder: Ladder, paper: Paper) -> List<Ring> {
  crest = paper.to_ring(slope.crest.map(point => point.xy()))
  toe = paper.to_ring(slope.toe.map(point => point.xy()))
  if ladder.is_ring { return [crest, toe] }
  [crest + if ladder.is_toe_backward { toe } else { toe.reversed() }]
}

// `runs` holds the pixels of the last tick that was placed.
data Placer { nib: Nib, wide_nib: Nib, occupancy: Occupancy, runs: List<Rect> = [] }

fn Placer.new(paper: Paper) -> Placer {
  Placer { nib: Nib.new(paper), wide_nib: Nib.with_clearance(paper), occupancy: Occupancy.new() }
}

// Returns a rectangle that holds every pixel that's looked at to place the ticks.
fn Placer.bounds(self, queue: [Tick]) -> Rect? {
  var bounds = @wide_nib.bounds(try queue.first())
  for tick in queue { bounds = bounds.joined(@wide_nib.bounds(tick)) }
  bounds.grown(1)
}

// Returns false if the tick is dropped.
fn Placer.place(edit self, tick: Tick, slope: Interior) -> Bool {
  length = longest_fit(@nib.shortest, @nib.full_length(tick), length => {
    @wide_nib.trace(tick, length, slope, edit @runs) and @occupancy.has_room(@runs)
  }) else return false

  @nib.trace(tick, length, slope, edit @runs) and @occupancy.try_take(@runs)
}
