// Measures how near walls come to a tick.
import vectors { vec2 }
import ./baseline { Baseline }
import ./paper { Paper, Pixels }
import ./places { Place }
import ./tick { Tick }
import ./walls { Wall }

// The line down a tick's middle, on the ground.
pub type Axis { line: Baseline }

// It goes from the tick's start to the given position.
pub fn Axis.new(tick: Tick, end: Pixels, paper: Paper) -> Axis {
  Axis { line: Baseline.new(paper.to_place(tick.start), paper.to_place(end)) }
}

pub fn Axis.start(self) -> Place { @line.from }

// Returns how far along the axis a wall crosses it. The flank of an overlap may only run
// beside it, but within the margin that leaves it no free pixel either.
pub fn Axis.length_under(self, wall: Wall, margin: F64) -> F64 {
  (from, to) = (@line.locate(wall.from), @line.locate(wall.to))
  is_flank = (to.x - from.x).abs() > (to.y - from.y).abs() and from.max(to).x < @line.length
  beside = if is_flank { margin } else { 1e-9 }
  places = @line.clip(wall, vec2(0.0, -beside), vec2(@line.length, beside))
  places.map(place => @line.locate(place).x).max_by(along => along) else 0.0
}

// Whether any of the wall is in the rectangle that has this margin all around the axis.
pub fn Axis.comes_within(self, margin: F64, wall: Wall) -> Bool {
  not @line.clip(wall, vec2(-margin, -margin), vec2(@line.length + margin, margin)).is_empty()
}
