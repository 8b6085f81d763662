// Finds the mounds and pits that a tick has to stop at, which are those that it starts outside of.
// Here a pit counts as a mound, and both are known by their outer edges.
import vectors { vec2 }
import ./areas { Areas }
import ./axis { Axis }
import ./bounds { Bounds }
import ./pairing { Ladder }
import ./paper { Paper }
import ./places { Outline }
import ./stroke { Nib }
import ./survey { Slope }
import ./tick { Tick }
import ./tolerances { speck }

// In meters. A survey can't put a place any more exactly on an edge.
const on_edge = 0.001 - speck

// One search serves this many ticks.
const ticks_per_search = 16

pub type Mounds {
  pub readonly outer_edges: List<Outline>,
  pub readonly stop_lists: List<List<Int>>,  // each holds indexes of outer edges
  slopes: List<Int>,                         // each outer edge's slope
  areas: Areas,
}

// There's a ladder for each slope. One that's alone has no other slope's ticks to stop.
pub fn Mounds.new(survey_slopes: [Slope], ladders: [Ladder]) -> Mounds {
  var edges = List<Outline>(), slopes = List<Int>()
  for at, slope in survey_slopes {
    if survey_slopes.size > 1 and outer_edge_of(slope, ladders[at]) is some(edge) {
      edges.push(edge)
      slopes.push(at)
    }
  }

  Mounds { areas: Areas.new(edges), outer_edges: edges, stop_lists: [], slopes }
}

// Returns none unless the slope is a mound or a pit.
fn outer_edge_of(slope: Slope, ladder: Ladder) -> Outline? {
  match ladder.form {
    :mound => slope.toe.map(point => point.xy())
    :pit => slope.crest.map(point => point.xy())
    :open | :unnested_ring => none
  }
}

// Gives each of a slope's ticks its list of mounds to stop at.
pub fn Mounds.mark(edit self, edit ticks: List<Tick>, slope: Int, paper: Paper) {
  claim ticks.size == (old ticks).size
  claim every at, tick in old ticks { ticks[at].is_aimed_like(tick) }

  if @outer_edges.is_empty() { return }
  nib = Nib.with_clearance(paper)

  // The clearance is widest at the head, and an edge may pass through any part of a pixel.
  margin = (nib.head_radius + 1.0) / paper.pixels_per_meter()
  var near = List<Int>()
  for at in 0..ticks.size {
    if at % ticks_per_search == 0 {
      near = @walls_near(ticks[at..].first_items(ticks_per_search), slope, nib, paper)
    }

    if near.is_empty() { continue }
    found = @met_from_outside(axis_of(ticks[at], nib, paper), margin, near)
    if found.is_empty() { continue }
    if @stop_lists.last() != found { @stop_lists.push(found) }
    ticks[at].stop_list = u32(@stop_lists.size - 1)
  }
}

// Leaves out the slope's own walls.
fn Mounds.walls_near(self, ticks: [Tick], slope: Int, nib: Nib, paper: Paper) -> List<Int> {
  var bounds = nib.bounds(ticks[0])
  for tick in ticks { bounds = bounds.joined(nib.bounds(tick)) }
  box = Bounds.around(
    paper.to_place(vec2(F64(bounds.left), F64(bounds.top))),
    paper.to_place(vec2(F64(bounds.right), F64(bounds.bottom))),
  )

  @areas.walls.near(box).filter(at => @slopes[@areas.walls.all[at].outline] != slope)
}

fn axis_of(tick: Tick, nib: Nib, paper: Paper) -> Axis {
  tip = tick.head() + tick.direction * F64(nib.full_length(tick))
  Axis.new(tick, tip, paper)
}

fn Mounds.met_from_outside(self, axis: Axis, margin: F64, near: [Int]) -> List<Int> {
  walls = @areas.walls.all
  met = near.filter(at => axis.comes_within(margin, walls[at])).map(at => walls[at])
  if met.is_empty() { return [] }
  started_in = @areas.around(axis.start())
    + met.filter(wall => wall.distance_to(axis.start()) < on_edge).map(wall => wall.outline)
  var found = met.map(wall => wall.outline).filter(mound => not started_in.has(mound))
  found.dedup()
  found
}
