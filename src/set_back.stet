// Sets ticks back from the walls behind their edge, which their heads would otherwise touch.
import ./axis { Axis }
import ./bounds { Bounds }
import ./paper { Paper, floor }
import ./stroke { set_back_root_search }
import ./tick { Tick }
import ./tolerances { deepest_overlap }
import ./walls { Walls }

// In meters. A side that overlaps the edge is this close to the start of a tick that it covers, and
// covers at most this much of it, which takes a slant of 75°.
const farthest_cover = 1.5 * deepest_overlap
const longest_cover = 4.0 * deepest_overlap

// In pixels. A place that's this far from a side isn't on one of its pixels, or next to one.
const widest_slit = 2.9

// Marks the ticks that start so near a wall that it may be where their ink would begin, and moves
// their heads past any that overlap the edge.
pub fn mark(take ticks: List<Tick>, behind: Walls, paper: Paper) -> List<Tick> {
  claim result.size == (old ticks).size
  claim every at, tick in old ticks { result[at].is_aimed_like(tick) }

  if behind.all.is_empty() { return ticks }
  pixel = 1.0 / paper.pixels_per_meter()
  reach = (F64(set_back_root_search) / 2.0 * pixel).max_ignoring_nan(farthest_cover)
  ticks.map(tick => {
    start = paper.to_place(tick.start)
    nearby = behind.near(Bounds.around(start, start).grown_by_meters(floor(reach) + 1))
    var is_set_back = false, cover = 0.0
    for at in nearby {
      distance = behind.all[at].distance_to(start)
      if distance < reach { is_set_back = true }
      if distance < farthest_cover {
        length = tick.length.min_ignoring_nan(longest_cover / pixel)
        axis = Axis.new(tick, tick.start + tick.direction * length, paper)
        cover = cover.max_ignoring_nan(axis.length_under(behind.all[at], widest_slit * pixel))
      }
    }

    Tick { ..tick, is_set_back, covered: u16(floor(cover / pixel + 0.5)) }
  })
}
