import random
import vectors { vec2, vec3 }
import ./edge { Edge }
import ./plain_geometry { distance_to_line }

fn on_grid(edit rng: random.Rng, size: Int) -> Place {
  vec2(F64(rng.below(size) - 8), F64(rng.below(size) - 8))
}

// On a small grid, the way out from a place often goes through a corner, or along a side.
test "the outlines around a place are those that a look at every side would count" (seed: u32) {
  var rng = random.new(seed)
  outlines = List.filled_by(rng.below(5), _ => {
    origin = on_grid(edit rng, 16)
    List.filled_by(3 + rng.below(6), _ => origin + on_grid(edit rng, 16))
  })

  areas = Areas.new(outlines)
  rings =
    outlines.map(corners => Edge.new((corners + corners[..1]).map(at => vec3(at.x, at.y, 0.0))))
  for _ in 0..50 {
    place = on_grid(edit rng, 20)
    if rings.any(ring => distance_to_line(place, ring.points) < 0.002) { continue }
    expect areas.count_around(place) == rings.count(ring => ring.covers(place))
  }
}
